// Returns what bad memory could make of this survivor.
pub fn with_wrong_bit(survivor: Survivor, bit: Int) -> List<Survivor> {
  var damaged = List<Survivor>()
  if Exponent.of(survivor.exponent ^ (1 << bit)) is some(exponent) {
    damaged.push(Survivor { ..survivor, exponent })
  }

  if Bits.of(survivor.depth ^ (1 << bit)) is some(depth) {
    damaged.push(Survivor { ..survivor, depth })
  }

  damaged
}
