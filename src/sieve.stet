// Rules out the terms of an arithmetic progression that have a small prime factor.
import ./mersenne { smallest_divisor }

// One bit for each term, which is set if the term is ruled out.
pub type Marks { bytes: List<u8> }

// Past this, a prime costs more to sieve by than its few multiples would cost to try.
const prime_limit = 1 << 16
pub type Prime = Int where 2 < it < prime_limit
pub const primes: List<Prime> = odd_primes()

fn odd_primes() -> List<Prime> {
  var is_composite = List.filled(prime_limit, false), found = List<Prime>()
  for odd in 3..prime_limit by 2 {
    if is_composite[odd] { continue }
    found.push(odd)
    for multiple in odd * odd..prime_limit by 2 * odd { is_composite[multiple] = true }
  }

  found
}

// A small prime marks a whole block at once, from a pattern that has a bit for each of its
// multiples. That repeats after `prime` bytes.
const block_size = 256
const pattern_limit = 512
const patterns: List<List<u8>> = List.filled_by(pattern_limit, pattern)

fn pattern(number: Int) -> List<u8> {
  if number < 3 or smallest_divisor(number) != number { return [] }
  var bytes = List.filled(number + block_size, u8(0))
  for bit in 0..8 * bytes.size by number { bytes[bit / 8] |= u8(1) << (bit % 8) }
  bytes
}

pub fn Marks.new(terms: Size) -> Marks {
  var bytes = List.filled(terms.ceil_div(8).round_up(block_size), u8(0))
  bytes[terms.ceil_div(8)..].fill(0xff)
  if terms % 8 != 0 { bytes[terms / 8] = u8(0xff) <<% (terms % 8) }
  Marks { bytes }
}

// Rules out the term `first`, and every `prime` terms after it.
pub fn Marks.rule_out(edit self, first: Size, prime: Prime) {
  require first < prime

  if prime < pattern_limit { return add_pattern(first, prime, edit @bytes) }
  edit bytes = @bytes[..]
  var term = first
  while term >> 3 < bytes.size {
    bytes[term >> 3] |= bit_masks[term & 7]
    term += prime
  }
}

const bit_masks: [u8; 8] = [1, 2, 4, 8, 16, 32, 64, 128]

simd fn add_pattern(first: Size, prime: Prime, edit bytes: [u8]) {
  require first < prime < pattern_limit

  // Finds the byte of the pattern that comes `first` bits before a multiple.
  var bit = prime - first
  while bit % 8 != 0 { bit += prime }
  var at = bit / 8 % prime
  advance = block_size % prime
  multiples = patterns[prime][..]
  for block in 0..bytes.size / block_size {
    edit marks = bytes.chunk(block, block_size)
    window = multiples[at..at + block_size]
    for k in 0..block_size { marks[k] |= window[k] }
    at += advance
    at -= if at >= prime { prime } else { 0 }
  }
}

// The terms that are left are listed for this many bytes of marks at a time.
const bytes_per_batch = 2048

// Calls `search` on each batch of the terms that are left, until it finds something. It gets the
// batch's first term, and the offsets from that term.
pub fn Marks.search(self, search: fn(Size, [u16]) -> u64?) -> u64? {
  var offsets = List.filled(8 * min(@bytes.size, bytes_per_batch), u16(0))
  for start in 0..@bytes.size by bytes_per_batch {
    count = list_clear_bits(@bytes[start..].first_items(bytes_per_batch), edit offsets)
    if search(8 * start, offsets[..count]) is some(found) { return found }
  }

  none
}

// For each value of a byte, the places of its clear bits.
const clear_bits: List<[u16; 8]> = List.filled_by(256, byte => {
  var places = [u16(0); 8], count = 0
  for place in 0..8 {
    places[count] = u16(place)
    count += 1 - ((byte >> place) & 1)
  }

  places
})

// Eight places are stored for each byte and few are kept, which avoids a branch that can't be
// predicted. Returns how many were kept.
simd fn list_clear_bits(bytes: [u8], edit places: [u16]) -> Size {
  require bytes.size <= bytes_per_batch, places.size >= 8 * bytes.size

  known = clear_bits[..256]
  var count = 0, base = [u16(0); 8]
  for byte in bytes {
    for k in 0..8 { places[count + k] = known[byte][k] | base[k] }
    for k in 0..8 { base[k] = base[k] +% 8 }
    count += 8 - byte.count_ones()
  }

  count
}
