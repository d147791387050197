// Converts between a residue's limbs and its digits.
import parallel
import ./shape { DigitBits, Place, Shape, runs }

// Each run is taken this many places at a time, so that the next finds those in the cache.
const places_at_a_time = 64

// A digit whose top bit is set becomes negative, and carries 1 to the next. Digits of both signs
// mostly cancel in a sum, which keeps the square's coefficients small enough for a float.
pub fn from_limbs(limbs: [u64], shape: Shape, edit number: [Place]) {
  bits = shape.digit_bits
  number.parallel_chunks(places_at_a_time, (first, edit places) => {
    for run in 0..runs {
      var at = (run * shape.places + first) * bits
      var carry = if at == 0 { 0 } else { Int(bits_from(limbs, at - 1) & 1) }
      for edit place in places {
        signed = Int.wrap(bits_from(limbs, at) <<% (64 - bits)) >> (64 - bits)
        place[run] = F32(signed + carry)
        carry = Int(signed < 0)
        at += bits
      }
    }
  })
}

// Returns the 64 bits from this one up. Past the end they're 0.
inline fn bits_from(limbs: [u64], bit: Size) -> u64 {
  (low, high) = (limbs.get(bit >> 6) else 0, limbs.get((bit >> 6) + 1) else 0)
  (low >> (bit & 63)) | ((high <<% 1) <<% (63 - (bit & 63)))
}

// Sets the limbs to the number modulo 2^p - 1, and returns the quotient. The limbs are treated as a
// signed number until the end, and what's carried out of them is dropped.
pub fn into_limbs(number: [Place], shape: Shape, edit limbs: [u64]) -> Int {
  run_bits = shape.places * shape.digit_bits
  part_size = 8 * run_bits / 64
  var carries = [0; runs]
  parallel.each_index(limbs.size.ceil_div(part_size), part => {
    pack_part(
      number,
      part,
      shape.digit_bits,
      edit limbs.chunk_up_to(part, part_size),
      edit carries.chunk(part, 8),
    )
  })

  for run, carry in carries { add_at(carry, (run + 1) * run_bits, edit limbs) }

  // The top digit's bits from p up are shifted down and added.
  top = shape.digits() - 1
  var quotient = whole(number[top % shape.places][top / shape.places])
    >> (shape.digit_bits - shape.excess_bits())
  add_modulus(-quotient, shape, edit limbs)
  if limbs[limbs.size - 1] >> 63 == 1 {
    add_modulus(1, shape, edit limbs)
    quotient -= 1
  }

  quotient
}

// Packs eight runs, and gives each one's carry.
fn pack_part(number: [Place], part: Size, bits: DigitBits, edit limbs: [u64], edit carries: [Int]) {
  limbs.fill(0)
  for first in 0..number.size by places_at_a_time {
    places = number[first..].first_items(places_at_a_time)
    for lane in 0..8 {
      start = (lane * number.size + first) * bits
      carries[lane] = pack(places, 8 * part + lane, bits, carries[lane], start, edit limbs)
    }
  }
}

// Sets the bits of one run's digits, from the bit `start`, and returns the carry.
fn pack(
  places: [Place],
  run: Size,
  bits: DigitBits,
  carry_in: Int,
  start: Size,
  edit limbs: [u64],
) -> Int {
  var carry = carry_in, at = start >> 6, filled = start & 63, limb: u64 = 0
  for place in places {
    total = whole(place[run]) + carry
    digit = u64(total & ((1 << bits) - 1))
    carry = total >> bits
    limb |= digit <<% filled
    filled += bits
    if filled >= 64 {
      if at < limbs.size { limbs[at] |= limb }
      (at, filled) = (at + 1, filled - 64)
      limb = digit >> (bits - filled)
    }
  }

  if at < limbs.size { limbs[at] |= limb }
  carry
}

// A damaged digit gives a wrong residue, which the caller's check catches, and not a panic.
inline fn whole(digit: F32) -> Int { digit.to_int_clamped(-(1 << 30), 1 << 30) }

fn add_modulus(times: Int, shape: Shape, edit limbs: [u64]) {
  add_at(times, shape.exponent, edit limbs)
  add_at(-times, 0, edit limbs)
}

// Adds amount * 2^bit.
fn add_at(amount: Int, bit: Size, edit limbs: [u64]) {
  var rest = i128(amount) << (bit % 64)
  for at in bit / 64..limbs.size {
    if rest == 0 { return }
    rest += limbs[at]
    limbs[at] = u64.wrap(rest)
    rest >>= 64
  }
}
