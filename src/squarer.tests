import big { Integer, Nat }
import /test/residues { random_limbs, state_of }
import ./exact { square_exactly }
import ./lucas_lehmer { FailedCheck, State }
import ./model
import ./reduce { limb_count }

fn advance(edit state: State, steps: Size, edit squarer: Squarer) {
  var spare = copy state
  state.advance_by(steps, edit squarer, edit spare)
  expect spare == state
}

fn expect_exact(edit squarer: Squarer, take limbs: List<u64>) {
  var plain = state_of(squarer.shape.exponent, limbs)
  var fast = copy plain
  plain.advance(2, square_exactly)
  advance(edit fast, 2, edit squarer)
  expect fast == plain
}

test "agrees with exact multiplication on any number" (limbs: List<u64>, more_bits: u8) {
  var squarer = Squarer.new(max(64 * limbs.size, 256) + more_bits)
  expect_exact(edit squarer, limbs)
}

test "agrees on random numbers, for any exponent" (more: u16) {
  var squarer = Squarer.new(4096 + Int(more))
  expect_exact(edit squarer, random_limbs(squarer.shape.exponent))
}

// Returns the largest exponent that needs no more places than this.
fn largest_for(places: Size) -> Exponent {
  var low = 2, high = 22 * runs * places
  while low + 1 < high {
    middle = (low + high) / 2
    if Shape.new(middle).places <= places { low = middle } else { high = middle }
  }

  low
}

test "agrees on random numbers that fill each size of transform, or just overflow it" {
  exponent = largest_for(
    each(8, 10, 12, 14, 16, 18, 20, 22, 24, 28, 32, 56, 64, 72, 88, 128, 256, 320)
  ) + each(0, 1)
  var squarer = Squarer.new(exponent)
  expect_exact(edit squarer, random_limbs(exponent))
}

test "agrees wherever the number ends in a run, and in a digit" {
  for exponent in 4096..4096 + 16 * 17 by 15 {
    var squarer = Squarer.new(exponent)
    expect_exact(edit squarer, random_limbs(exponent))
  }
}

test "agrees on extreme digits and long carries, one after another" {
  exponent = each(256, 2047, 6399, 6400)
  var squarer = Squarer.new(exponent)
  for limb in [
    u64.max_value(),
    0x8000_8000_8000_8000,
    0x7fff_7fff_7fff_7fff,
    0x7fff_8000_7fff_8000,
    1,
    0,
  ] {
    expect_exact(edit squarer, List.filled(limb_count(exponent), limb))
  }
}

test "a residue is stored as it was loaded, and after a step that takes it below zero" {
  var squarer = Squarer.new(each(4096, 4111, 30_011))
  for small in [u64(0), 1, 2] {
    var plain = state_of(squarer.shape.exponent, [small])
    var fast = copy plain
    for steps in [0, 1] {
      plain.advance(steps, square_exactly)
      advance(edit fast, steps, edit squarer)
      expect fast == plain
    }
  }
}

// Adds up `count` digits from the one at `first`, with no help from the squarer's own code.
fn Squarer.value(self, first: Size, count: Size) -> Integer {
  if count == 1 {
    digit = @number[first % @shape.places][first / @shape.places]
    return Integer.from_int(digit.to_int() else panic("a digit is finite"))
  }

  half = count / 2
  @value(first, half).add(@value(first + half, count - half).shl(half * @shape.digit_bits))
}

fn small_remainder(number: Integer) -> u64? {
  (try number.div_rem_floor(Integer.from_int((1 << 61) - 1))).remainder.magnitude.to_u64()
}

test "the remainders that a step reports are those of its digits and of the true quotient" {
  exponent = each(5003, 11_000, 20_011, 100_391, 400_009)
  var squarer = Squarer.new(exponent)
  count = runs * squarer.shape.places
  modulus = model.mersenne_number(exponent).to_integer()
  squarer.load(state_of(exponent, random_limbs(exponent)).residue)
  for _ in 0..2 {
    before = squarer.value(0, count)
    step = squarer.step()
    after = squarer.value(0, count)
    division = before.mul(before).sub(after).sub_int(2).div_rem_floor(modulus)
      else panic("the modulus isn't 0")
    expect division.remainder.is_zero()
    expect step.quotient == small_remainder(division.quotient)
      and step.after == small_remainder(after)
  }
}

test "a wrong square fails the check of its own step, in either half and with any number of columns" {
  (exponent, columns) = each((20_011, 1), (400_009, 8), (5_000_011, 64))
  var squarer = Squarer.new(exponent), state = state_of(exponent, random_limbs(exponent))
  expect squarer.fft.columns == columns
  edit scales = if each(false, true) {
    squarer.folder.high_scales
  } else {
    squarer.folder.low_scales
  }

  scales[1][0][1][3] *= 1.0 + 1e-9

  // The spare would have been written if only the check of the stored residue had failed.
  var spare = copy state
  expect state.advance_by(1, edit squarer, edit spare) fails FailedCheck {}
  expect spare == state
}

test "a number that's long enough for the most columns passes its checks" {
  var state = state_of(5_000_011, random_limbs(5_000_011)), squarer = Squarer.new(5_000_011)
  expect squarer.fft.columns == 64
  advance(edit state, 1, edit squarer)
  expect state.is_intact()
}

test "a damaged table fails the test's check, and doesn't panic" {
  var squarer = Squarer.new(2039), state = State.start(2039)
  state.advance(20, square_exactly)
  squarer.folder.low_scales[1][0][0][3] = each(F64.nan(), F64.infinity(), 1e300, 0.0)
  expect advance(edit state, 1, edit squarer) fails FailedCheck {}
}

test "a damaged digit changes the stored residue's remainder, and doesn't panic" {
  var squarer = Squarer.new(2039), residue = List.filled(limb_count(2039), u64(0))
  squarer.load(residue)
  squarer.number[each(0, 7)][each(0, 7)] = each(F32.nan(), F32.infinity(), -1e30, 1.0)
  multiple = remainder.multiply(squarer.store(edit residue), remainder.of_mersenne(2039))
  expect remainder.add(multiple, remainder.of_limbs(residue)) != 0
}
