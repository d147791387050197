import random
import ./lucas_lehmer { FailedCheck, State }
import ./remainder

fn expect_exact(edit squarer: Squarer, take number: List<u64>) {
  number[number.size - 1] &= u64.max_value() >> 1
  var fast = List.filled(2 * number.size, u64(1)), exact = List.filled(2 * number.size, u64(2))
  squarer.square(number, edit fast)
  square_exactly(number, edit exact)
  expect fast == exact
}

test "agrees with exact multiplication on any number" (limbs: List<u64>, top: u64) {
  var squarer = Squarer.new(limbs.size + 1)
  expect_exact(edit squarer, limbs + [top])
}

test "agrees on random numbers that fill each size of transform, or just overflow it" {
  count = each(32, 40, 48, 56, 64, 112, 128, 320, 1024) + each(0, 1)
  var rng = random.new(1), squarer = Squarer.new(count), number = List<u64>()
  for _ in 0..count {
    number.push((u64(rng.below(1 << 32)) << 32) | u64(rng.below(1 << 32)))
  }

  expect_exact(edit squarer, number)
}

test "agrees on extreme digits and long carries, one after another" {
  count = each(1, 32, 100)
  var squarer = Squarer.new(count)
  for limb in [
    u64.max_value(),
    0x8000_8000_8000_8000,
    0x7fff_7fff_7fff_7fff,
    0x7fff_8000_7fff_8000,
    1,
    0,
  ] {
    expect_exact(edit squarer, List.filled(count, limb))
  }
}

test "a number that's long enough to be shared among cores has the right remainder" {
  number = List.filled_by(33_000, i => (u64(i * i) *% 0x9e37_79b9_7f4a_7c15) >> 1)
  var squarer = Squarer.new(number.size), square = List.filled(2 * number.size, u64(0))
  squarer.square(number, edit square)
  root = remainder.of_limbs(number)
  expect remainder.of_limbs(square) == remainder.multiply(root, root)
}

test "a damaged table fails the test's check, and doesn't panic" {
  var squarer = Squarer.new(32), state = State.start(2039)
  state.advance(20, square_exactly)
  squarer.into_parts[3].re[5] = each(F64.nan(), F64.infinity(), 1e300, 0.0)
  expect state.advance(
    1,
    (number, edit square) => squarer.square(number, edit square),
  ) fails FailedCheck {}
}
