test "every exponent fits its shape, which wastes at most a quarter of its bits" (
  exponent: Exponent,
) {
  shape = Shape.new(exponent)
  expect shape.digits() * shape.digit_bits == exponent + shape.excess_bits()
  expect 1 <= shape.excess_bits() <= shape.digit_bits
  expect shape.digits() + spare_digits <= runs * shape.places
  expect shape.places == 8 or 4 * exponent >= 3 * runs * shape.places * shape.digit_bits
}

fn sizes(exponent: Exponent) -> (Size, Int) {
  shape = Shape.new(exponent)
  (shape.places, shape.digit_bits)
}

test sizes {
  4096          => (8, 16)
  100_391       => (72, 22)
  13_466_917    => (11_264, 19)
  136_279_841   => (114_688, 19)
  4_294_967_295 => (4_194_304, 17)
}
