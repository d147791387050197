// How a number is cut into digits for the transform.
import ./mersenne { Exponent }

// The digits are cut into this many runs of equal size, which are worked on side by side.
pub const runs = 64

// The digits at one place in each run. A digit is a whole number, within about half the base of 0.
pub type Place = [F32; runs]

pub type DigitBits = Int where 16 <= it <= 22

// A number leaves this many digits unused, which take the carries out of its top.
pub const spare_digits = 4

pub type Shape {
  pub readonly exponent: Exponent,
  pub readonly digit_bits: DigitBits,
  pub readonly places: Size,  // a leaf's size times 2, 4, 8 or a higher power of two
}

// Returns the shape with the fewest places, and for those the shortest digits.
pub fn Shape.new(exponent: Exponent) -> Shape {
  var scale = 1
  loop {
    for multiple in [8, 9, 10, 11, 12, 14] {
      for digit_bits in 16..=22 {
        shape = Shape { exponent, digit_bits, places: multiple * scale }
        if shape.is_usable() { return shape }
      }
    }

    scale *= 2
  }
}

// The transform splits this many places down to leaves of 4, 5, 6, 7, 9 or 11.
pub fn leaf_size(places: Size) -> Size {
  multiple = places >> (places.bit_width() - 4)
  if multiple % 2 == 0 { multiple / 2 } else { multiple }
}

fn Shape.is_usable(self) -> Bool {
  fills_whole_limbs = 8 * @places * @digit_bits % 64 == 0
  can_be_split = @places % 2 == 0
  has_room = @digits() + spare_digits <= runs * @places
  can_be_split and fills_whole_limbs and has_room and @typical_error() <= max_error
}

// A coefficient is rounded wrongly if its error reaches a half, which is ten times this.
const max_error = 0.05

// Returns the standard deviation of a coefficient's error, for digits that look random. The factor
// is a measured one, which grows with the number of splits.
pub fn Shape.typical_error(self) -> F64 {
  factor = 0.27 + 0.0153 * F64(@places).log2()
  factor * @base() * @base() * F64(@digits()).sqrt() / F64(1 << 53)
}

// How many digits a number uses. They have room for one bit more than the exponent.
pub fn Shape.digits(self) -> Size { @exponent / @digit_bits + 1 }

// The digits' end is this many bits past the exponent, so its weight is 2^excess modulo 2^p - 1.
pub fn Shape.excess_bits(self) -> Int { @digit_bits - @exponent % @digit_bits }

pub fn Shape.base(self) -> F64 { F64(1 << @digit_bits) }
