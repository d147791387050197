// Takes the test's steps on a long number, which it holds as digits from one step to the next.
//
// Floats are rounded, so the caller must check each step. They have bits to spare on digits that
// look random, but not on thousands that are all extreme.
import ./digits
import ./fft { Fft }
import ./fold { Folder, Step }
import ./mersenne { Exponent }
import ./remainder { Remainder }
import ./shape { Place, Shape, runs }

pub type Squarer { shape: Shape, fft: Fft, folder: Folder, number: List<Place> }

pub fn Squarer.new(exponent: Exponent) -> Squarer {
  shape = Shape.new(exponent)
  fft = Fft.new(shape.places)
  folder = Folder.new(shape, fft.scales, fft.columns)
  Squarer { shape, fft, folder, number: List.filled(shape.places, [F32(0); runs]) }
}

pub fn is_shared_among_cores(exponent: Exponent) -> Bool {
  fft.columns_for(Shape.new(exponent).places) > 1
}

pub fn Squarer.load(edit self, residue: [u64]) { digits.from_limbs(residue, @shape, edit @number) }

// Replaces the number s with s * s - 2, less a multiple of the modulus.
pub fn Squarer.step(edit self) -> Step {
  @fft.square(@number)
  @folder.fold(@fft, edit @number)
}

// Sets `residue` to the number modulo 2^p - 1, and returns the remainder of the quotient.
pub fn Squarer.store(self, edit residue: [u64]) -> Remainder {
  remainder.of_int(digits.into_limbs(@number, @shape, edit residue))
}
