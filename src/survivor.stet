// A search that ended without a factor.
import ./mersenne { Exponent }
import ./trial { Bits }

// The seal shows damage in memory, as a verdict's does.
pub type Survivor { pub readonly exponent: Exponent, pub readonly depth: Bits, seal: Int }
  claim @seal == seal_of(@exponent, @depth)

pub fn Survivor.new(exponent: Exponent, depth: Bits) -> Survivor {
  Survivor { exponent, depth, seal: seal_of(exponent, depth) }
}

// Only damage in memory can make this false.
pub fn Survivor.is_intact(self) -> Bool {
  claim result

  @seal == seal_of(@exponent, @depth)
}

fn seal_of(exponent: Exponent, depth: Bits) -> Int { 65 * exponent + depth }
