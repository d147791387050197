// Trial factoring. For an odd prime p, every factor of 2^p - 1 has the form 2kp + 1, and is 1 or 7
// modulo 8. A sieve drops most values of k, and the rest are tried side by side.
import ./divides { Candidates }
import ./mersenne { Exponent, smallest_divisor }

pub type Bits = Int where 0 <= it <= 64

// The values of k from `next` up to, but not including, `end`.
pub data Span { next: Int, end: Int } where 1 <= next <= end

const sieve_size = 1 << 15

const sieve_primes: List<Int> =
  List.filled_by(4000, i => i + 3).filter(n => smallest_divisor(n) == n)

// One more bit doubles the search, and finds a factor about one time in `bits`. That's worth it
// until the search costs that share of a test, whose work grows with the square of the exponent.
pub fn default_bits(exponent: Exponent) -> Bits { (3 * exponent.bit_width() - 10).clamp(16, 64) }

// Covers the candidates below 2^bits. It stops near the square root, since a composite number has a
// factor by then, and a prime one mustn't be offered as its own.
pub fn span(exponent: Exponent, bits: Bits) -> Span {
  largest = (i128(1) << min(bits, (exponent + 1) / 2)) - 1
  Span { next: 1, end: Int((largest - 1) / (2 * exponent)) + 1 }
}

// Returns the smallest prime factor in the span, if it has one. The exponent has to be prime.
pub fn find_factor(exponent: Exponent, ks: Span) -> u64? {
  strides = sieve_strides(exponent, ks.end - ks.next)
  var is_ruled_out = List.filled(min(sieve_size, ks.end - ks.next), false)
  for start in ks.next..ks.end by sieve_size {
    edit block = is_ruled_out[..min(sieve_size, ks.end - start)]
    sieve(strides, start, edit block)
    offsets = survivors(block)
    candidates = Candidates { first: candidate(exponent, start), step: 2 * u64(exponent), offsets }
    if candidates.first_divisor(exponent) is some(found) { return found }
  }

  none
}

fn candidate(exponent: Exponent, k: Int) -> u64 { 2 * u64(k) * u64(exponent) + 1 }

// The candidate for k is ruled out if k is `offset` modulo `step`.
data Stride { step: Int, offset: Int } where 0 <= offset < step

fn sieve_strides(exponent: Exponent, count: Int) -> List<Stride> {
  var strides = List<Stride>()
  for k in 0..4 {
    if candidate(exponent, k) % 8 is 3 | 5 { strides.push(Stride { step: 4, offset: k }) }
  }

  for prime in sieve_primes {
    // A prime above 2p might be a candidate itself, and one above the count would save little.
    if prime > min(2 * exponent, count) { break }
    if prime == exponent { continue }
    strides.push(Stride { step: prime, offset: prime - inverse(2 * exponent, prime) })
  }

  strides
}

// Returns the inverse modulo a prime, by Euclid's algorithm.
fn inverse(number: Int, prime: Int) -> Int {
  var a = prime, b = number % prime, a_times = 0, b_times = 1
  while b > 1 {
    (a_times, b_times) = (b_times, a_times - a / b * b_times)
    (a, b) = (b, a % b)
  }

  b_times.floor_mod(prime)
}

fn sieve(strides: [Stride], start: Int, edit is_ruled_out: [Bool]) {
  is_ruled_out.fill(false)
  for stride in strides {
    var at = (stride.offset - start).floor_mod(stride.step)
    while at < is_ruled_out.size {
      is_ruled_out[at] = true
      at += stride.step
    }
  }
}

fn survivors(is_ruled_out: [Bool]) -> List<u16> {
  // Every offset is stored and few are kept, which avoids a branch that can't be predicted.
  var offsets = List.filled(is_ruled_out.size, u16(0)), count = 0
  for offset, is_out in is_ruled_out {
    offsets[count] = u16(offset)
    count += Int(not is_out)
  }

  offsets.truncate(count)
  offsets
}
