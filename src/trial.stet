// Trial factoring. For an odd prime p, every factor of 2^p - 1 has the form 2kp + 1, and is 1 or 7
// modulo 8. A sieve drops most values of k, and the rest are tried side by side.
part proofs/trial

import parallel
import ./divides { Candidates, is_at_most, is_recognized }
import ./mersenne { Exponent, mersenne }
import ./sieve { Marks, batch_size }

pub type Bits = Int where 0 <= it <= 64

// The values of k from `next` up to, but not including, `end`.
pub data Span { next: Int, end: Int } where 1 <= next <= end

// The values of k are dealt into classes by their remainder modulo 4 * 3 * 5 * 7. Only 96 of those
// can hold a factor, and each is sieved by itself.
const wheel = 420
const wheel_primes = [3, 5, 7]

// A span is searched a stretch at a time. The longest leaves a class's marks within the L1 cache.
const shortest_stretch = 1 << 16
const longest_stretch = wheel << 18

// One more bit doubles the search, and finds a factor about one time in `bits`. That's worth it
// until the search costs that share of a test, whose work grows with the square of the exponent.
pub fn default_bits(exponent: Exponent) -> Bits { (3 * exponent.bit_width() - 10).clamp(16, 64) }

// Covers the candidates below 2^bits. It stops near the square root, since a composite number has a
// factor by then, and a prime one mustn't be offered as its own.
pub fn span(exponent: Exponent, bits: Bits) -> Span {
  claim result.next == 1
  claim every k: Size {
    if k >= 1 {
      (k < result.end) == (2 * k * exponent + 1 < 1 << min(bits, (exponent + 1) / 2))
    }
  }

  largest = (i128(1) << min(bits, (exponent + 1) / 2)) - 1
  Span { next: 1, end: Int((largest - 1) / (2 * exponent)) + 1 }
}

// If k gives a prime factor, and the floats recognize it, that or a smaller candidate was found.
pub spec fn is_covered(exponent: Exponent, k: Int, found: u64?) -> Bool {
  number = 2 * k * exponent + 1
  not (gives_prime_factor(exponent, k) and is_recognized(exponent, number))
    or is_at_most(found, number)
}

// Returns the smallest prime factor in the span, if it has one. The exponent has to be prime.
pub fn find_factor(exponent: Exponent, ks: Span) -> u64? {
  claim every k in ks.next..ks.end { is_covered(exponent, k, result) }

  var next = ks.next
  while next < ks.end {
    invariant every k in ks.next..next { is_covered(exponent, k, none) }

    // All of a stretch is searched, and most factors come early. So the first ones are short.
    end = next + min((3 * next).clamp(shortest_stretch, longest_stretch), ks.end - next)
    if search_stretch(exponent, Span { next, end }) is some(found) { return found }
    next = end
  }

  none
}

fn search_stretch(exponent: Exponent, ks: Span) -> u64? {
  claim result is none or is_at_most(result, 2 * ks.end * exponent)
  claim every k in ks.next..ks.end { is_covered(exponent, k, result) }

  strides = sieve_strides(exponent, ks)
  classes = classes_to_search(exponent, ks)
  found = if ks.end - ks.next <= shortest_stretch {
    classes.map(class => search_class(exponent, ks, class, strides))
  } else {
    parallel.map(classes, class => search_class(exponent, ks, class, strides))
  }

  smallest = found.filter_map(factor => factor).min()
  prove every k in ks.next..ks.end { is_covered(exponent, k, smallest) } by {
    (class, term) = ((k - ks.next) % wheel, (k - ks.next) / wheel)
    prove k == ks.next + class + wheel * term
    if classes.find(class) is some(at) {
      prove is_covered(exponent, ks.next + class + wheel * term, found[at])
    }
  }

  smallest
}

fn classes_to_search(exponent: Exponent, ks: Span) -> List<Size> {
  claim every k in ks.next..ks.end {
    if gives_prime_factor(exponent, k) { result.has((k - ks.next) % wheel) }
  }

  var classes = List<Size>()
  for class in 0..min(wheel, ks.end - ks.next) {
    invariant every k in ks.next..ks.end {
      if gives_prime_factor(exponent, k) and (k - ks.next) % wheel < class {
        classes.has((k - ks.next) % wheel)
      }
    }

    if can_hold_factor(exponent, ks.next + class) { classes.push(class) }
  }

  classes
}

fn candidate(exponent: Exponent, k: Int) -> u64 { 2 * u64(k) * u64(exponent) + 1 }

// The candidate for k is prime, and divides the number. The even prime has no candidates.
pub spec fn gives_prime_factor(exponent: Exponent, k: Int) -> Bool {
  opaque
  number = 2 * k * exponent + 1
  exponent % 2 == 1
    and k >= 1
    and mersenne(exponent) % number == 0
    and every smaller in 2..number { number % smaller != 0 }
}

// A prime above 2p might be a candidate itself, so it rules out nothing.
fn is_below_candidates(prime: Int, exponent: Exponent) -> Bool { prime <= 2 * exponent }

// The answer is the same for every k in a class.
fn can_hold_factor(exponent: Exponent, k: Int) -> Bool {
  claim every later: Int {
    if 0 <= k <= later and (later - k) % wheel == 0 and gives_prime_factor(exponent, later) {
      result
    }
  } by {
    class_holds_factor(exponent, k, (later - k) / wheel)
  }

  number = candidate(exponent, k)
  if number % 8 is 3 | 5 { return false }
  for prime in wheel_primes {
    if number % u64(prime) == 0 and is_below_candidates(prime, exponent) { return false }
  }

  true
}

// Term t of a class is the candidate for k = ks.next + class + wheel * t.
fn search_class(exponent: Exponent, ks: Span, class: Size, strides: [Stride]) -> u64? {
  proved require every stride in strides { stride.is_for(exponent, ks.next) }
  claim result is none or is_at_most(result, 2 * ks.end * exponent)
  claim every term: Size {
    if ks.next + class + wheel * term < ks.end {
      is_covered(exponent, ks.next + class + wheel * term, result)
    }
  }

  start = ks.next + class
  marks = sieve_class(ks, class, strides)
  prove every term: Size {
    if start + wheel * term < ks.end and gives_prime_factor(exponent, start + wheel * term) {
      marks.is_left(term)
    }
  } by {
    strides_miss_factor(strides, exponent, ks.next, class, term)
  }

  var offsets = List.filled(min(marks.end(), batch_size), u16(0)), first = 0
  while first < marks.end() {
    invariant every term in 0..first {
      if marks.is_left(term) { is_covered(exponent, start + wheel * term, none) }
    }

    count = marks.list_batch(first, edit offsets)
    found = search_batch(exponent, start, first, offsets[..count])
    if found is not none { return found }
    first += batch_size
  }

  none
}

fn search_batch(exponent: Exponent, start: Int, first: Size, offsets: [u16]) -> u64? {
  proved require every i in 1..offsets.size { offsets[i - 1] < offsets[i] }
  claim every offset in offsets {
    is_covered(exponent, start + wheel * (first + offset), result)
  }

  claim result is none or any offset in offsets {
    is_at_most(result, 2 * (start + wheel * (first + offset)) * exponent + 1)
  }

  candidates = Candidates {
    first: candidate(exponent, start + wheel * first),
    step: 2 * wheel * u64(exponent),
    offsets,
  }

  candidates.first_divisor(exponent)
}

// The prime divides the term `first + class * per_class` of each class, modulo the prime.
type Stride { prime: u16, first: u16, per_class: u16 }
  claim @first < @prime and @per_class < @prime

spec fn Stride.hits(self, class: Int, term: Int) -> Bool {
  term % @prime == (@first + class * @per_class) % @prime
}

fn sieve_class(ks: Span, class: Size, strides: [Stride]) -> Marks {
  claim every term: Size {
    if result.is_left(term) { ks.next + class + wheel * term < ks.end }
  }

  claim every term: Size {
    if ks.next + class + wheel * term < ks.end
        and not strides.any(stride => stride.hits(class, term)) {
      result.is_left(term)
    }
  }

  var marks = Marks.new((ks.end - ks.next - class).ceil_div(wheel))
  for stride in strides {
    marks.rule_out((u32(stride.first) + u32(class) * stride.per_class) % stride.prime, stride.prime)
  }

  marks
}

fn sieve_strides(exponent: Exponent, ks: Span) -> List<Stride> {
  claim every stride in result { stride.is_for(exponent, ks.next) }

  // A prime would save little if it were near the number of terms in a class.
  limit = (ks.end - ks.next) / wheel / 2
  count = sieve.primes.partition_point(prime => prime <= limit)
  sieve.primes[..count].filter_map(prime => stride_of(prime, exponent, ks))
}

// Returns none for a prime that can't be sieved by, such as one of the wheel's or the exponent.
fn stride_of(prime: sieve.Prime, exponent: Exponent, ks: Span) -> Stride? {
  claim if result is some(stride) { stride.is_for(exponent, ks.next) }

  if not is_below_candidates(prime, exponent) { return none }
  reciprocal = try inverse(2 * wheel * exponent, prime)
  per_unit = prime - reciprocal
  start = Int(candidate(exponent, ks.next) % u64(prime))
  Stride {
    prime: u16(prime),
    first: u16(start * per_unit % prime),
    per_class: u16(2 * exponent % prime * per_unit % prime),
  }
}

// Returns the inverse modulo a prime, by Euclid's algorithm, or none for a multiple of the prime.
fn inverse(number: Size, prime: sieve.Prime) -> Int? {
  claim if result is some(times) { 0 <= times < prime and times * number % prime == 1 }

  var a = prime, b = number % prime, a_times = 0, b_times = 1
  spec var a_primes = 1
  spec var b_primes = -(number / prime)
  while b > 1 {
    invariant a == a_times * number + a_primes * prime and b == b_times * number + b_primes * prime

    spec next_primes = a_primes - a / b * b_primes
    spec a_primes = b_primes
    spec b_primes = next_primes
    (a_times, b_times) = (b_times, a_times - a / b * b_times)
    (a, b) = (b, a % b)
  }

  if b != 1 { return none }
  proof division_is_unique(
    b_times.floor_mod(prime) * number,
    prime,
    -b_primes - b_times.floor_div(prime) * number,
    1,
  )
  b_times.floor_mod(prime)
}
