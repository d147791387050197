// Rules out the terms of an arithmetic progression that have a small prime factor.
part proofs/sieve

import ./mersenne { smallest_divisor }
import ./small_primes

// One bit for each term, which is set if the term is ruled out.
pub type Marks { bytes: List<u8> }

pub spec fn Marks.is_left(self, term: Int) -> Bool { is_clear(@bytes, term) }

spec fn is_clear(bytes: [u8], bit: Int) -> Bool {
  0 <= bit < 8 * bytes.size and (bytes[bit / 8] >> (bit % 8)) & 1 == 0
}

// Past this, a prime costs more to sieve by than its few multiples would cost to try.
const prime_limit = 1 << 16

// The proofs here and in trial.stet rely on this range, so the list is copied to give it that type.
pub type Prime = Int where 2 < it < prime_limit
pub const primes: List<Prime> = small_primes.primes.values.map(prime => Prime(prime))

// A small prime marks a whole block at once, from a pattern that has a bit for each of its
// multiples. That repeats after `prime` bytes.
const block_size = 256
const pattern_limit = 512
type Patterns = List<List<u8>> where marks_only_multiples(it)
const patterns: Patterns = List.filled_by(pattern_limit, pattern)

fn pattern(number: Int) -> List<u8> {
  if number < 3 or smallest_divisor(number) != number { return [] }
  var bytes = List.filled(number + block_size, u8(0))
  for bit in 0..8 * bytes.size by number { bytes[bit / 8] |= u8(1) << (bit % 8) }
  bytes
}

pub fn Marks.new(terms: Size) -> Marks {
  claim every term: Size { result.is_left(term) == (term < terms) }

  var bytes = List.filled(terms.ceil_div(8).round_up(block_size), u8(0))
  bytes[terms.ceil_div(8)..].fill(0xff)
  if terms % 8 != 0 { bytes[terms / 8] = u8(0xff) <<% (terms % 8) }
  Marks { bytes }
}

// Rules out the term `first`, and every `prime` terms after it.
pub fn Marks.rule_out(edit self, first: Size, prime: Prime) {
  require first < prime
  claim every term: Size {
    if @is_left(term) { (old self).is_left(term) }
  }

  claim every term: Size {
    if (old self).is_left(term) and term % prime != first { @is_left(term) }
  }

  if prime < pattern_limit { return add_pattern(first, prime, edit @bytes) }
  edit bytes = @bytes[..]
  var term = first
  while term >> 3 < bytes.size {
    invariant term % prime == first and keeps_others(old @bytes, bytes, first, prime)

    spec before = bytes
    bytes[term >> 3] |= bit_masks[term & 7]
    proof one_bit_is_set(before, bytes, term)
    term += prime
  }
}

const bit_masks: [u8; 8] = [1, 2, 4, 8, 16, 32, 64, 128]

simd fn add_pattern(first: Size, prime: Prime, edit bytes: [u8]) {
  require first < prime < pattern_limit
  claim keeps_others(old bytes, bytes, first, prime)

  // Finds the byte of the pattern that comes `first` bits before a multiple.
  var bit = prime - first
  while bit % 8 != 0 {
    invariant bit > 0 and (bit + first) % prime == 0

    bit += prime
  }

  var at = bit / 8 % prime
  advance = block_size % prime
  multiples = patterns[prime][..]
  for block in 0..bytes.size / block_size {
    // The window moves through the pattern in step with the blocks.
    invariant 0 <= at < prime and is_aligned(at, block, first, prime)

    spec before = bytes
    edit marks = bytes.chunk(block, block_size)
    window = multiples[at..at + block_size]
    for k in 0..block_size { marks[k] |= window[k] }
    proof window_is_added(before, bytes, at, block, first, prime)
    proof next_window(at, block, first, prime)
    at += advance
    at -= if at >= prime { prime } else { 0 }
  }
}

// The terms that are left are listed for this many bytes of marks at a time.
const bytes_per_batch = 2048
pub const batch_size = 8 * bytes_per_batch

// No term from this one on is left.
pub fn Marks.end(self) -> Size { 8 * @bytes.size }

// Lists the terms that are left in the batch that begins at `first`, by their offsets from it.
// Returns how many there are.
pub fn Marks.list_batch(self, first: Size, edit offsets: [u16]) -> Size {
  require first % 8 == 0
  claim result <= offsets.size and @has_batch(first, offsets[..result])

  bytes = @bytes[first / 8..].first_items(bytes_per_batch)
  count = list_clear_bits(bytes, edit offsets)
  prove every bit in 0..batch_size { is_clear(bytes, bit) == @is_left(first + bit) }
  count
}

pub spec fn Marks.has_batch(self, first: Int, offsets: [u16]) -> Bool {
  (every term in first..first + batch_size {
    if @is_left(term) {
      any offset in offsets { first + offset == term }
    }
  })
    and (every offset in offsets { offset < batch_size and @is_left(first + offset) })
    and every i in 1..offsets.size { offsets[i - 1] < offsets[i] }
}

// For each value of a byte, the places of its clear bits.
type ClearBits = List<[u16; 8]> where has_each_bytes_bits(it)

const clear_bits: ClearBits = List.filled_by(256, byte => {
  var places = [u16(0); 8], count = 0
  for place in 0..8 {
    places[count] = u16(place)
    count += 1 - ((byte >> place) & 1)
  }

  places
})

// Eight places are stored for each byte and few are kept, which avoids a branch that can't be
// predicted. Returns how many were kept.
simd fn list_clear_bits(bytes: [u8], edit places: [u16]) -> Size {
  require bytes.size <= bytes_per_batch, places.size >= 8 * bytes.size
  claim result <= places.size and lists_clear_bits(places[..result], bytes, 8 * bytes.size)

  known = clear_bits[..256]
  var count = 0, base = [u16(0); 8]
  for at, byte in bytes {
    invariant count <= 8 * at and every k in 0..8 { base[k] == 8 * at }

    spec before = places[..count]
    for k in 0..8 { places[count + k] = known[byte][k] | base[k] }
    proof byte_is_listed(before, places[..count + 8 - byte.count_ones()], bytes, at)
    for k in 0..8 { base[k] = base[k] +% 8 }
    count += 8 - byte.count_ones()
  }

  count
}
