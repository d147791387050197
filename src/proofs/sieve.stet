part of sieve

// Each bit that was clear still is, unless it's one of the prime's terms, and no other is.
spec fn keeps_others(before: [u8], after: [u8], first: Int, prime: Prime) -> Bool {
  clears_none(before, after) and every term in 0..8 * before.size {
    if is_clear(before, term) and term % prime != first { is_clear(after, term) }
  }
}

spec fn clears_none(before: [u8], after: [u8]) -> Bool {
  every bit in 0..8 * after.size {
    if is_clear(after, bit) { is_clear(before, bit) }
  }
}

proof fn one_bit_is_set(before: [u8], after: [u8], bit: Int) {
  require 0 <= bit < 8 * before.size
  require after == before.with_item_at(bit / 8, before[bit / 8] | bit_masks[bit % 8])
  claim clears_none(before, after)
  claim every other in 0..8 * before.size {
    if is_clear(before, other) and other != bit { is_clear(after, other) }
  } by {
    cases bit % 8
  }
}

// The tables' types have the build check this and `has_each_bytes_bits`, so proofs can rely on
// them.
fn marks_only_multiples(tables: [List<u8>]) -> Bool {
  every number in 3..tables.size {
    every bit in 0..8 * tables[number].size {
      (tables[number][bit / 8] >> (bit % 8)) & 1 == 0 or bit % number == 0
    }
  }
}

// From its byte `at`, the pattern has multiples where this block has the prime's terms.
spec fn is_aligned(at: Int, block: Int, first: Int, prime: Prime) -> Bool {
  opaque
  (8 * block_size * block + 8 * (prime - at)) % prime == first
}

proof fn next_window(at: Int, block: Int, first: Int, prime: Prime) {
  require 0 <= at < prime, block >= 0, is_aligned(at, block, first, prime)

  spec next = at + block_size % prime
  claim is_aligned(if next >= prime { next - prime } else { next }, block + 1, first, prime)
}

proof fn window_is_added(before: [u8], after: [u8], at: Int, block: Int, first: Int, prime: Prime) {
  spec start = block_size * block

  require 0 <= at < prime < pattern_limit, block >= 0, is_aligned(at, block, first, prime)
  require after.size == before.size, at + block_size <= patterns[prime].size
  require every i in 0..before.size {
    after[i]
      == if start <= i < start + block_size {
        before[i] | patterns[prime][at + i - start]
      } else {
        before[i]
      }
  }

  claim keeps_others(before, after, first, prime)
}

// The places are those of the clear bits below `end`, in rising order.
spec fn lists_clear_bits(places: [u16], bytes: [u8], end: Int) -> Bool {
  opaque
  (every bit in 0..end {
    if is_clear(bytes, bit) {
      any place in places { place == bit }
    }
  })
    and (every place in places { place < end and is_clear(bytes, place) })
    and every i in 1..places.size { places[i - 1] < places[i] }
}

fn has_each_bytes_bits(table: [[u16; 8]]) -> Bool {
  table.size == 256 and every byte in 0..256 { has_bits_of(u8(byte), table[byte]) }
}

fn has_bits_of(byte: u8, places: [u16; 8]) -> Bool {
  count = 8 - byte.count_ones()
  (every bit in 0..8 {
    (byte >> bit) & 1 == 1 or any k in 0..count { places[k] == bit }
  })
    and (every k in 0..count { places[k] < 8 and (byte >> places[k]) & 1 == 0 })
    and every k in 1..count { places[k - 1] < places[k] }
}

proof fn byte_is_listed(before: [u16], after: [u16], bytes: [u8], at: Int) {
  require 0 <= at < bytes.size <= bytes_per_batch, lists_clear_bits(before, bytes, 8 * at)

  spec count = 8 - bytes[at].count_ones()
  spec known = clear_bits[bytes[at]]

  require after.size == before.size + count, after[..before.size] == before
  require every k in 0..count { after[before.size + k] == known[k] | u16(8 * at) }

  claim lists_clear_bits(after, bytes, 8 * at + 8)

  prove has_bits_of(bytes[at], known)
  prove every k in 0..count { after[before.size + k] == known[k] + 8 * at }
  prove every bit in 0..8 * at + 8 {
    if is_clear(bytes, bit) {
      any place in after { place == bit }
    }
  } by {
    if bit >= 8 * at {
      prove any k in 0..count { known[k] == bit % 8 }
    }
  }
}
