import ./model

fn terms_left(marks: Marks) -> List<Int> {
  var terms = List<Int>(), offsets = List.filled(batch_size, u16(0))
  for first in 0..marks.end() by batch_size {
    count = marks.list_batch(first, edit offsets)
    terms.append(offsets[..count].map(offset => first + offset))
  }

  terms
}

test "the primes are the odd ones below the limit" {
  expect primes.size == 6541 and primes.is_sorted()
  expect primes.all(prime => model.smallest_divisor(prime) == prime)
}

test "no term is ruled out at first, and none is added" {
  for terms in [0, 1, 7, 8, 9, 2047, 2048, 2049, 16_383, 16_384, 16_385] {
    expect terms_left(Marks.new(terms)) == List.filled_by(terms, term => term)
  }
}

test "just a prime's terms are ruled out, by a pattern or one at a time" (start: u16, more: u8) {
  prime = each(3, 11, 251, 257, 509, 521, 65_521)
  terms = 17_000 + Int(more)
  var marks = Marks.new(terms)
  marks.rule_out(start % prime, prime)
  marks.rule_out(2, 5)
  expect terms_left(marks) == List
    .filled_by(terms, term => term)
    .filter(term => term % prime != start % prime and term % 5 != 2)
}
