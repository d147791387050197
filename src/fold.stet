// Reduces a square's coefficients modulo 2^p - 1, and carries them into digits.
//
// Since 2^p is 1 there, the square's high half is shifted down and added to its low half. The
// halves are cut at a digit's end, a few bits past p, so the shift is by whole digits less those
// bits. The same pass sums the digits of the high half and of the result, for the step's check.
import parallel
import ./fft { Fft }
import ./remainder { Remainder }
import ./row { Lanes, lanes, rounder }
import ./shape { Place, Shape, runs, spare_digits }
import ./tally { Half, Tally, all, loaded, mul_add, split_digits, zeros }

// For a step, before^2 = quotient * (2^p - 1) + after + 2. These are the remainders of those two.
pub data Step { quotient: Remainder, after: Remainder }

// The high half begins partway through a run, so each half has one set of scales for its first
// places, and another for the rest. The low half's are 0 for the runs of the high one.
pub data Folder {
  shape: Shape,
  low_scales: List<[Half; 2]>,
  high_scales: List<[Half; 2]>,
  piece_count: Size,
}

// The places are cut into pieces, each of which starts with no carries.
data Piece { carries: [F64; runs] = [0.0; runs], sums: Step = Step { quotient: 0, after: 0 } }

// There are at least as many pieces as the transform has columns, for the cores to share.
pub fn Folder.new(shape: Shape, scales: [F64], columns: Size) -> Folder {
  var piece_count = columns
  while shape.places / piece_count > tally.max_places { piece_count *= 2 }
  top_run = shape.digits() / shape.places
  Folder {
    shape,
    low_scales: [halves_of(scales[..top_run + 1]), halves_of(scales[..top_run])],
    high_scales: [halves_of(scales[top_run..][..runs]), halves_of(scales[top_run + 1..][..runs])],
    piece_count,
  }
}

inline fn halves_of(numbers: [F64]) -> [Half; 2] {
  var halves = [zeros; 2]
  for run, number in numbers { halves[run / 32][run / lanes % 4][run % lanes] = number }
  halves
}

// Sets the number to the transform's square, less 2 and a multiple of the modulus.
pub fn Folder.fold(self, fft: Fft, edit number: [Place]) -> Step {
  size = number.size / @piece_count
  var pieces = List.filled(@piece_count, Piece {})
  parallel.each_index(pieces.size, k => {
    pieces[k] = @fold_piece(fft, k * size, edit number.chunk(k, size))
  })

  // The last piece's carries go to the start of the next run.
  var high: Remainder = 0, after: Remainder = 0, carries = [0.0; runs]
  carries[1..].copy_from(pieces[pieces.size - 1].carries[..runs - 1])
  for k, piece in pieces {
    add_carries(
      if k == 0 { carries } else { pieces[k - 1].carries },
      @shape.base(),
      edit number[k * size..][..spare_digits],
    )
    high = remainder.add(high, piece.sums.quotient)
    after = remainder.add(after, piece.sums.after)
  }

  // What was carried out of the top is shifted down and added too.
  overflow = remainder.of_int(fold_overflow(@shape, edit number))
  excess = @shape.excess_bits()
  multiple = remainder.multiply(overflow, remainder.of_mersenne(@shape.exponent))
  Step {
    quotient: remainder.times_power_of_two(remainder.add(high, overflow), excess),
    after: remainder.subtract(after, remainder.times_power_of_two(multiple, excess)),
  }
}

// Some places in a row, and where the high half has the coefficients that are added to them.
data Span { place: Size, high_run: Size, high_place: Size, first_bit: tally.Bit }

simd fn Folder.fold_piece(self, fft: Fft, first: Size, edit places: [Place]) -> Piece {
  shape = @shape
  var low = Tally {}, high = Tally {}
  if first == 0 { low.carries[0][0][0] -= 2.0 }

  // A span ends where either half reaches the end of a tile, or the scales change.
  (top_run, top_place) = (shape.digits() / shape.places, shape.digits() % shape.places)
  var done = 0
  while done < places.size {
    place = first + done
    wraps = Int(place + top_place >= shape.places)
    span = Span {
      place,
      high_run: top_run + wraps,
      high_place: place + top_place - wraps * shape.places,
      first_bit: done * shape.digit_bits % remainder.bits,
    }

    var size = min(fft.coefficients(0, place).size, fft.coefficients(0, span.high_place).size)
    size = min(size, if place < top_place { top_place - place } else { size })
    edit digits = places[done..][..min(size, places.size - done)]
    low_scales = @low_scales[Int(place >= top_place)]
    if span.high_run % 16 < lanes {
      @fold_span<0>(fft, span, low_scales, @high_scales[wraps], edit low, edit high, edit digits)
    } else {
      @fold_span<1>(fft, span, low_scales, @high_scales[wraps], edit low, edit high, edit digits)
    }

    done += digits.size
  }

  shift = F64(1 << shape.excess_bits())
  var carries = [0.0; runs]
  for half in 0..2 {
    high_carries = mul_add(all(rounder), all(-1.0), high.carries[half])
    low.carries[half] = mul_add(high_carries, all(shift), low.carries[half])
    for part in 0..4 {
      for k in 0..lanes {
        carries[32 * half + lanes * part + k] = low.carries[half][part][k] - rounder
      }
    }
  }

  Piece {
    carries,
    sums: Step {
      quotient: high.remainder(first, places.size, shape),
      after: low.remainder(first, places.size, shape),
    },
  }
}

// The high half's first run is in the real parts of a group if `skip` is 0, and else the imaginary.
simd fn Folder.fold_span<skip>(
  self,
  fft: Fft,
  span: Span,
  low_scales: [Half; 2],
  high_scales: [Half; 2],
  edit low: Tally,
  edit high: Tally,
  edit places: [Place],
) {
  (bits, base, shift) = (@shape.digit_bits, @shape.base(), F64(1 << @shape.excess_bits()))
  var picks = [u64(0); lanes]
  for k in 0..lanes { picks[k] = u64(span.high_run % lanes + k) }

  for half in 0..2 {
    group = span.high_run / 16 + 2 * half
    a = fft.coefficients(2 * half, span.place)[..places.size]
    b = fft.coefficients(2 * half + 1, span.place)[..places.size]
    c = fft.coefficients(group, span.high_place)[..places.size]
    d = fft.coefficients(group + 1, span.high_place)[..places.size]
    e = fft.coefficients(min(group + 2, 7), span.high_place)[..places.size]

    var low_carries = loaded(low.carries[half]), high_carries = loaded(high.carries[half])
    var bit = span.first_bit
    for j in 0..places.size {
      highs = [c[j].re, c[j].im, d[j].re, d[j].im, e[j].re, e[j].im]
      var aligned = zeros
      for part in 0..4 {
        aligned[part] = pick(highs[part + skip], highs[part + skip + 1], picks)
      }

      high_totals = mul_add(aligned, high_scales[half], high_carries)
      low_totals = mul_add([a[j].re, a[j].im, b[j].re, b[j].im], low_scales[half], low_carries)

      (high_digits, high_rest) = split_digits(high_totals, base)
      (digits, low_rest) = split_digits(mul_add(high_digits, all(shift), low_totals), base)
      (high_carries, low_carries) = (high_rest, low_rest)
      high.add(half, high_digits, bit)
      low.add(half, digits, bit)
      store(digits, half, edit places[j])
      bit += if bit + bits < remainder.bits { bits } else { bits - remainder.bits }
    }

    (low.carries[half], high.carries[half]) = (loaded(low_carries), loaded(high_carries))
  }
}

// Returns the lanes that have these numbers, counting through both.
inline fn pick(first: Lanes, second: Lanes, picks: [u64; lanes]) -> Lanes {
  var both = [0.0; 2 * lanes], picked = [0.0; lanes]
  for k in 0..lanes { (both[k], both[lanes + k]) = (first[k], second[k]) }
  for k in 0..lanes { picked[k] = both[Int(picks[k] & 15)] }
  picked
}

inline fn store(digits: Half, half: Size, edit place: Place) {
  for part in 0..4 {
    for k in 0..lanes { place[32 * half + lanes * part + k] = F32(digits[part][k]) }
  }
}

// By the last place, what's left of a carry is too small to matter to its digit's size.
simd fn add_carries(amounts: [F64; runs], base: F64, edit places: [Place]) {
  require places.size == spare_digits

  for half in 0..2 {
    var totals = zeros
    for part in 0..4 {
      for k in 0..lanes {
        totals[part][k] = amounts[32 * half + lanes * part + k] + rounder
      }
    }

    for j in 0..spare_digits {
      for part in 0..4 {
        for k in 0..lanes {
          totals[part][k] += F64(places[j][32 * half + lanes * part + k])
        }
      }

      (digits, carries) = split_digits(totals, base)
      if j < spare_digits - 1 {
        store(digits, half, edit places[j])
      } else {
        store(mul_add(all(rounder), all(-1.0), totals), half, edit places[j])
      }

      totals = loaded(carries)
    }
  }
}

// Moves the spare digits to the bottom of the number, and returns their value.
fn fold_overflow(shape: Shape, edit number: [Place]) -> Int {
  var overflow = 0.0
  for at in reverse shape.digits()..shape.digits() + spare_digits {
    digit = replace(edit number[at % shape.places][at / shape.places], F32(0))
    overflow = overflow * shape.base() + F64(digit)
  }

  var amounts = [0.0; runs]
  amounts[0] = overflow * F64(1 << shape.excess_bits())
  add_carries(amounts, shape.base(), edit number[..spare_digits])
  overflow.to_int_clamped()
}
