// Reduces a square's coefficients modulo 2^p - 1, and carries them into digits.
//
// Since 2^p is 1 there, the square's high half is shifted down and added to its low half. The
// halves are cut at a digit's end, a few bits past p, so the shift is by whole digits less those
// bits. The same pass sums the digits of the high half and of the result, for the step's check.
import parallel
import ./fft { Fft }
import ./remainder { Remainder }
import ./row { Lanes, Row, lanes, rounder }
import ./shape { Place, Shape, runs, spare_digits }

// For a step, before^2 = quotient * (2^p - 1) + after + 2. These are the remainders of those two.
pub data Step { quotient: Remainder, after: Remainder }

// One number for each run.
type Floats = [F64; runs]

pub data Folder {
  shape: Shape,
  scales: List<F64>,
  // The same, with zeros for the high half. That begins partway through a run, so the first is for
  // the places before that, and the second for the rest.
  low_scales: [Floats; 2],
  pieces: List<Piece>,
}

// The places are cut into pieces, each of which starts with no carries.
data Piece { carries: Floats, sums: Step }

// A longer piece's sums might not be exact.
const max_piece_size = 1024

// There are at least as many pieces as the transform has columns, for the cores to share.
pub fn Folder.new(shape: Shape, scales: [F64], columns: Size) -> Folder {
  var low_scales = [[0.0; runs]; 2], count = columns
  for run in 0..=shape.digits() / shape.places { low_scales[0][run] = scales[run] }
  for run in 0..shape.digits() / shape.places { low_scales[1][run] = scales[run] }
  while shape.places / count > max_piece_size { count *= 2 }
  empty = Piece { carries: [0.0; runs], sums: Step { quotient: 0, after: 0 } }
  Folder { shape, scales: scales.list(), low_scales, pieces: List.filled(count, empty) }
}

// Sets the number to the transform's square, less 2 and a multiple of the modulus.
pub fn Folder.fold(edit self, fft: Fft, edit number: [Place]) -> Step {
  size = number.size / @pieces.size
  var pieces = replace(edit @pieces, [])
  parallel.each_index(pieces.size, k => {
    pieces[k] = @fold_piece(fft, k * size, edit number.chunk(k, size))
  })

  @pieces = pieces

  // The last piece's carries go to the start of the next run.
  var high: Remainder = 0, after: Remainder = 0, carries = [0.0; runs]
  carries[1..].copy_from(@pieces[@pieces.size - 1].carries[..runs - 1])
  for k, piece in @pieces {
    add_carries(
      if k == 0 { carries } else { @pieces[k - 1].carries },
      @shape.base(),
      edit number[k * size..][..spare_digits],
    )
    high = remainder.add(high, piece.sums.quotient)
    after = remainder.add(after, piece.sums.after)
  }

  // What was carried out of the top is shifted down and added too.
  overflow = remainder.of_int(fold_overflow(@shape, edit number))
  excess = @shape.excess_bits()
  multiple = remainder.multiply(overflow, remainder.of_mersenne(@shape.exponent))
  Step {
    quotient: remainder.times_power_of_two(remainder.add(high, overflow), excess),
    after: remainder.subtract(after, remainder.times_power_of_two(multiple, excess)),
  }
}

// The high half is copied this many places at a time, so that its runs can be read from any lane.
const span_size = 16
const groups_copied = 5

simd fn Folder.fold_piece(self, fft: Fft, first: Size, edit places: [Place]) -> Piece {
  shape = @shape
  (top_run, top_place) = (shape.digits() / shape.places, shape.digits() % shape.places)
  (base, shift) = (shape.base(), F64(1 << shape.excess_bits()))
  var low_carries = [[rounder; lanes]; 8], high_carries = [[rounder; lanes]; 8]
  var low_sums = [[[0.0; lanes]; 8]; bins], high_sums = [[[0.0; lanes]; 8]; bins]
  var high = [[0.0; 2 * lanes * groups_copied]; span_size]
  if first == 0 { low_carries[0] = less_two }

  var done = 0, bit: Bit = 0
  while done < places.size {
    place = first + done
    (high_run, high_place) = if place + top_place < shape.places {
      (top_run, place + top_place)
    } else {
      (top_run + 1, place + top_place - shape.places)
    }

    low_scales = @low_scales[Int(place >= top_place)]
    high_scales = @scales[high_run..][..runs]
    group = min(high_run / 16, 8 - groups_copied)
    offset = high_run - 16 * group

    var size = min(
      min(span_size, places.size - done),
      min(fft.coefficients(0, place).size, fft.coefficients(0, high_place).size),
    )
    if place < top_place { size = min(size, top_place - place) }
    for g in 0..groups_copied {
      for j, row in fft.coefficients(group + g, high_place)[..size] {
        for k in 0..lanes {
          (high[j][16 * g + k], high[j][16 * g + lanes + k]) = (row.re[k], row.im[k])
        }
      }
    }

    (a, b) = (fft.coefficients(0, place)[..size], fft.coefficients(1, place)[..size])
    (c, d) = (fft.coefficients(2, place)[..size], fft.coefficients(3, place)[..size])
    edit span = places[done..][..size]
    for j in 0..size {
      low = [a[j].re, a[j].im, b[j].re, b[j].im, c[j].re, c[j].im, d[j].re, d[j].im]
      (bin, weight) = (bit / bin_bits, weights[bit])
      for part in 0..8 {
        for k in 0..lanes {
          run = lanes * part + k
          (high_digit, high_carry) = split_digit(
            high[j][offset + run].mul_add(high_scales[run], high_carries[part][k]),
            base,
          )
          total =
            high_digit.mul_add(shift, low[part][k].mul_add(low_scales[run], low_carries[part][k]))
          (digit, carry) = split_digit(total, base)
          (high_carries[part][k], low_carries[part][k]) = (high_carry, carry)
          high_sums[bin][part][k] = high_digit.mul_add(weight, high_sums[bin][part][k])
          low_sums[bin][part][k] = digit.mul_add(weight, low_sums[bin][part][k])
          span[j][run] = F32(digit)
        }
      }

      bit = (bit + shape.digit_bits) % remainder.bits
    }

    done += size
  }

  var carries = [0.0; runs]
  for part in 0..8 {
    for k in 0..lanes {
      high_carries[part][k] -= rounder
      low_carries[part][k] = high_carries[part][k].mul_add(shift, low_carries[part][k] - rounder)
      carries[lanes * part + k] = low_carries[part][k]
    }
  }

  Piece {
    carries,
    sums: Step {
      quotient: remainder_of(high_sums, high_carries, bit, first, shape),
      after: remainder_of(low_sums, low_carries, bit, first, shape),
    },
  }
}

const less_two: Lanes = [
  rounder - 2.0,
  rounder,
  rounder,
  rounder,
  rounder,
  rounder,
  rounder,
  rounder,
]

// Takes a whole number plus the rounder. Returns its lowest digit, and the rest plus the rounder.
inline fn split_digit(total: F64, base: F64) -> (F64, F64) {
  carry = total.mul_add(1.0 / base, rounder - rounder / base)
  (total - carry.mul_add(base, rounder - rounder * base), carry)
}

// Modulo 2^61 - 1, a digit's weight is 2^bit for a bit below 61. Those are dealt into three bins,
// so that a bin's sum fits in a float.
type Bit = Int where 0 <= it < remainder.bits
const bins = 3
const bin_bits = 21
const weights: List<F64> = List.filled_by(remainder.bits, bit => F64(1 << (bit % bin_bits)))

type Sums = [Lanes; 8]

// Returns the remainder of a piece's digits and carries. The carries' weight is 2^end.
inline fn remainder_of(
  sums: [Sums; bins],
  carries: Sums,
  end: Bit,
  first: Size,
  shape: Shape,
) -> Remainder {
  run_bits = shape.places * shape.digit_bits % remainder.bits
  var totals = lane_totals(carries, run_bits, end)
  for bin in 0..bins {
    more = lane_totals(sums[bin], run_bits, bin * bin_bits)
    for k in 0..lanes { totals[k] = remainder.shorten(totals[k] +% more[k]) }
  }

  var total: u64 = 0
  for k in reverse 0..lanes { total = remainder.shift(total, run_bits) +% totals[k] }
  remainder.times_power_of_two(total % remainder.modulus, first * shape.digit_bits)
}

// Adds up the eight runs in each lane by Horner's rule, and multiplies by 2^bit. The sums wrap so
// that a damaged float gives a wrong remainder, and not a panic.
inline fn lane_totals(sums: Sums, run_bits: Bit, bit: Bit) -> [u64; lanes] {
  part_bits = lanes * run_bits % remainder.bits
  var totals = [u64(0); lanes]
  for part in 0..8 {
    for k in 0..lanes {
      positive = (sums[7 - part][k] + rounder).bits() +% (remainder.modulus -% rounder.bits())
      totals[k] = remainder.shift(totals[k], part_bits) +% positive
    }
  }

  for k in 0..lanes { totals[k] = remainder.shift(totals[k], bit) }
  totals
}

// By the last place, what's left of a carry is too small to matter to its digit's size.
simd fn add_carries(amounts: Floats, base: F64, edit places: [Place]) {
  require places.size == spare_digits

  var carries = [0.0; runs]
  for run in 0..runs { carries[run] = amounts[run] + rounder }
  for edit place in places[..spare_digits - 1] {
    for run in 0..runs {
      (digit, carry) = split_digit(carries[run] + F64(place[run]), base)
      (place[run], carries[run]) = (F32(digit), carry)
    }
  }

  edit last = places[spare_digits - 1]
  for run in 0..runs { last[run] += F32(carries[run] - rounder) }
}

// Moves the spare digits to the bottom of the number, and returns their value.
fn fold_overflow(shape: Shape, edit number: [Place]) -> Int {
  var overflow = 0.0
  for at in reverse shape.digits()..shape.digits() + spare_digits {
    digit = replace(edit number[at % shape.places][at / shape.places], F32(0))
    overflow = overflow * shape.base() + F64(digit)
  }

  var amounts = [0.0; runs]
  amounts[0] = overflow * F64(1 << shape.excess_bits())
  add_carries(amounts, shape.base(), edit number[..spare_digits])
  overflow.to_int_clamped()
}
