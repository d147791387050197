import random

const turns: Lanes = [0.0, 0.125, 0.25, 0.375, 0.5, 0.625, 0.75, 0.03125]

// Returns the real and imaginary parts of one coefficient of the square, term by term.
fn plain_coefficient(rows: [Row], lane: Size, power: Size) -> (F64, F64) {
  var re = 0.0, im = 0.0
  for j, a in rows {
    b = rows.get(power - j) else continue
    re += a.re[lane] * b.re[lane] - a.im[lane] * b.im[lane]
    im += a.re[lane] * b.im[lane] + a.im[lane] * b.re[lane]
  }

  (re, im)
}

test "agrees with squaring term by term, for each kind of leaf and split" {
  (radixes, leaf): (List<Int>, Int) = each(
    ([4], 4),
    ([4], 5),
    ([4], 6),
    ([4], 7),
    ([4], 9),
    ([2], 5),
    ([2], 11),
    ([8], 9),
    ([4, 8], 4),
    ([2, 4], 4),
    ([2, 4], 7),
    ([4, 4], 5),
    ([8, 4], 6),
    ([2, 8, 4], 4),
  )
  var levels = List<Level>(), leaves = 1
  for radix in radixes {
    levels.push(Level.new(leaves, radix, turns))
    leaves *= radix
  }

  gain = F64(leaves) / 2.0
  var rng = random.new(1), rows = List.filled(leaves * leaf, zero_row)
  for edit row in rows {
    for lane in 0..lanes { (row.re[lane], row.im[lane]) = (rng.float(), rng.float()) }
  }

  var squared = copy rows
  square(edit squared, levels, 0)
  for lane, turn in turns {
    (cos, sin) = ((tau * turn).cos(), (tau * turn).sin())
    for power, row in squared {
      (low_re, low_im) = plain_coefficient(rows, lane, power)
      (high_re, high_im) = plain_coefficient(rows, lane, power + rows.size)
      expect (row.re[lane] / gain - (low_re + high_re * cos - high_im * sin)).abs() < 1e-11
      expect (row.im[lane] / gain - (low_im + high_re * sin + high_im * cos)).abs() < 1e-11
    }
  }
}
