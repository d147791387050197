import random

const turns: Lanes = [0.0, 0.125, 0.25, 0.375, 0.5, 0.625, 0.75, 0.03125]

// Returns the real and imaginary parts of one coefficient of the square, term by term.
fn plain_coefficient(rows: [Row], lane: Size, power: Size) -> (F64, F64) {
  var re = 0.0, im = 0.0
  for j, a in rows {
    b = rows.get(power - j) else continue
    re += a.re[lane] * b.re[lane] - a.im[lane] * b.im[lane]
    im += a.re[lane] * b.im[lane] + a.im[lane] * b.re[lane]
  }

  (re, im)
}

test "agrees with squaring term by term, for each kind of leaf and split" {
  fft = Fft.new(each(16, 20, 24, 28, 32, 56, 80, 192, 256), turns)
  var rng = random.new(1), rows = List.filled(fft.size, zero_row)
  for edit row in rows {
    for lane in 0..lanes { (row.re[lane], row.im[lane]) = (rng.float(), rng.float()) }
  }

  var square = copy rows
  fft.square(edit square)
  for lane, turn in turns {
    (cos, sin) = ((tau * turn).cos(), (tau * turn).sin())
    for power, row in square {
      (low_re, low_im) = plain_coefficient(rows, lane, power)
      (high_re, high_im) = plain_coefficient(rows, lane, power + rows.size)
      expect (row.re[lane] / F64(fft.gain()) - (low_re + high_re * cos - high_im * sin)).abs()
        < 1e-11
      expect (row.im[lane] / F64(fft.gain()) - (low_im + high_re * sin + high_im * cos)).abs()
        < 1e-11
    }
  }
}

test "the size is a multiple of 4, and at most a quarter too large" {
  for wanted in 16..300 {
    size = Fft.new(wanted, turns).size
    expect size % 4 == 0 and wanted <= size <= wanted + wanted / 4
  }
}
