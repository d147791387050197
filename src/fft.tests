import random
import ./fold { Folder }
import ./mersenne { Exponent }
import ./remainder
import ./shape { Shape }

fn random_digits(shape: Shape) -> List<Place> {
  var rng = random.new(1), number = List.filled(shape.places, [F32(0); runs])
  for at in 0..shape.digits() {
    number[at % shape.places][at / shape.places] =
      F32(rng.below(1 << shape.digit_bits) - (1 << (shape.digit_bits - 1)))
  }

  number
}

fn Fft.coefficient(self, run: Size, place: Size) -> F64 {
  row = @coefficients(run / 16, place)[0]
  (if run % 16 < 8 { row.re[run % 8] } else { row.im[run % 8] }) * @scales[run]
}

test "the error is what the shape expects, where the digits are longest" {
  shape = Shape.new(each(11_000, 22_000, 39_000, 89_000, 101_000, 131_000, 340_000, 470_000))
  var fft = Fft.new(shape.places), total = 0.0
  fft.square(random_digits(shape))
  for run in 0..2 * runs {
    for place in 0..shape.places {
      coefficient = fft.coefficient(run, place)
      total += (coefficient - coefficient.round()).powi(2)
    }
  }

  deviation = (total / F64(2 * runs * shape.places)).sqrt()
  expect 0.85 < deviation / shape.typical_error() < 1.1
}

// Squares some digits, lets `damage` change the square, and returns what the check is given.
fn checked_square(exponent: Exponent, damage: fn(edit Fft)) -> u64 {
  shape = Shape.new(exponent)
  var fft = Fft.new(shape.places), number = random_digits(shape)
  folder = Folder.new(shape, fft.scales, fft.columns)
  fft.square(number)
  damage(edit fft)
  step = folder.fold(fft, edit number)
  remainder.add(remainder.multiply(step.quotient, remainder.of_mersenne(exponent)), step.after)
}

test "a coefficient that's rounded wrongly changes the remainders that are checked" {
  right = checked_square(20_011, (edit _fft) => {})
  run = each(0, 1, 8, 61, 62, 63, 64, 100, 124)
  place = each(0, 8, 9, 15)
  wrong = checked_square(20_011, (edit fft) => {
    edit row = fft.by_columns[run / 16][place]
    edit coefficients = if run % 16 < 8 { row.re } else { row.im }
    coefficients[run % 8] += 1.0 / fft.scales[run]
  })

  expect wrong == remainder.add(right, remainder.times_power_of_two(1, 20 * (16 * run + place)))
}
