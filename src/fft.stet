// Squares the polynomial whose coefficients are a number's digits.
import ./block { Level }
import ./ends { first_pass, lane_turns, last_pass }
import ./row { Row, zero_row }
import ./shape { Place, runs }

pub type Fft {
  levels: List<Level>,
  blocks: List<List<Row>>,  // eight, each with a row for each place
  // What the coefficients in each of the square's runs have to be multiplied by.
  pub readonly scales: List<F64>,
}

pub fn Fft.new(places: Size) -> Fft {
  leaves = 1 << (places.bit_width() - 3)
  var levels = List<Level>(), blocks = 1
  for radix in [8] + radixes(leaves / 4) + [4] {
    levels.push(Level.new(blocks, radix, lane_turns))
    blocks *= radix
  }

  Fft {
    levels,
    blocks: List.filled(8, List.filled(places, zero_row)),
    // Joining doesn't halve its results, and the leaves give half of their squares.
    scales: List.filled_by(2 * runs, run => ends.scale_of(run) * 2.0 / F64(blocks)),
  }
}

// Returns the fewest splits that make this many parts, which is a power of two.
fn radixes(parts: Size) -> List<Int> {
  match parts {
    1 => []
    2 | 4 => [parts]
    16 => [4, 4]
    else => [8] + radixes(parts / 8)
  }
}

pub fn Fft.square(edit self, digits: [Place]) {
  spread(digits, @levels[0], edit @blocks)
  for number in 0..8 { block.square(edit @blocks[number], @levels[1..], number) }
  gather(@levels[0], edit @blocks)
}

// After `square`, returns the coefficients of the runs from 16 * group, at this place and some that
// follow it. A row has eight runs in its real parts, and the next eight in its imaginary ones.
pub fn Fft.coefficients(self, group: Size, place: Size) -> [Row] { @blocks[group][place..] }

simd fn spread(digits: [Place], level: Level, edit blocks: [List<Row>]) {
  require blocks.size == 8

  powers = level.powers<8>(0)
  for j, place in digits {
    rows = first_pass(place, powers)
    for k in 0..8 { blocks[k][j] = rows[k] }
  }
}

simd fn gather(level: Level, edit blocks: [List<Row>]) {
  require blocks.size == 8

  powers = level.powers<8>(0)
  for j in 0..blocks[0].size {
    var rows = [zero_row; 8]
    for k in 0..8 { rows[k] = blocks[k][j] }
    coefficients = last_pass(rows, powers)
    for k in 0..8 { blocks[k][j] = coefficients[k] }
  }
}
