// Squares the polynomial whose coefficients are a number's digits.
//
// The first pass makes eight blocks, with a row for each place. A long number's places are cut into
// columns, which cut each block into tiles. Cores share out the first and last passes by columns,
// and the rest by blocks.
import parallel
import ./block { Level }
import ./ends { first_pass, lane_turns, last_pass }
import ./row { Row, zero_row }
import ./shape { Place, leaf_size, runs }
import ./tiles { Tile }

pub type Fft {
  levels: List<Level>,
  pub readonly columns: Size,
  tile_size: Size,
  by_columns: List<Tile>,
  by_blocks: List<Tile>,  // holds the tiles only while the blocks are squared
  // What the coefficients in each of the square's runs have to be multiplied by.
  pub readonly scales: List<F64>,
}

// A transform with one column is too short to be worth sharing among cores.
pub fn columns_for(places: Size) -> Size {
  if places >= 4096 { 64 } else if places >= 256 { 8 } else { 1 }
}

pub fn Fft.new(places: Size) -> Fft {
  columns = columns_for(places)
  tile_size = places / columns
  leaves = tile_size / leaf_size(places)
  var levels = List<Level>(), blocks = 1
  for radix in radixes(8 * columns) + radixes(leaves) {
    levels.push(Level.new(blocks, radix, lane_turns))
    blocks *= radix
  }

  Fft {
    levels,
    columns,
    tile_size,
    by_columns: parallel.filled_by(8 * columns, _ => List.filled(tile_size, zero_row)),
    by_blocks: List.filled(8 * columns, Tile()),
    // Joining doesn't halve its results, and the leaves give half of their squares.
    scales: List.filled_by(2 * runs, run => ends.scale_of(run) * 2.0 / F64(blocks)),
  }
}

// Returns the fewest splits that make this many parts, which is a power of two.
fn radixes(parts: Size) -> List<Int> {
  match parts {
    1 => []
    2 | 4 => [parts]
    16 => [4, 4]
    else => [8] + radixes(parts / 8)
  }
}

pub fn Fft.square(edit self, digits: [Place]) {
  if @columns == 1 {
    spread(digits, @levels[0], edit @by_columns)
    for number in 0..8 { block.square(edit @by_columns[number], @levels[1..], number) }
    return gather(@levels[0], edit @by_columns)
  }

  @by_columns.parallel_chunks(8, (start, edit column) => {
    spread(digits.chunk(start / 8, @tile_size), @levels[0], edit column)
  })

  @regroup()
  @by_blocks.parallel_chunks(@columns, (start, edit block) => {
    tiles.square(edit block, @levels[1..], start / @columns)
  })

  @regroup()
  @by_columns.parallel_chunks(8, (_, edit column) => gather(@levels[0], edit column))
}

// Moves the tiles from whichever list has them to the other.
fn Fft.regroup(edit self) {
  for column in 0..@columns {
    for number in 0..8 {
      swap(edit @by_columns[8 * column + number], edit @by_blocks[number * @columns + column])
    }
  }
}

// After `square`, returns the coefficients of the runs from 16 * group, at this place and some that
// follow it. A row has eight runs in its real parts, and the next eight in its imaginary ones.
pub fn Fft.coefficients(self, group: Size, place: Size) -> [Row] {
  @by_columns[8 * (place / @tile_size) + group][place % @tile_size..]
}

simd fn spread(digits: [Place], level: Level, edit column: [Tile]) {
  require column.size == 8

  powers = level.powers<8>(0)
  for j, place in digits {
    rows = first_pass(place, powers)
    for k in 0..8 { column[k][j] = rows[k] }
  }
}

simd fn gather(level: Level, edit column: [Tile]) {
  require column.size == 8

  powers = level.powers<8>(0)
  for j in 0..column[0].size {
    var rows = [zero_row; 8]
    for k in 0..8 { rows[k] = column[k][j] }
    coefficients = last_pass(rows, powers)
    for k in 0..8 { column[k][j] = coefficients[k] }
  }
}
