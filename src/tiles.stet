// Squares a block whose rows are cut into tiles of equal size.
//
// Each tile is a list of its own, so that tiles can be regrouped without moving their rows.
import ./block { Level }
import ./butterfly { join, split }
import ./row { Row, zero_row }

pub type Tile = List<Row>

// A smaller block gains too little from being handed to an idle core.
const min_rows_for_a_core = 512

// Does what `block.square` does. The first levels split the block in eights, down to its tiles.
pub fn square(edit tiles: [Tile], levels: [Level], number: Size) {
  if tiles.size == 1 { return block.square(edit tiles[0], levels, number) }

  part_size = tiles.size / 8
  split_tiles(edit tiles, levels[0], number)
  if part_size * tiles[0].size >= min_rows_for_a_core {
    tiles.parallel_chunks(part_size, (start, edit part) => {
      square(edit part, levels[1..], 8 * number + start / part_size)
    })
  } else {
    for i in 0..8 {
      square(edit tiles.chunk(i, part_size), levels[1..], 8 * number + i)
    }
  }

  join_tiles(edit tiles, levels[0], number)
}

simd fn split_tiles(edit tiles: [Tile], level: Level, number: Size) {
  (part_size, powers) = (tiles.size / 8, level.powers<8>(number))
  for t in 0..part_size {
    for j in 0..tiles[t].size {
      var x = [zero_row; 8]
      for k in 0..8 { x[k] = tiles[t + k * part_size][j] }
      y = split<8>(x, powers)
      for k in 0..8 { tiles[t + k * part_size][j] = y[k] }
    }
  }
}

simd fn join_tiles(edit tiles: [Tile], level: Level, number: Size) {
  (part_size, powers) = (tiles.size / 8, level.powers<8>(number))
  for t in 0..part_size {
    for j in 0..tiles[t].size {
      var y = [zero_row; 8]
      for k in 0..8 { y[k] = tiles[t + k * part_size][j] }
      x = join<8>(y, powers)
      for k in 0..8 { tiles[t + k * part_size][j] = x[k] }
    }
  }
}
