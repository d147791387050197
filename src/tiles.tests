import random
import ./ends { lane_turns }
import ./row { lanes }

test "a block's square is the same, however it's cut into tiles" {
  (count, radixes): (Size, List<Int>) = each((8, [8, 4]), (64, [8, 8, 4]), (8, [8, 8, 4, 4]))
  var levels = List<Level>(), leaves = 1
  for radix in radixes {
    levels.push(Level.new(8 * leaves, radix, lane_turns))
    leaves *= radix
  }

  var rng = random.new(1), rows = List.filled(4 * leaves, zero_row)
  for edit row in rows {
    for lane in 0..lanes { (row.re[lane], row.im[lane]) = (rng.float(), rng.float()) }
  }

  size = rows.size / count
  var tiles = List.filled_by(count, t => rows.chunk(t, size).list())
  square(edit tiles, levels, 5)
  block.square(edit rows, levels, 5)
  for t, tile in tiles { expect tile == rows.chunk(t, size).list() }
}
