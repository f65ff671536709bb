// Times scaled copies of 4-byte cells from tiles of 256 by 256 to a page, beside a hand-written
// loop over tables of column and row offsets. Each time is the best of several.

import rasterview { View, copy_between }
import ../test/helpers/timing { best_time }

const tries = 15

fn in_ms(time: Duration) -> Text { "{(time.float_seconds() * 1000).to_fixed(1)} ms" }

fn address(map: View, x: Int, y: Int) -> Size { map.address(x, y) else panic("the map has a hole") }

fn copy_by_hand(cells: [u32], map: View, edit page: [u32]) {
  columns = List.filled_by(map.width, x => address(map, x, 0))
  for y in 0..map.height {
    row = address(map, 0, y) - columns[0]
    edit line = page[y * map.width..][..columns.size]
    for x, column in columns { line[x] = cells[row + column] }
  }
}

fn main() {
  world = View.tiled(21_600, 10_800, 256, 256)
  cells = List.filled_by(world.buffer_size(), at => u32(at))
  region = world.crop(5000, 3000, 3300, 2200)
  maps = [
    ("21,600 by 10,800", world.resize(2400, 1200)),
    ("3,300 by 2,200", region.resize(2411, 1607)),
    ("500 by 333", region.crop(0, 0, 500, 333).resize(2411, 1607)),
    ("a quarter turn of 3,300 by 2,200", region.transpose().flip_x().resize(1607, 2411)),
    ("a wrap of the world", world.repeat(2, 1).crop(9000, 0, 21_600, 10_800).resize(1063, 532)),
  ]

  for (name, map) in maps {
    rows = View.plain(map.width, map.height)
    var page = List.filled(rows.buffer_size(), u32(0)), expected = copy page
    ours = in_ms(best_time(tries, () => copy_between(cells, map, edit page, rows)))
    by_hand = in_ms(best_time(tries, () => copy_by_hand(cells, map, edit expected)))
    if page != expected { panic("a cell is wrong") }
    Console.print("{ours}, and {by_hand} by hand: {name} to {map.width} by {map.height}")
  }
}
