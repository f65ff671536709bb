// slow/importer.sh releases this from another project. It makes each of the package's calls, with
// cells that are floats.

import rasterview { View, copy_between, copy_within, each_run }

fn main() {
  (west, east) = (View.tiled(3, 2, 2, 2), View.strided(1, 2, 1, -1, start: 9))
  world = View.side_by_side([west, east])
  var heights = List.filled_by(world.buffer_size(), address => F32(address) / 2)
  east.fill(edit heights, F32(-1))
  copy_within(edit heights, world.flip_x(), world)

  map = View.stacked([world, world.flip_y()]).repeat(2, 1).crop(3, 1, 3, 2).transpose()
  rows = View.plain(map.width, map.height)
  var page = List.filled(rows.buffer_size(), F32(0)), listed = 0
  copy_between(heights, map, edit page, rows)
  each_run(map, rows, run => { listed += run.length })

  Console.print("{page} {map.read(heights) == page}")
  Console.print("{listed} {map.is_writable()} {map.address(0, 0) == 8}")
  Console.print("{world.resize(7, 1).thin(3, 1).read(heights)}")

  rows.crop(0, 1, 2, 2).draw_keyline(edit page, 1, F32(0.5))
  Console.print("{page}")
}
