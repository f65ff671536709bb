// Checks that a scroll, a flip, a half turn, a zoom or a square's transpose in place keeps only a
// few parts aside, and that untiling keeps about a row of tiles, by watching the process's peak
// memory.

import rasterview { View, copy_within }
import ../helpers/peak { peak_bytes }

// The raster takes 64 MB, and a part takes at most one. The rest of the limit is for the threads.
const side = 8000
const most_bytes_aside = 12 << 20

fn moves_in(raster: View) -> List<(Text, View, View)> {
  (upper, lower) = (raster.crop(0, 0, side - 3, side - 5), raster.crop(3, 5, side - 3, side - 5))
  middle = raster.crop(700, 900, side - 1500, side - 1700)
  [
    ("a scroll down", upper, lower),
    ("a scroll up", lower, upper),
    ("a scroll that wraps around", raster.repeat(2, 1).crop(3000, 0, side, side), raster),
    ("a scroll that wraps by one row", raster.repeat(1, 2).crop(0, 1, side, side), raster),
    ("flip_x", raster.flip_x(), raster),
    ("flip_y", raster.flip_y(), raster),
    ("a half turn", raster.flip_x().flip_y(), raster),
    ("a transpose", raster.transpose(), raster),
    ("enlarging", middle.resize(side, side), raster),
    ("shrinking", raster.resize(middle.width, middle.height), middle),
    ("spreading out", raster.crop(0, 0, side / 2, side / 2), raster.thin(2, 2)),
    ("a copy to rows", raster, View.plain(side, side)),
  ]
}

fn main() -> u8 {
  tiled = View.tiled(side, side, 256, 256)
  at_start = peak_bytes()
  var cells = List.filled(tiled.buffer_size(), u8(1))
  before = peak_bytes()

  // A process can inherit its parent's peak, which would hide its own.
  if before - at_start < cells.size / 2 { panic("the peak memory doesn't show the raster") }

  for (storage, raster) in [("rows", View.plain(side, side)), ("tiles", tiled)] {
    for (name, from, to) in moves_in(raster) {
      copy_within(edit cells, from, to)
      aside = peak_bytes() - before
      Console.print("{name}, in {storage}: at most {aside >> 10} KiB aside")
      if aside > most_bytes_aside { return 1 }
    }
  }

  0
}
