// Copies a raster of 64 million cells and mosaics of 65,536 parts, and checks every cell.

import rasterview { View, copy_between, copy_within }

const side = 8192

fn number(x: Int, y: Int) -> u32 { u32(y * side + x) }

fn expect_rows(title: Str, cells: [u32], expected: fn(Int, Int) -> u32) {
  for at, cell in cells {
    if cell != expected(at % side, at / side) { panic("a cell is wrong") }
  }

  Console.print("{title}: passed")
}

fn numbered() -> List<u32> { List.filled_by(side * side, at => u32(at)) }

fn check_layouts(plain: View) {
  tiled = View.tiled(side, side, 256, 128)
  var cells = List.filled(side * side, u32(0))
  copy_between(numbered(), plain.transpose().flip_x(), edit cells, tiled)
  copy_within(edit cells, tiled, plain)
  expect_rows("a quarter turn through tiles", cells, (x, y) => number(y, side - 1 - x))

  copy_within(edit cells, plain.transpose(), plain)
  copy_within(edit cells, plain.flip_y(), plain)
  expect_rows("turning back in place", cells, number)

  copy_within(
    edit cells,
    plain.crop(0, 0, side - 1, side - 2),
    plain.crop(1, 2, side - 1, side - 2),
  )
  expect_rows("scrolling", cells, (x, y) => if x >= 1 and y >= 2 {
    number(x - 1, y - 2)
  } else {
    number(x, y)
  })
}

fn check_mosaic(plain: View) {
  part = 32
  mosaic = View.stacked(List.filled_by(side / part, row => {
    View.side_by_side(
      List.filled_by(side / part, column => plain.crop(row * part, column * part, part, part))
    )
  }))

  var cells = mosaic.read(numbered())
  expect_rows(
    "reading a mosaic",
    cells,
    (x, y) => number(y - y % part + x % part, x - x % part + y % part),
  )

  copy_within(edit cells, plain, mosaic)
  expect_rows("writing it back", cells, number)
}

fn main() {
  plain = View.plain(side, side)
  check_layouts(plain)
  check_mosaic(plain)
}
