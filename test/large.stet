// Copies a raster of 64 million cells, mosaics of 65,536 parts, and maps and inks with cells of
// several sizes, and checks every cell. It also draws a keyline round the world.

import rasterview { View, copy_between, copy_within }
import ./helpers/cells { three_bytes }
import ./helpers/comparing { wrong_call }
import ./helpers/shuffling { shuffled }
import ./helpers/timing { best_time }

const side = 8192

fn number(x: Int, y: Int) -> u32 { u32(y * side + x) }

fn expect_rows(title: Str, cells: [u32], expected: fn(Int, Int) -> u32) {
  for at, cell in cells {
    if cell != expected(at % side, at / side) { panic("a cell is wrong") }
  }

  Console.print("{title}: passed")
}

fn numbered() -> List<u32> { List.filled_by(side * side, at => u32(at)) }

fn check_layouts(plain: View) {
  tiled = View.tiled(side, side, 256, 128)
  var cells = List.filled(side * side, u32(0))
  copy_between(numbered(), plain.transpose().flip_x(), edit cells, tiled)
  copy_within(edit cells, tiled, plain)
  expect_rows("a quarter turn through tiles", cells, (x, y) => number(y, side - 1 - x))

  copy_within(edit cells, plain.transpose(), plain)
  copy_within(edit cells, plain.flip_y(), plain)
  expect_rows("turning back in place", cells, number)

  copy_within(
    edit cells,
    plain.crop(0, 0, side - 1, side - 2),
    plain.crop(1, 2, side - 1, side - 2),
  )
  expect_rows("scrolling", cells, (x, y) => if x >= 1 and y >= 2 {
    number(x - 1, y - 2)
  } else {
    number(x, y)
  })
}

fn check_mosaic(plain: View) {
  part = 32
  mosaic = shuffled(plain, side / part)
  var cells = mosaic.read(numbered())
  expect_rows(
    "reading a mosaic",
    cells,
    (x, y) => number(y - y % part + x % part, x - x % part + y % part),
  )

  copy_within(edit cells, plain, mosaic)
  expect_rows("writing it back", cells, number)
}

fn check_copy<T: Plain + Equal>(from: View, to: View, cell: fn(u32) -> T) {
  if wrong_call(from, to, cell) is some(call) {
    Console.print("{call} is wrong.\nFrom {from}\nTo {to}")
    panic("a cell is wrong")
  }
}

fn check_world<T: Plain + Equal>(title: Str, cell: fn(u32) -> T) {
  (width, height) = (2100, 1030)
  world = View.tiled(width, height, 256, 256)
  check_copy(world, View.plain(width, height), cell)
  check_copy(world, View.tiled(width, height, 16, 16), cell)
  check_copy(world.transpose().flip_x(), View.plain(height, width), cell)
  check_copy(world.repeat(2, 1).crop(900, 0, width, height), world, cell)
  check_copy(world.flip_x().flip_y(), world, cell)
  for count in 2..=4 {
    inks =
      View.stacked(List.filled_by(count, ink => View.strided(701, 500, count, 701 * count, ink)))
    plates = View.plain(inks.width, inks.height)
    check_copy(inks, plates, cell)
    check_copy(plates, inks, cell)
  }

  Console.print("{title}: passed")
}

fn check_keyline() {
  world = View.tiled(21_600, 10_800, 256, 256)
  var cells = List.filled(world.buffer_size(), u8(0))
  world.draw_keyline(edit cells, 3, 9)
  if cells.count(cell => cell == 9) != 194_364 { panic("the line has the wrong number of cells") }
  if cells[514] != 9 or cells[239_479_901] != 9 { panic("the line has a gap") }
  if cells[771] != 0 or cells[239_479_900] != 0 { panic("the line is too thick") }

  // It's about 30 times as fast, which leaves room for a busy machine.
  line = best_time(30, () => world.draw_keyline(edit cells, 3, 9))
  area = best_time(30, () => world.fill(edit cells, 9))
  if line * 2 > area { panic("a keyline's time goes by the map's area") }
  Console.print("a keyline round the world: passed")
}

fn main() {
  plain = View.plain(side, side)
  check_layouts(plain)
  check_mosaic(plain)
  check_world("cells of 1 byte", n => u8.wrap(n))
  check_world("cells of 2 bytes", n => u16.wrap(n))
  check_world("cells of 3 bytes", three_bytes)
  check_keyline()
}
