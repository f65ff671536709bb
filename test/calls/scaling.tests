// The other files' random chains of steps include resizing and thinning.

import rasterview { Problem, View, copy_between, copy_within }
import ./model { grid_of }
import ./samples { numbered }

fn plain_row(size: Int, start: Int = 0) -> View { View.plain(size, 1, start) }
fn shown(view: View) -> List<Int> { grid_of(view).addresses }

test "thinning keeps every so many columns and rows, across tiles" {
  view = View.tiled(7, 5, 4, 2).thin(3, 2)
  expect (view.width, view.height, view.buffer_size()) == (3, 3, 43)
  expect shown(view) == [0, 3, 10, 16, 19, 26, 32, 35, 42]
  expect "{View.plain(10, 10).thin(3, 2)}" == "4 by 5: 0 + x*3 + y*20"
}

test "filling one channel of tiled pixels leaves the others" {
  green = View.tiled(12, 2, 6, 2).crop(1, 0, 11, 2).thin(3, 1)
  expect shown(green) == [1, 4, 13, 16, 7, 10, 19, 22]

  var cells = numbered(24)
  green.fill(edit cells, -1)
  expect cells == List.filled_by(24, at => if at % 3 == 1 { -1 } else { at })
}

test "resizing picks the cell under each center, and rounds each time" {
  expect shown(plain_row(5).resize(3, 1)) == [0, 2, 4]
  expect shown(plain_row(5).resize(7, 1)) == [0, 1, 1, 2, 3, 3, 4]
  expect shown(plain_row(5).resize(2, 1).resize(5, 1)) == [1, 1, 3, 3, 3]
  expect shown(plain_row(4).resize(2, 1).flip_x()) == [3, 1]
  expect shown(plain_row(4).flip_x().resize(2, 1)) == [2, 0]
}

test "enlarging makes cells shared, and cropping or thinning may end that" {
  enlarged = plain_row(5).resize(7, 1)
  var cells = numbered(5)
  expect copy_between(numbered(7), plain_row(7), edit cells, enlarged) fails :shared_cell

  middle = enlarged.crop(2, 0, 3, 1)
  expect shown(middle) == [1, 2, 3] and middle.is_writable()
  restored = plain_row(3).resize(6, 1).thin(2, 1)
  expect shown(restored) == [0, 1, 2] and restored.is_writable()
}

test "a thinned repeat is writable if its copies miss each other" {
  (odd, even) = (plain_row(5).repeat(2, 1).thin(2, 1), plain_row(4).repeat(2, 1).thin(2, 1))
  expect shown(odd) == [0, 2, 4, 1, 3] and odd.is_writable()
  expect shown(even) == [0, 2, 0, 2] and not even.is_writable()
}

fn out_and_back(view: View) -> View {
  View.side_by_side([view.thin(2, 1), view.flip_x().thin(2, 1)])
}

test "a mosaic of thinned parts is writable if they miss each other" {
  (even, odd) = (out_and_back(plain_row(6)), out_and_back(plain_row(5)))
  expect shown(even) == [0, 2, 4, 5, 3, 1] and even.is_writable()
  expect shown(odd) == [0, 2, 4, 4, 2, 0] and not odd.is_writable()
}

test "a part that's skipped needs no buffer" {
  mosaic = View.side_by_side([plain_row(3), plain_row(1, start: 100), plain_row(2, start: 3)])
  expect mosaic.thin(2, 1).read(numbered(4)) == [0, 2, 3]
  expect mosaic.repeat(3, 1).thin(2, 1).read(numbered(4)) == [0, 2, 3, 0, 2, 3, 0, 2, 3]
}

test "the shared cells of a part that's skipped don't stop a write" {
  rule = View.strided(1, 2, 0, 0, start: each(0, 100))
  view = View.side_by_side([View.plain(9, 2), rule]).repeat(4, 1).thin(11, 1)
  var cells = numbered(13)
  copy_within(edit cells, view.flip_x(), view)
  expect cells == [3, 2, 1, 0, 4, 5, 6, 7, 8, 12, 11, 10, 9]
}

test "scaling in place reads the source first" {
  var zoomed = copy "abcdefgh".bytes, spread = copy "abcdefgh".bytes
  copy_within(edit zoomed, plain_row(8).crop(2, 0, 4, 1).resize(8, 1), plain_row(8))
  copy_within(edit spread, plain_row(8).crop(0, 0, 4, 1), plain_row(8).thin(2, 1))
  expect zoomed.utf8_lossy() == "ccddeeff"
  expect spread.utf8_lossy() == "abbdcfdh"
}

test "any step of 1 or more is accepted, and a negative number is reported first" {
  view = View.plain(5, 3)
  expect grid_of(view.thin(each(1 << 62, Int.max_value()), 9)) == grid_of(View.plain(1, 1))
  expect view.thin(0, 1) fails :zero_step
  expect view.thin(0, -1) fails :negative_size
  expect view.resize((1 << 56) + 1, 1) fails :too_large
  expect view.resize((1 << 56) + 1, -1) fails :negative_size
}

test "an empty view can be scaled, but has no cells to give" {
  empty = View.plain(5, 3).resize(0, 4)
  expect (empty.width, empty.height, empty.buffer_size()) == (0, 4, 0)
  expect "{empty.thin(2, 3)}" == "0 by 2: no cells"
  expect "{empty.resize(9, 0)}" == "9 by 0: no cells"
  expect empty.resize(1, 1) fails :outside_view
  expect not "{Problem.outside_view}".contains("crop")
}

test "the widest row is resized exactly" {
  (half, size) = (1 << 55, 1 << 56)
  view = plain_row(size).resize(size - 1, 1)
  expect view.address(half - 2, 0) == half - 2
  expect view.address(half - 1, 0) == half
  expect view.address(size - 2, 0) == size - 1
  expect view.is_writable() and view.buffer_size() == size
}

test "a locator map wraps around the date line" {
  world = View.tiled(21_600, 10_800, 256, 256)
  locator = world.repeat(2, 1).crop(9000, 0, 21_600, 10_800).resize(1063, 532)
  expect locator.address(0, 0) == 2_296_370
  expect locator.address(1062, 531) == 236_266_781
  expect locator.is_writable() and locator.buffer_size() == 239_478_101
}
