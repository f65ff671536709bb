import random
import rasterview { View, copy_within }
import ./samples { any_pair, numbered }

test "a copy within a buffer acts as if the source had been read first" (seed: u64) {
  var rng = random.new(seed)
  for _ in 0..20 {
    (from, to) = any_pair(edit rng)
    before = numbered(max(from.grid.buffer_size(), to.grid.buffer_size()))
    var cells = copy before
    if to.grid.has_shared_cell() {
      expect copy_within(edit cells, from.view, to.view) fails :shared_cell
      expect cells == before
    } else {
      copy_within(edit cells, from.view, to.view)
      expect cells == to.grid.written(before, from.grid.read(before))
    }
  }
}

test "scrolling doesn't smear, in either direction" {
  (left, right) = (View.plain(4, 1), View.plain(4, 1, start: 1))
  var cells = numbered(5)
  copy_within(edit cells, left, right)
  expect cells == [0, 0, 1, 2, 3]
  copy_within(edit cells, right, left)
  expect cells == [0, 1, 2, 3, 3]
}

test "a raster can be transposed or untiled where it lies" {
  var turned = numbered(6), untiled = numbered(8)
  copy_within(edit turned, View.plain(3, 2).transpose(), View.plain(2, 3))
  copy_within(edit untiled, View.tiled(4, 2, 2, 2), View.plain(4, 2))
  expect turned == [0, 3, 1, 4, 2, 5]
  expect untiled == [0, 1, 4, 5, 2, 3, 6, 7]
}

test "a copy within a short buffer is refused, and an empty one does nothing" {
  (early, late) = (View.plain(2, 2), View.plain(2, 2, start: 1))
  var cells = numbered(4)
  expect copy_within(edit cells, early, late) fails :buffer_too_small(5)
  expect copy_within(edit cells, late, early) fails :buffer_too_small(5)
  copy_within(edit cells, View.plain(0, 2), View.plain(0, 2))
  expect cells == numbered(4)
}

test "every other column can be moved up by a cell" {
  raster = View.plain(4, 3)
  columns = View.side_by_side(List.filled_by(4, x => raster.crop(x, x % 2, 1, 2)))
  var cells = numbered(12)
  copy_within(edit cells, columns, raster.crop(0, 0, 4, 2))
  expect cells == [0, 5, 2, 7, 4, 9, 6, 11, 8, 9, 10, 11]
}
