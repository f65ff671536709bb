import random
import rasterview { View, copy_within }
import ./samples { any_pair, numbered }

test "a copy within a buffer acts as if the source had been read first" (seed: u64) {
  var rng = random.new(seed)
  for _ in 0..20 {
    (from, to) = any_pair(edit rng)
    before = numbered(max(from.grid.buffer_size(), to.grid.buffer_size()))
    var cells = copy before
    if to.grid.has_shared_cell() {
      expect copy_within(edit cells, from.view, to.view) fails :shared_cell
      expect cells == before
    } else {
      copy_within(edit cells, from.view, to.view)
      expect cells == to.grid.written(before, from.grid.read(before))
    }
  }
}

test "scrolling doesn't smear, in either direction" {
  (left, right) = (View.plain(4, 1), View.plain(4, 1, start: 1))
  var cells = numbered(5)
  copy_within(edit cells, left, right)
  expect cells == [0, 0, 1, 2, 3]
  copy_within(edit cells, right, left)
  expect cells == [0, 1, 2, 3, 3]
}

test "a raster can be transposed or untiled where it lies" {
  var turned = numbered(6), untiled = numbered(8)
  copy_within(edit turned, View.plain(3, 2).transpose(), View.plain(2, 3))
  copy_within(edit untiled, View.tiled(4, 2, 2, 2), View.plain(4, 2))
  expect turned == [0, 3, 1, 4, 2, 5]
  expect untiled == [0, 1, 4, 5, 2, 3, 6, 7]
}

test "a copy within a short buffer is refused, and an empty one does nothing" {
  (early, late) = (View.plain(2, 2), View.plain(2, 2, start: 1))
  var cells = numbered(4)
  expect copy_within(edit cells, early, late) fails :buffer_too_small(5)
  expect copy_within(edit cells, late, early) fails :buffer_too_small(5)
  copy_within(edit cells, View.plain(0, 2), View.plain(0, 2))
  expect cells == numbered(4)
}

test "every other column can be moved up by a cell" {
  raster = View.plain(4, 3)
  columns = View.side_by_side(List.filled_by(4, x => raster.crop(x, x % 2, 1, 2)))
  var cells = numbered(12)
  copy_within(edit cells, columns, raster.crop(0, 0, 4, 2))
  expect cells == [0, 5, 2, 7, 4, 9, 6, 11, 8, 9, 10, 11]
}

data Sounding { depth: i16, is_checked: Bool }

test "cells that are records can be flipped in place" {
  var cells: List<Sounding> = [
    Sounding { depth: 5, is_checked: true },
    Sounding { depth: -3, is_checked: false },
    Sounding { depth: 0, is_checked: true },
  ]

  copy_within(edit cells, View.plain(3, 1).flip_x(), View.plain(3, 1))
  expect cells.map(cell => (Int(cell.depth), cell.is_checked))
    == [(0, true), (-3, false), (5, true)]
}

fn reversed_columns(raster: View) -> View {
  View.side_by_side(List.filled_by(6, x => raster.crop(5 - x, 0, 1, 6)))
}

fn reversed_rows(raster: View) -> View {
  View.stacked(List.filled_by(6, y => raster.crop(0, 5 - y, 6, 1)))
}

test "columns are copied to rows between two halves of a buffer, in either direction" {
  (first, second) = (View.plain(6, 6), View.plain(6, 6, start: 36))
  (lower, upper) = (numbered(36), List.filled_by(36, at => 36 + at))
  var forward = numbered(72), backward = numbered(72)
  copy_within(edit forward, reversed_columns(first), reversed_rows(second))
  copy_within(edit backward, reversed_columns(second), reversed_rows(first))
  expect forward == lower + lower.reversed()
  expect backward == upper.reversed() + upper
}
