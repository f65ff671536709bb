import random
import rasterview { View }
import ./samples { Sample, any_map, any_pair, any_scaled_map, numbered }

// The addresses that a keyline sets, in a buffer of `size` zeros.
fn drawn(view: View, thickness: Int, size: Int) -> List<Int> {
  var cells = List.filled(size, 0)
  view.draw_keyline(edit cells, thickness, 9)
  expect cells.all(cell => cell is 0 | 9)
  numbered(size).filter(address => cells[address] == 9)
}

fn all_but(size: Int, left_out: [Int]) -> List<Int> {
  numbered(size).filter(address => not left_out.has(address))
}

test "a hairline goes along all four edges" {
  expect drawn(View.plain(5, 4), 1, 20) == all_but(20, [6, 7, 8, 11, 12, 13])
}

test "an inset's keyline leaves the page alone, however it's turned" {
  inset = View.plain(8, 5).crop(2, 1, 4, 3)
  expect drawn(each(inset, inset.transpose().flip_x()), 1, 40)
    == [10, 11, 12, 13, 18, 21, 26, 27, 28, 29]
}

test "a keyline leaves the inside, and the tiles' padding" {
  (inside, padding) = ([18, 19, 24], [11, 15, 27, 31, 36, 37, 38, 39, 43, 44, 45, 46, 47])
  line = drawn(View.tiled(7, 5, 4, 2), 2, 48)
  expect line.size == 32 and line == all_but(48, inside[..] + padding)
}

test "a keyline's thickness counts a thinned view's own coordinates" {
  expect drawn(View.tiled(7, 5, 4, 2).thin(3, 2), 1, 48) == [0, 3, 10, 16, 26, 32, 35, 42]
}

test "a seam gets no keyline" {
  raster = View.plain(4, 3)
  wrapped = raster.repeat(2, 1).crop(2, 0, 4, 3)
  mosaic = View.side_by_side([raster.crop(2, 0, 2, 3), raster.crop(0, 0, 2, 3)])
  expect drawn(each(wrapped, mosaic), 1, 12) == all_but(12, [4, 7])
}

test "a keyline that reaches the middle covers the view" {
  expect drawn(View.plain(5, 3), each(2, 4, Int.max_value()), 15) == numbered(15)
  expect drawn(View.plain(1, 1), 1, 1) == [0]
}

test "a keyline with no thickness, or on an empty view, draws nothing" {
  expect drawn(View.plain(5, 3), 0, 15).is_empty()
  empty = each(View.plain(0, 4), View.plain(1 << 56, 0), View.stacked([]))
  expect drawn(empty, each(0, 1, Int.max_value()), 0).is_empty()
}

test "a keyline reports a negative thickness, then a short buffer, then a shared cell" {
  (raster, negative, thickness) = (View.plain(5, 3), each(-1, Int.min_value()), each(0, 1))
  twice = raster.repeat(2, 1)
  var cells = numbered(15)
  expect raster.draw_keyline(edit cells, negative, 9) fails :negative_size
  expect View.plain(0, 4).draw_keyline(edit cells, negative, 9) fails :negative_size
  expect twice.draw_keyline(edit cells[..14], negative, 9) fails :negative_size
  expect twice.draw_keyline(edit cells[..14], thickness, 9) fails :buffer_too_small(15)
  expect twice.draw_keyline(edit cells, thickness, 9) fails :shared_cell
  expect cells == numbered(15)
}

fn cells_at(addresses: [Int]) -> View {
  View.side_by_side(addresses.map(address => View.plain(1, 1, address)))
}

// A plain 4 by 3, except for the two cells in its middle.
fn ring_around(one: Int, other: Int) -> View {
  View.stacked([cells_at([0, 1, 2, 3]), cells_at([4, one, other, 7]), cells_at([8, 9, 10, 11])])
}

test "a keyline is refused for a problem that none of its sides has alone" {
  var cells = numbered(12)
  expect ring_around(5, 0).draw_keyline(edit cells, 1, -1) fails :shared_cell
  expect ring_around(5, 5).draw_keyline(edit cells, 1, -1) fails :shared_cell
  expect ring_around(5, 12).draw_keyline(edit cells, 1, -1) fails :buffer_too_small(13)
  expect cells == numbered(12)
}

fn expect_exact_keyline(sample: Sample, thickness: Int) {
  Sample { view, grid } = sample
  before = numbered(grid.buffer_size() + 2)
  var cells = copy before
  if grid.has_shared_cell() {
    expect view.draw_keyline(edit cells, thickness, -1) fails :shared_cell
    expect cells == before
  } else {
    view.draw_keyline(edit cells, thickness, -1)
    expect cells == grid.with_keyline(before, thickness, -1)
  }
}

test "a keyline sets just its own cells, unless the view shares one" (seed: u64) {
  var rng = random.new(seed)
  for _ in 0..20 {
    (_, sample) = any_pair(edit rng)
    for thickness in 0..5 { expect_exact_keyline(sample, thickness) }
  }
}

test "a keyline round a larger map sets just its own cells" (seed: u64) {
  var rng = random.new(seed)
  (width, height, thickness) = (1 + rng.below(60), 1 + rng.below(60), 1 + rng.below(20))
  expect_exact_keyline(any_map(edit rng, width, height), thickness)
  expect_exact_keyline(any_scaled_map(edit rng, width, height, 100), thickness)
}
