import random
import rasterview { View, copy_between }
import ./samples { Sample, any_map, any_pair, any_strips, numbered, plain, strided, tiled }

fn expect_exact_copy(from: Sample, to: Sample) {
  source = numbered(from.grid.buffer_size())
  var target = List.filled(to.grid.buffer_size() + 2, -1)
  expected = to.grid.written(target, from.grid.read(source))
  copy_between(source, from.view, edit target, to.view)
  expect target == expected
}

test "a copy puts each cell in its place, and changes no other" (seed: u64) {
  var rng = random.new(seed)
  for _ in 0..20 {
    (from, to) = any_pair(edit rng)
    if not to.grid.has_shared_cell() { expect_exact_copy(from, to) }
  }
}

test "a copy between larger maps is exact" (seed: u64) {
  var rng = random.new(seed)
  (width, height) = (1 + rng.below(80), 1 + rng.below(80))
  expect_exact_copy(any_map(edit rng, width, height), any_map(edit rng, width, height))
}

test "a copy between mosaics of thin strips is exact" (seed: u64) {
  var rng = random.new(seed)
  (width, height) = (1 + rng.below(30), 1 + rng.below(30))
  (from, to) = (any_map(edit rng, width, height), any_map(edit rng, width, height))
  expect_exact_copy(any_strips(edit rng, from), any_strips(edit rng, to))
}

// The sizes lie around those of the vector square and the band.
test "every turn of a larger raster is exact" {
  (width, height) = each((16, 16), (15, 40), (33, 17), (259, 20), (18, 273))
  turned = each(plain(height, width), tiled(height, width, 32, 20), strided(height, width, 2, 600))
    .transpose()
  expect_exact_copy(each(turned, turned.flip_x(), turned.flip_y()), plain(width, height))
}

test "a copy with many tiles each way is exact" {
  layouts = [plain(70, 37), tiled(70, 37, 2, 2), tiled(80, 40, 3, 18).crop(4, 1, 70, 37).flip_x()]
  expect_exact_copy(layouts[each(0..3)], layouts[each(0..3)])
}

test "a pattern is exact along a row of any length" {
  pattern = each(plain(3, 2), plain(3, 2).flip_x())
  width = each(6, 7, 50, 20_000)
  expect_exact_copy(pattern.repeat(width / 3 + 1, 1).crop(1, 0, width, 2), plain(width, 2))
}

test "reading gives a view's cells row by row" (seed: u64) {
  var rng = random.new(seed)
  (sample, _) = any_pair(edit rng)
  expect sample.view.read(numbered(sample.grid.buffer_size())) == sample.grid.addresses
}

test "a view that shares a cell is never written to" (seed: u64) {
  var rng = random.new(seed)
  for _ in 0..10 {
    (from, to) = any_pair(edit rng)
    if not to.grid.has_shared_cell() { continue }

    before = numbered(max(from.grid.buffer_size(), to.grid.buffer_size()))
    var cells = copy before
    expect copy_between(before, from.view, edit cells, to.view) fails :shared_cell
    expect to.view.fill(edit cells, -1) fails :shared_cell
    expect cells == before
  }
}

test "filling sets just the view's cells" {
  var cells = numbered(9)
  View.plain(3, 3).crop(1, 1, 2, 2).flip_x().fill(edit cells, -1)
  expect cells == [0, 1, 2, 3, -1, -1, 6, -1, -1]
}

test "a cell can be any plain value" {
  pixels: List<[u8; 3]> = [[1, 2, 3], [4, 5, 6]]
  expect View.plain(2, 1).flip_x().read(pixels) == [[4, 5, 6], [1, 2, 3]]
}

test "a cell can be a Bool" {
  expect View.plain(2, 2).transpose().read([true, true, false, false]) == [true, false, true, false]
}

test "a short buffer or a different size is refused before anything is written" {
  (small, late) = (View.plain(2, 2), View.plain(2, 2, start: 1))
  var cells = [9, 9, 9, 9]
  expect copy_between(numbered(4), late, edit cells, small) fails :buffer_too_small(5)
  expect copy_between(numbered(4), small, edit cells, late) fails :buffer_too_small(5)
  expect copy_between(numbered(4), small, edit cells, View.plain(4, 1)) fails :mismatched_sizes
  expect late.fill(edit cells, 0) fails :buffer_too_small(5)
  expect late.read(cells) fails :buffer_too_small(5)
  expect small.repeat(1 << 30, 1 << 30).read(cells) fails :too_large
  expect cells == [9, 9, 9, 9]
}

test "a buffer fits exactly when it reaches the view's highest address" (seed: u64) {
  var rng = random.new(seed)
  for _ in 0..10 {
    (_, sample) = any_pair(edit rng)
    needed = sample.grid.buffer_size()
    expect sample.view.read(numbered(needed)) == sample.grid.addresses
    expect sample.view.read(numbered(needed - 1)) fails :buffer_too_small(_)
  }
}

test "an empty view reads and writes nothing" {
  var cells = List<Int>()
  view = View.plain(0, 7, start: 3)
  view.fill(edit cells, 1)
  expect view.read(cells).is_empty()
}

test "an empty copy needs no buffers, but its sizes still have to match" {
  source = List<Int>()
  var target = List<Int>()
  expect copy_between(source, View.plain(0, 2), edit target, View.plain(0, 2)) succeeds
  expect copy_between(
    source,
    View.plain(0, 2),
    edit target,
    View.plain(0, 3),
  ) fails :mismatched_sizes
}
