// These tests need a view's pieces, so that small copies can be divided up as huge ones are. The
// tests in test/calls/ use only what callers can.

import random
import ./copying/division { Division }
import ./copying/grain { Grain }
import ./formula/axis { Axis }
import ./test/calls/samples {
  Sample, any_channels, any_map, any_pair, any_part, any_raster, any_scaled_map, any_small_raster,
  any_step, any_strips, numbered, plain,
}

fn expect_source_read_first(from: Sample, to: Sample, grain: Grain) {
  var cells = numbered(max(from.grid.buffer_size(), to.grid.buffer_size()))
  expected = to.grid.written(cells, from.grid.read(cells))
  copy_in_place(edit cells, move_between(from.view, to.view), grain)
  expect cells == expected
}

fn any_fine_grain(edit rng: random.Rng) -> Grain {
  Grain {
    one_core: rng.below(4),
    zone: 1 + rng.below(40),
    large_tile_side: 1 + rng.below(20),
    pixels: 1 + rng.below(20),
    batch: 1 + rng.below(12),
    panel_side: 1 + rng.below(30),
    table_reach: 1 + rng.below(30),
    part_cells: 1 + rng.below(24),
    crop_cost: [0, 0, 0, 1, 8][rng.below(5)],
    overlaps: if rng.below(8) == 0 { 1 } else { 1 << 20 },
  }
}

fn expect_exact_directly_and_aside(from: Sample, to: Sample, grain: Grain) {
  source = numbered(from.grid.buffer_size())
  var target = List.filled(to.grid.buffer_size(), -1)
  expected = to.grid.written(target, from.grid.read(source))
  copy_pieces(source, from.view.pieces, edit target, to.view.pieces, to.grid.addresses.size, grain)
  expect target == expected

  target.fill(-1)
  copy_indirectly(source, edit target, move_between(from.view, to.view), grain)
  expect target == expected
}

test "a copy that's cut into zones and batches puts each cell in its place" (seed: u64) {
  var rng = random.new(seed)
  for _ in 0..20 {
    (from, to) = any_pair(edit rng)
    if not to.grid.has_shared_cell() {
      expect_exact_directly_and_aside(from, to, any_fine_grain(edit rng))
    }
  }
}

test "a copy between larger maps is exact when it's cut into zones and batches" (seed: u64) {
  var rng = random.new(seed)
  (width, height) = (1 + rng.below(70), 1 + rng.below(70))
  grain = Grain { ..any_fine_grain(edit rng), zone: 1 + rng.below(2000) }
  expect_exact_directly_and_aside(
    any_map(edit rng, width, height),
    any_map(edit rng, width, height),
    grain,
  )
}

test "splitting or merging channels is exact when it's finely divided" (seed: u64) {
  var rng = random.new(seed)
  for _ in 0..10 {
    (channels, planes) = any_channels(edit rng)
    expect_exact_directly_and_aside(channels, planes, any_fine_grain(edit rng))
    expect_exact_directly_and_aside(planes, channels, any_fine_grain(edit rng))
  }
}

test "a finely divided copy acts as if the source had been read first" (seed: u64) {
  var rng = random.new(seed)
  for _ in 0..10 {
    (from, to) = any_pair(edit rng)
    if to.grid.has_shared_cell() { continue }
    expect_source_read_first(from, to, any_fine_grain(edit rng))
  }
}

test "a copy between turned crops that mostly overlap reads its source first" (seed: u64) {
  var rng = random.new(seed)
  raster = any_raster(edit rng, 9, 9)
  turns = [raster, raster.flip_x(), raster.flip_y(), raster.transpose(), raster.repeat(2, 2)]
  to = any_part(edit rng, turns[rng.below(turns.size)], 7, 8)
  if to.grid.has_shared_cell() { return }

  for turned in turns {
    expect_source_read_first(any_part(edit rng, turned, 7, 8), to, Grain {
      part_cells: 1,
      crop_cost: 0,
    })
  }
}

test "a copy between larger maps that lie over each other reads its source first" (seed: u64) {
  var rng = random.new(seed)
  (width, height) = (1 + rng.below(70), 1 + rng.below(70))
  grain = Grain { ..any_fine_grain(edit rng), part_cells: 30 + rng.below(600) }
  expect_source_read_first(
    any_map(edit rng, width, height),
    any_map(edit rng, width, height),
    grain,
  )
}

test "a scaled map is copied exactly, to or from another, and in place" (seed: u64) {
  var rng = random.new(seed)
  (width, height) = (1 + rng.below(40), 1 + rng.below(40))
  grain = Grain { ..any_fine_grain(edit rng), part_cells: 30 + rng.below(600) }
  (scaled, unscaled) =
    (any_scaled_map(edit rng, width, height, 30), any_map(edit rng, width, height))
  shrunk = any_scaled_map(edit rng, width, height, 100)
  for (from, to) in [(scaled, unscaled), (unscaled, shrunk), (scaled, shrunk)] {
    expect_exact_directly_and_aside(from, to, grain)
    expect_source_read_first(from, to, grain)
  }
}

test "strips, wallpaper and scaled maps are copied exactly to other strips" (seed: u64) {
  var rng = random.new(seed)
  (width, height) = (8 + rng.below(16), 8 + rng.below(16))
  strips = any_strips(edit rng, any_map(edit rng, width, height))
  wallpaper = any_part(edit rng, strips.crop(0, 0, 5, 3), width, height)
  scaled = any_scaled_map(edit rng, width, height, 30)

  // Every source ends before the plain raster begins.
  raster = if rng.below(2) == 0 {
    any_map(edit rng, width, height)
  } else {
    plain(width, height, 3000)
  }

  to = any_strips(edit rng, raster)
  for from in [strips, wallpaper, scaled] {
    grain = if rng.below(2) == 0 {
      Grain {}
    } else {
      Grain { part_cells: 30 + rng.below(200), crop_cost: 0 }
    }

    expect_exact_directly_and_aside(from, to, grain)
    expect_source_read_first(from, to, grain)
  }
}

// The most cells that a copy in place has aside at once, if its parts have 64 cells.
fn most_cells_aside(from: View, to: View) -> Int {
  division = Division.of(move_between(from, to), Grain { part_cells: 64, crop_cost: 0 })
    else return to.width * to.height
  parts = division.parts
  var aside = 0, most = 0
  for step in division.steps {
    if step is :save(index) { aside += parts[index].width * parts[index].height }
    if step is :restore(index) { aside -= parts[index].width * parts[index].height }
    most = max(most, aside)
  }

  most
}

fn any_wrap(edit rng: random.Rng, view: View) -> View {
  left = rng.below(view.width)
  view.repeat(2, 2).crop(left, rng.below(view.height), view.width, view.height)
}

// It's stored in rows, in tiles or as channels, and is cut into about 300 parts.
fn any_tall_raster(edit rng: random.Rng) -> View {
  height = 2400 + rng.below(50)
  match rng.below(3) {
    0 => View.plain(8, height)
    1 => View.tiled(8, height, 4, 1 + rng.below(16))
    else => View.stacked(List.filled_by(3, ink => View.strided(8, height / 3, 3, 24, ink)))
  }
}

// When a scroll wraps, each of its n parts waits for two others, all the way round. That can leave
// about 2 * sqrt(2 * n) of them aside, which is a sixth of these.
test "no scroll, flip or half turn keeps much of a raster aside, wherever it wraps" (seed: u64) {
  var rng = random.new(seed)
  raster = any_tall_raster(edit rng)
  to = if rng.below(2) == 0 { raster } else { any_wrap(edit rng, raster) }
  for from in [any_wrap(edit rng, to), to.flip_x(), to.flip_y(), to.flip_x().flip_y()] {
    expect most_cells_aside(from, to) <= to.width * to.height / 6
  }
}

fn depth_of(axis: Axis) -> Int {
  if axis.form is :blocks(blocks) { 1 + depth_of(blocks.inner.value) } else { 0 }
}

test "however often any view is panned and flipped, it gets at most one level deeper" (seed: u64) {
  var rng = random.new(seed)
  raster = any_small_raster(edit rng)
  var sample = raster
  for _ in 0..12 {
    sample = any_step(edit rng, sample, raster)
    var view = copy sample.view
    for _ in 0..12 {
      if rng.below(4) == 0 { view = view.flip_x() }
      view = any_wrap(edit rng, view)
    }

    for at, piece in sample.view.pieces {
      expect depth_of(view.pieces[at].x) <= depth_of(piece.x) + 1
      expect depth_of(view.pieces[at].y) <= depth_of(piece.y) + 1
    }
  }
}
