import random
import rasterview { View }
import ./model { grid_of }
import ./samples { any_small_raster, any_step, strided }

test "a view is writable exactly when it shows no cell twice" (seed: u64) {
  var rng = random.new(seed)
  for _ in 0..10 {
    raster = any_small_raster(edit rng)
    var sample = raster
    for _ in 0..12 {
      sample = any_step(edit rng, sample, raster)
      expect sample.view.is_writable() == not sample.grid.has_shared_cell()
      expect sample.view.buffer_size() == sample.grid.buffer_size()
    }
  }
}

test "every small choice of strides is judged exactly" {
  (width, height) = (each(1..5), each(1..5))
  for x_stride in -6..=6 {
    for y_stride in -6..=6 {
      sample = strided(width, height, x_stride, y_stride, start: 40)
      expect sample.view.is_writable() == not sample.grid.has_shared_cell()
    }
  }
}

test "a huge map that wraps around the date line is writable until it meets itself" {
  side = 1 << 28
  twice = View.tiled(side, side, 256, 256).repeat(2, 1)
  expect twice.crop(1001, 0, side, side).is_writable()
  expect not twice.crop(1001, 0, side + 1, side).is_writable()
}

test "a huge scaled wrap is judged without visiting its cells" {
  (side, is_odd) = each((20_000, false), (20_001, true))
  twice = each(View.plain(side, side), View.tiled(side, side, 256, 256)).repeat(1, 2)
  thinned = twice.thin(3, 2)
  expect each(thinned, thinned.transpose().flip_x()).is_writable() == is_odd
}

test "huge scaled wallpaper is judged without visiting its repeats" {
  motif = View.tiled(9, 9, 4, 4)
  expect not motif.repeat(1 << 50, 1 << 50).thin(2, 2).is_writable()
  expect motif.thin(2, 2).repeat(1 << 50, 1 << 50).buffer_size() == motif.buffer_size()
  expect motif.resize(1 << 56, 1 << 56).buffer_size() == motif.buffer_size()
}

test "a long row that's enlarged by one is judged without listing its columns" {
  width = each(100_000_000, 1 << 40)
  expect not View.plain(width, 1).resize(width + 1, 1).is_writable()
  expect View.plain(width, 1).resize(width - 1, 1).is_writable()
}

test "a huge mosaic is refused for a single shared cell" {
  half = 1 << 27
  world = View.plain(2 * half, 2 * half)
  corner = world.crop(0, 0, half, half).transpose()
  expect View.stacked([corner, world.crop(half, half - 1, half, half)]).is_writable()
  expect not View.stacked([corner, world.crop(half - 1, half - 1, half, half)]).is_writable()
}

fn halves(left: Int, right: Int) -> View {
  View.side_by_side([left, right].map(start => View.strided(200_000, 200_000, 1, 400_000, start)))
}

test "a huge file's swapped halves are judged without visiting their cells" {
  expect halves(200_000, 0).is_writable() and halves(200_008, 8).is_writable()
  expect not halves(each(199_999, 200_001), 0).is_writable()
}

fn own_columns(count: Int) -> View {
  View.side_by_side(List.filled_by(count, x => {
    View.strided(1, 10_800, 1, 21_600, if x < 21_600 { 21_599 - x } else { x })
  }))
}

test "the world's columns, as rasters of their own, are judged without visiting their cells" {
  expect own_columns(21_600).is_writable()
  expect not own_columns(21_601).is_writable()
}

// A mosaic of rectangles from one plain raster, each of which is a strided raster of its own. It
// may run backward or be turned. Every length is multiplied by `zoom`.
fn any_windows(take rng: random.Rng, zoom: Int) -> View {
  (columns, rows) = (1 + rng.below(9), 1 + rng.below(4))
  (pitch, header) = (columns * zoom, rng.below(30) * zoom + rng.below(3))
  View.side_by_side(List.filled_by(2 + rng.below(3), _ => {
    is_turned = rows <= columns and rng.below(4) == 0
    (width, height) = if is_turned {
      (rows, 1 + rng.below(4))
    } else {
      (1 + rng.below(columns), rows)
    }

    (left, top) = (rng.below(columns - width + 1), rng.below(8))
    (across, down) = (width * zoom, height * zoom)

    var start = header + (top * pitch + left) * zoom, x_stride = 1, y_stride = pitch
    if rng.below(4) == 0 { (start, x_stride) = (start + across - 1, -1) }
    if rng.below(4) == 0 { (start, y_stride) = (start + (down - 1) * pitch, -pitch) }
    if is_turned {
      View.strided(down, across, y_stride, x_stride, start)
    } else {
      View.strided(across, down, x_stride, y_stride, start)
    }
  }))
}

test "strided parts of one raster are judged exactly, even at a million times the size" (
  seed: u64,
) {
  for round in 0..20 {
    rng = random.new(seed +% u64(round))
    small = any_windows(rng, 1)
    is_writable = not grid_of(small).has_shared_cell()
    expect small.is_writable() == is_writable

    huge = any_windows(rng, 1_000_000)
    expect huge.is_writable() == is_writable
    wrapped = huge.repeat(2, 2).crop(7, 5, huge.width, huge.height)
    expect wrapped.transpose().flip_x().is_writable() == is_writable
  }
}

test "interleaved channels share no cells" {
  channels = List.filled_by(4, start => View.strided(100, 50, 3, 300, start))
  expect View.side_by_side(channels[..3]).is_writable()
  expect not View.side_by_side(channels).is_writable()
}

test "a huge page's channels are judged without visiting their cells" {
  side = 1 << 26
  inks = List.filled_by(4, start => View.strided(side, side, 4, 4 * side, start))
  expect View.stacked(inks).is_writable()
}

test "every small pair of channels is judged exactly" {
  (step, other_step, padding, width) = (each(1..5), each(0..7), each(0..4), each(1, 2))
  for start in 0..30 {
    pair = strided(3, 2, step, 12 + padding).beside(strided(width, 2, other_step, 12, start))
    expect pair.view.is_writable() == not pair.grid.has_shared_cell()
  }
}

test "an empty view needs no buffer" {
  view = View.plain(0, 5, start: 9)
  expect view.is_writable() and view.buffer_size() == 0
}
