import random
import rasterview { View }
import ./model { grid_of }
import ./samples { any_small_raster, any_step, numbered, plain }

test "a composed view has the cells that its steps give one at a time" (seed: u64) {
  var rng = random.new(seed)
  for _ in 0..5 {
    raster = any_small_raster(edit rng)
    var sample = raster
    for _ in 0..16 {
      sample = any_step(edit rng, sample, raster)
      expect grid_of(sample.view) == sample.grid
    }
  }
}

test "crops, flips and transposes move the cells as their names say" {
  view = View.plain(3, 2)
  expect grid_of(view.crop(1, 0, 2, 2)).addresses == [1, 2, 4, 5]
  expect grid_of(view.flip_x()).addresses == [2, 1, 0, 5, 4, 3]
  expect grid_of(view.flip_y()).addresses == [3, 4, 5, 0, 1, 2]
  expect grid_of(view.transpose().flip_x()).addresses == [3, 0, 4, 1, 5, 2]
}

test "a crop may be empty, but has to lie inside the view" {
  view = View.plain(3, 2)
  expect view.crop(3, 0, 0, 2).flip_x().transpose().width == 2
  expect view.crop(each(-1, 2, Int.max_value()), 0, 2, 2) fails :outside_view
  expect view.crop(0, each(-1, 1, Int.min_value()), 2, 2) fails :outside_view
  expect view.crop(1, 0, Int.max_value(), 1) fails :outside_view
  expect view.crop(1, 1, 1, -1) fails :negative_size
}

test "repeats and mosaics lay views next to each other" {
  (a, b) = (View.plain(1, 2), View.plain(2, 2, start: 10))
  expect grid_of(b.repeat(2, 1)).addresses == [10, 11, 10, 11, 12, 13, 12, 13]
  expect grid_of(View.side_by_side([a, b, a])).addresses == [0, 10, 11, 0, 1, 12, 13, 1]
  expect grid_of(View.stacked([b, a.transpose()])).addresses == [10, 11, 12, 13, 0, 1]
}

test "repeats and mosaics may be empty" {
  view = View.plain(3, 2)
  nothing = view.repeat(0, 1)
  expect (nothing.width, nothing.height) == (0, 2)
  expect grid_of(View.side_by_side([nothing, view, nothing])) == grid_of(view)
  expect grid_of(View.stacked([])) == grid_of(View.plain(0, 0))
}

test "a mosaic's empty parts still have a size" {
  expect "{View.stacked([View.plain(0, 2), View.plain(0, 3)])}" == "0 by 5: no cells"
  expect View.side_by_side([View.plain(0, 2), View.plain(3, 3)]) fails :mismatched_sizes
}

test "a ragged or oversized mosaic is refused" {
  view = View.plain(3, 2)
  widest = View.plain(1 << 56, 1)
  expect View.side_by_side([view, view.transpose()]) fails :mismatched_sizes
  expect View.stacked([view, view.transpose()]) fails :mismatched_sizes
  expect View.side_by_side([widest, widest]) fails :too_large
  expect view.repeat(1, Int.max_value()) fails :too_large
  expect view.repeat(-1, 1) fails :negative_size
}

test "a huge view is composed without visiting its cells or its repeats" {
  side = 1 << 27
  world = View.tiled(side, side, 256, 256)
  frieze = View.side_by_side([world, world.flip_x()]).repeat(1 << 28, 1 << 29)
  corner = frieze.flip_y().transpose().crop(0, frieze.width - 2, 2, 2)
  expect corner.address(0, 0) == world.address(1, side - 1)
  expect corner.address(1, 1) == world.address(0, side - 2)
}

test "a view that's hundreds of repeats deep is still exact" {
  var sample = plain(400, 1)
  for _ in 0..300 {
    sample = sample.repeat(2, 1).crop(2, 0, sample.grid.width - 1, 1)
  }

  expect sample.view.read(numbered(400)) == sample.grid.addresses
  expect sample.view.is_writable()
}

test "a view that's resized hundreds of times is still exact" {
  var sample = plain(400, 1)
  for step in 0..300 { sample = sample.resize(401 + step, 1).flip_x() }
  expect sample.view.read(numbered(400)) == sample.grid.addresses
}
