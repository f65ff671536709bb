import random
import rasterview { View }
import ./model { grid_of }
import ./samples { any_small_raster, any_step }

test "a composed view has the cells that its steps give one at a time" (seed: u64) {
  var rng = random.new(seed)
  for _ in 0..5 {
    var sample = any_small_raster(edit rng)
    for _ in 0..16 {
      sample = any_step(edit rng, sample)
      expect grid_of(sample.view) == sample.grid
    }
  }
}

test "crops, flips and transposes move the cells as their names say" {
  view = View.plain(3, 2)
  expect grid_of(view.crop(1, 0, 2, 2)).addresses == [1, 2, 4, 5]
  expect grid_of(view.flip_x()).addresses == [2, 1, 0, 5, 4, 3]
  expect grid_of(view.flip_y()).addresses == [3, 4, 5, 0, 1, 2]
  expect grid_of(view.transpose().flip_x()).addresses == [3, 0, 4, 1, 5, 2]
}

test "a crop may be empty, but has to lie inside the view" {
  view = View.plain(3, 2)
  expect view.crop(3, 0, 0, 2).flip_x().transpose().width == 2
  expect view.crop(each(-1, 2, Int.max_value()), 0, 2, 2) fails :outside_view
  expect view.crop(0, each(-1, 1, Int.min_value()), 2, 2) fails :outside_view
  expect view.crop(1, 0, Int.max_value(), 1) fails :outside_view
  expect view.crop(1, 1, 1, -1) fails :negative_size
}
