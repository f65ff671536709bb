import rasterview { View }
import ./model { Grid, grid_of }

test "a plain raster goes row by row from its start" {
  expect grid_of(View.plain(3, 2, start: 10)).addresses == [10, 11, 12, 13, 14, 15]
}

test "strides describe a channel, and rows that are stored bottom up" {
  expect grid_of(View.strided(2, 2, 3, 6, start: 1)).addresses == [1, 4, 7, 10]
  expect grid_of(View.strided(2, 2, 1, -4, start: 4)).addresses == [4, 5, 0, 1]
}

test "tiles at the edges are padded" {
  expect grid_of(View.tiled(3, 3, 2, 2)).addresses == [0, 1, 4, 2, 3, 6, 8, 9, 12]
}

test "every small tiled raster agrees with the model" {
  (width, height) = (each(0..7), each(0..7))
  (tile_width, tile_height) = (each(1..5), each(1..5))
  view = View.tiled(width, height, tile_width, tile_height, start: 5)
  expect grid_of(view) == Grid.tiled(width, height, tile_width, tile_height, 5)
}

test "a coordinate outside the view has no address" {
  view = View.tiled(3, 3, 2, 2)
  outside = each(Int.min_value(), -1, 3, Int.max_value())
  expect view.address(outside, 0) is none and view.address(0, outside) is none
}

test "a raster that no buffer could hold is refused" {
  expect View.plain(-1, 1) fails :negative_size
  expect View.plain(1, 1, start: -1) fails :negative_address
  expect View.plain(1 << 28, 1 << 28, start: 1) fails :too_large
  expect View.strided(2, 2, 1, -4, start: 3) fails :negative_address
  expect View.strided(1, 1, Int.min_value(), 1) fails :too_large
  expect View.tiled(4, 4, 0, 2) fails :empty_tile
  expect View.tiled(4, 4, 2, 2, start: -1) fails :negative_address
  expect View.tiled(1, 1, Int.max_value(), Int.max_value()) fails :too_large
}

test "the largest raster is accepted" {
  side = 1 << 28
  view = each(View.plain(side, side), View.tiled(side, side, 256, 256))
  expect view.address(side - 1, side - 1) == (1 << 56) - 1
}
