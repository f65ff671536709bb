// How a whole raster is stored. A layout is checked once, as it's made, so that every address in it
// fits in a buffer, and the sums that views make from its strides can't overflow.

import ../problem { Problem, checked_size }
import ./axis { Axis, Period }

pub type Layout {
  pub readonly start: Size,
  pub readonly end: Size,  // One more than its highest address, or 0 if it's empty.
  pub readonly width: Size,
  pub readonly height: Size,
  order: Order,
}

// The numbers are for x and then y: two strides, or a tile's two sides.
type Order = strided(Int, Int) | tiled(Period, Period)

pub fn Layout.strided(width: Size, height: Size, x_stride: Int, y_stride: Int, start: Int) -> Layout
    fails Problem {
  _ = checked_size(max(i128(x_stride).abs(), i128(y_stride).abs()))
  if start < 0 { fail :negative_address }

  var end: Size = 0
  if width > 0 and height > 0 {
    across = i128(width - 1) * x_stride
    down = i128(height - 1) * y_stride
    if min(across, 0) + min(down, 0) + start < 0 { fail :negative_address }
    end = checked_size(max(across, 0) + max(down, 0) + start + 1)
  }

  Layout { start: checked_size(start), end, width, height, order: :strided(x_stride, y_stride) }
}

pub fn Layout.tiled(
  width: Size,
  height: Size,
  tile_width: Int,
  tile_height: Int,
  start: Int,
) -> Layout fails Problem {
  if tile_width < 1 or tile_height < 1 { fail :empty_tile }
  if start < 0 { fail :negative_address }

  tile = checked_size(i128(tile_width) * tile_height)
  row_of_tiles = checked_size(i128(tile) * width.ceil_div(tile_width))
  padded_end = checked_size(i128(row_of_tiles) * height.ceil_div(tile_height) + start)
  padding = (-height).floor_mod(tile_height) * tile_width + (-width).floor_mod(tile_width)
  end = if width > 0 and height > 0 { padded_end - padding } else { 0 }
  Layout { start, end, width, height, order: :tiled(tile_width, tile_height) }
}

// The offset of each column from the start.
pub fn Layout.columns(self) -> Axis {
  match @order {
    :strided(stride, _) => Axis.even(@width, stride)
    :tiled(width, height) => Axis.tiled(@width, width, 1, width * height)
  }
}

// The offset of each row from the start.
pub fn Layout.rows(self) -> Axis {
  match @order {
    :strided(_, stride) => Axis.even(@height, stride)
    :tiled(width, height) =>
      Axis.tiled(@height, height, width, @width.ceil_div(width) * width * height)
  }
}

// The distance between any two of the raster's cells is a multiple of this, which may be 0.
pub fn Layout.spacing(self) -> Size {
  match @order {
    :strided(x_stride, y_stride) => x_stride.abs().gcd(y_stride.abs())
    :tiled(_, _) => 1
  }
}

// Whether a move across the raster can never be undone by a move down it. If so, two cells have the
// same address only if their columns have the same offset, and so do their rows.
pub fn Layout.has_independent_axes(self) -> Bool {
  :strided(x_stride, y_stride) = @order else return true
  if x_stride == 0 or y_stride == 0 or y_stride >= i128(@width) * x_stride.abs() { return true }

  // These are the fewest columns and rows that cover the same distance.
  unit = x_stride.abs().gcd(y_stride.abs())
  (columns, rows) = (y_stride.abs() / unit, x_stride.abs() / unit)
  columns >= @width or rows >= @height
}
