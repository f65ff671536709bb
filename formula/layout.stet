// How a whole raster is stored. A layout is checked once, as it's made, so that every address in it
// fits in a buffer, and the sums that views make from its strides can't overflow.

part proofs/layout

import ../problem { Problem, checked_size }
import ./axis { Axis, Period }
import ./steps { divides, fewest_steps_that_meet, magnitude }

pub type Layout {
  pub readonly start: Size,
  pub readonly end: Size,  // One more than its highest address, or 0 if it's empty.
  pub readonly width: Size,
  pub readonly height: Size,
  order: Order,
}
  claim if @order is :strided(x_stride, y_stride) { is_small(x_stride) and is_small(y_stride) }
  claim every column in 0..@width {
    every row in 0..@height {
      0 <= @start + @order.column_offset(column) + @order.row_offset(row, @width) < @end
    }
  }

// The numbers are for x and then y: two strides, or a tile's two sides.
type Order = strided(Int, Int) | tiled(Period, Period)

spec fn Order.column_offset(self, column: Int) -> Int {
  match self {
    :strided(stride, _) => column * stride
    :tiled(width, height) => column / width * (width * height) + column % width
  }
}

spec fn Order.row_offset(self, row: Int, columns: Size) -> Int {
  match self {
    :strided(_, stride) => row * stride
    :tiled(width, height) =>
      row / height * (columns.ceil_div(width) * width * height) + row % height * width
  }
}

pub spec fn is_small(offset: Int) -> Bool { -(1 << 56) <= offset <= 1 << 56 }

// Whether one of the raster's columns has this offset from the start.
pub spec fn Layout.has_column(self, offset: Int) -> Bool {
  opaque
  any column in 0..@width { @order.column_offset(column) == offset }
}

pub spec fn Layout.has_row(self, offset: Int) -> Bool {
  opaque
  any row in 0..@height { @order.row_offset(row, @width) == offset }
}

pub fn Layout.strided(width: Size, height: Size, x_stride: Int, y_stride: Int, start: Int) -> Layout
    fails Problem {
  _ = checked_size(max(i128(x_stride).abs(), i128(y_stride).abs()))
  if start < 0 { fail :negative_address }

  var end: Size = 0
  if width > 0 and height > 0 {
    across = i128(width - 1) * x_stride
    down = i128(height - 1) * y_stride
    if min(across, 0) + min(down, 0) + start < 0 { fail :negative_address }
    end = checked_size(max(across, 0) + max(down, 0) + start + 1)
  }

  Layout { start: checked_size(start), end, width, height, order: :strided(x_stride, y_stride) }
}

pub fn Layout.tiled(
  width: Size,
  height: Size,
  tile_width: Int,
  tile_height: Int,
  start: Int,
) -> Layout fails Problem {
  if tile_width < 1 or tile_height < 1 { fail :empty_tile }
  if start < 0 { fail :negative_address }

  tile = checked_size(i128(tile_width) * tile_height)
  row_of_tiles = checked_size(i128(tile) * width.ceil_div(tile_width))
  _ = checked_size(i128(row_of_tiles) * height.ceil_div(tile_height) + start)

  order = Order.tiled(tile_width, tile_height)
  if width == 0 or height == 0 { return Layout { start, end: 0, width, height, order } }

  // The last cell has the highest address.
  (x, y) = (width - 1, height - 1)
  across = x / tile_width * tile + x % tile_width
  down = y / tile_height * row_of_tiles + y % tile_height * tile_width
  proof last_tiled_column_and_row_are_highest(width, height, tile_width, tile_height)
  Layout { start, end: start + across + down + 1, width, height, order }
}

// The offset of each column from the start.
pub fn Layout.columns(self) -> Axis {
  proved require @width > 0, @height > 0
  claim result.first == 0 and result.end == @width
  claim every at in 0..@width { result.meaning(at) == @order.column_offset(at) }
  claim every at in 0..@width {
    result.meaning(at) is some(offset) and is_small(offset) and @has_column(offset)
  }

  prove @order.row_offset(0, @width) == 0
  match @order {
    :strided(stride, _) => Axis.even(@width, stride)
    :tiled(width, height) => Axis.tiled(@width, width, 1, width * height)
  }
}

// The offset of each row from the start.
pub fn Layout.rows(self) -> Axis {
  proved require @width > 0, @height > 0
  claim result.first == 0 and result.end == @height
  claim every at in 0..@height { result.meaning(at) == @order.row_offset(at, @width) }
  claim every at in 0..@height {
    result.meaning(at) is some(offset) and is_small(offset) and @has_row(offset)
  }

  prove @order.column_offset(0) == 0
  match @order {
    :strided(_, stride) => Axis.even(@height, stride)
    :tiled(width, height) =>
      Axis.tiled(@height, height, width, @width.ceil_div(width) * width * height)
  }
}

// The distances between neighbors across and down, whichever way they go, or none if it's tiled.
pub fn Layout.strides(self) -> (Size, Size)? {
  claim every offset: Int {
    if result is some((across, down)) {
      (not @has_column(offset) or divides(across, offset))
        and (not @has_row(offset) or divides(down, offset))
    }
  }

  :strided(x_stride, y_stride) = @order else return none
  (x_stride.abs(), y_stride.abs())
}

pub spec fn Layout.is_spaced_by(self, spacing: Int) -> Bool {
  match @order {
    :strided(x_stride, y_stride) => divides(spacing, x_stride) and divides(spacing, y_stride)
    :tiled(_, _) => divides(spacing, 1)
  }
}

// The distance between any two of the raster's cells is a multiple of this, which may be 0.
pub fn Layout.spacing(self) -> Size {
  claim @is_spaced_by(result)

  match @order {
    :strided(x_stride, y_stride) => x_stride.abs().gcd(y_stride.abs())
    :tiled(_, _) => 1
  }
}

// Whether two cells have the same address only if their columns have the same offset, and so do
// their rows.
pub spec fn Layout.is_untangled(self) -> Bool {
  opaque
  every column: Int, row: Int, other_column: Int, other_row: Int {
    if @has_column(column) and @has_row(row) and @has_column(other_column) and @has_row(other_row) {
      column + row != other_column + other_row or column == other_column
    }
  }
}

// Whether a move across the raster can never be undone by a move down it.
pub fn Layout.has_independent_axes(self) -> Bool {
  claim if result { @is_untangled() }

  proof untangled_layouts(self)
  :strided(x_stride, y_stride) = @order else return true
  if x_stride == 0 or y_stride == 0 or y_stride >= i128(@width) * x_stride.abs() { return true }

  // These are the fewest columns and rows that cover the same distance.
  unit = x_stride.abs().gcd(y_stride.abs())
  (columns, rows) = (y_stride.abs() / unit, x_stride.abs() / unit)
  columns >= @width or rows >= @height
}
