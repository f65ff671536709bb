// Lemmas about layouts.

part of layout

proof fn last_tiled_cell_is_highest(size: Size, tile: Period, step: Int, stride: Int) {
  require step >= 1, stride >= tile * step
  claim every at in 0..size {
    0
      <= at / tile * stride + at % tile * step
      <= (size - 1) / tile * stride + (size - 1) % tile * step
  }
}

proof fn last_tiled_column_and_row_are_highest(
  width: Size,
  height: Size,
  across: Period,
  down: Period,
) {
  require width > 0

  spec order = Order.tiled(across, down)
  claim every at in 0..width {
    0 <= order.column_offset(at) <= order.column_offset(width - 1)
  }

  claim every at in 0..height {
    0 <= order.row_offset(at, width) <= order.row_offset(height - 1, width)
  }

  // Columns step by a cell, and then by a tile.
  last_tiled_cell_is_highest(width, across, 1, across * down)

  // Rows step by a tile's width, and then by a row of tiles.
  last_tiled_cell_is_highest(height, down, across, width.ceil_div(across) * across * down)
}

pub proof fn cell_is_inside(layout: Layout, column: Int, row: Int) {
  about layout.has_column(column), layout.has_row(row)

  require layout.has_column(column), layout.has_row(row)

  claim 0 <= layout.start + column + row < layout.end
}

spec fn Layout.passes_independence_test(self) -> Bool {
  :strided(x_stride, y_stride) = @order else return true
  if x_stride == 0 or y_stride == 0 or y_stride >= @width * magnitude(x_stride) { return true }
  if not is_small(x_stride) or not is_small(y_stride) { return false }

  unit = x_stride.abs().gcd(y_stride.abs())
  magnitude(y_stride) / unit >= @width or magnitude(x_stride) / unit >= @height
}

proof fn untangled_layouts(layout: Layout) {
  claim if layout.passes_independence_test() { layout.is_untangled() }

  if layout.passes_independence_test() {
    prove every x: Size, y: Size, other_x: Size, other_y: Size {
      if max(x, other_x) < layout.width
          and max(y, other_y) < layout.height
          and layout.order.column_offset(x) + layout.order.row_offset(y, layout.width)
            == layout.order.column_offset(other_x)
              + layout.order.row_offset(other_y, layout.width) {
        layout.order.column_offset(x) == layout.order.column_offset(other_x)
      }
    } by {
      same_cell_same_column(layout, x, y, other_x, other_y)
    }
  }
}

proof fn same_cell_same_column(layout: Layout, x: Size, y: Size, other_x: Size, other_y: Size) {
  require layout.passes_independence_test(),
    max(x, other_x) < layout.width,
    max(y, other_y) < layout.height
  require layout.order.column_offset(x) + layout.order.row_offset(y, layout.width)
    == layout.order.column_offset(other_x) + layout.order.row_offset(other_y, layout.width)
  claim layout.order.column_offset(x) == layout.order.column_offset(other_x)

  if layout.order is :strided(x_stride, y_stride)
      and x_stride != 0
      and y_stride != 0
      and x != other_x {
    fewest_steps_that_meet(x_stride, x - other_x, y_stride, other_y - y)
  }

  if layout.order is :tiled(width, height) {
    tiles = layout.width.ceil_div(width)
    column_of_tiled_cell(x, y, width, height, tiles)
    column_of_tiled_cell(other_x, other_y, width, height, tiles)
  }
}

// A cell's column can be read back from its offset.
proof fn column_of_tiled_cell(x: Int, y: Int, width: Int, height: Int, tiles: Int) {
  require width > 0, height > 0, tiles > 0, 0 <= x < tiles * width, y >= 0

  spec offset = x / width * (width * height)
    + x % width
    + y / height * (tiles * width * height)
    + y % height * width
  claim offset % width == x % width and offset / width / height % tiles == x / width

  index_splits(y / height, x / width, tiles)
}
