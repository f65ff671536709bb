// Lemmas about layouts.

part of layout

proof fn strides_are_bounded(count: Int, stride: Int) {
  claim every at in 0..count {
    min((count - 1) * stride, 0) <= at * stride <= max((count - 1) * stride, 0)
  }
}

proof fn last_tiled_cell_is_highest(size: Size, tile: Period, step: Int, stride: Int) {
  require step >= 1, stride >= tile * step
  claim every at in 0..size {
    0
      <= at / tile * stride + at % tile * step
      <= (size - 1) / tile * stride + (size - 1) % tile * step
  } by {
    cases at / tile == (size - 1) / tile
  }

  claim if size > 0 { (size - 1) / tile == size.ceil_div(tile) - 1 }
  claim if size > 0 { (size - 1) % tile == tile - 1 - (-size).floor_mod(tile) }
}

pub proof fn cell_is_inside(layout: Layout, column: Int, row: Int) {
  about layout.has_column(column), layout.has_row(row)

  require layout.has_column(column), layout.has_row(row)

  claim 0 <= layout.start + column + row < layout.end

  unfold layout.has_column(column)
  unfold layout.has_row(row)
}

spec fn Layout.passes_independence_test(self) -> Bool {
  :strided(x_stride, y_stride) = @order else return true
  if x_stride == 0 or y_stride == 0 or y_stride >= @width * magnitude(x_stride) { return true }
  if not is_small(x_stride) or not is_small(y_stride) { return false }

  unit = x_stride.abs().gcd(y_stride.abs())
  magnitude(y_stride) / unit >= @width or magnitude(x_stride) / unit >= @height
}

proof fn untangled_layouts(layout: Layout) {
  claim if layout.passes_independence_test() { layout.is_untangled() }

  if layout.passes_independence_test() {
    prove every x: Size, y: Size, other_x: Size, other_y: Size {
      if max(x, other_x) < layout.width
          and max(y, other_y) < layout.height
          and layout.order.column_offset(x) + layout.order.row_offset(y, layout.width)
            == layout.order.column_offset(other_x)
              + layout.order.row_offset(other_y, layout.width) {
        layout.order.column_offset(x) == layout.order.column_offset(other_x)
      }
    } by {
      same_cell_same_column(layout, x, y, other_x, other_y)
    }

    unfold layout.is_untangled()
  }
}

proof fn same_cell_same_column(layout: Layout, x: Size, y: Size, other_x: Size, other_y: Size) {
  require layout.passes_independence_test(),
    max(x, other_x) < layout.width,
    max(y, other_y) < layout.height
  require layout.order.column_offset(x) + layout.order.row_offset(y, layout.width)
    == layout.order.column_offset(other_x) + layout.order.row_offset(other_y, layout.width)
  claim layout.order.column_offset(x) == layout.order.column_offset(other_x)

  if layout.order is :strided(x_stride, y_stride)
      and x_stride != 0
      and y_stride != 0
      and x != other_x {
    prove (x - other_x) * x_stride == (other_y - y) * y_stride
    fewest_steps_that_meet(x_stride, x - other_x, y_stride, other_y - y)
  }

  if layout.order is :tiled(width, height) {
    tiles = layout.width.ceil_div(width)
    column_of_tiled_cell(x, y, width, height, tiles)
    column_of_tiled_cell(other_x, other_y, width, height, tiles)
  }
}

// A cell's column can be read back from its offset.
proof fn column_of_tiled_cell(x: Int, y: Int, width: Int, height: Int, tiles: Int) {
  require width > 0, height > 0, tiles > 0, 0 <= x < tiles * width, y >= 0

  spec offset = x / width * (width * height)
    + x % width
    + y / height * (tiles * width * height)
    + y % height * width
  claim offset % width == x % width and offset / width / height % tiles == x / width

  tile = y / height * tiles + x / width
  index_splits(y / height, x / width, tiles)
  index_splits(tile, y % height, height)
  division_is_unique(offset, width, tile * height + y % height, x % width)
}

pub proof fn cells_are_spaced(layout: Layout, spacing: Int, column: Int, row: Int) {
  require spacing > 0, layout.is_spaced_by(spacing), layout.has_column(column), layout.has_row(row)
  claim (layout.start + column + row) % spacing == layout.start % spacing

  if layout.order is :strided(x_stride, y_stride) {
    unfold layout.has_column(column)
    unfold layout.has_row(row)
    prove every at in 0..layout.width { divides(spacing, layout.order.column_offset(at)) } by {
      divides_multiples(spacing, x_stride, at)
    }

    prove every at in 0..layout.height {
      divides(spacing, layout.order.row_offset(at, layout.width))
    } by {
      divides_multiples(spacing, y_stride, at)
    }

    prove divides(spacing, column) and divides(spacing, row)
    division_is_unique(
      layout.start + column + row,
      spacing,
      layout.start / spacing + column / spacing + row / spacing,
      layout.start % spacing,
    )
  }
}
