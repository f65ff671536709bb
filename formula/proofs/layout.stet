// Lemmas about layouts.

part of layout

proof fn strides_are_bounded(count: Int, stride: Int) {
  claim every at in 0..count {
    min((count - 1) * stride, 0) <= at * stride <= max((count - 1) * stride, 0)
  }
}

proof fn last_tiled_cell_is_highest(size: Size, tile: Period, step: Int, stride: Int) {
  require step >= 1, stride >= tile * step
  claim every at in 0..size {
    0
      <= at / tile * stride + at % tile * step
      <= (size - 1) / tile * stride + (size - 1) % tile * step
  } by {
    cases at / tile == (size - 1) / tile
  }

  claim if size > 0 { (size - 1) / tile == size.ceil_div(tile) - 1 }
  claim if size > 0 { (size - 1) % tile == tile - 1 - (-size).floor_mod(tile) }
}

pub proof fn cell_is_inside(layout: Layout, column: Int, row: Int) {
  about layout.has_column(column), layout.has_row(row)

  require layout.has_column(column), layout.has_row(row)

  claim 0 <= layout.start + column + row < layout.end

  unfold layout.has_column(column)
  unfold layout.has_row(row)
}
