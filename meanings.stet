// The terms that the claims in rasterview.stet use. Nothing here is compiled.

part of rasterview

// Counts the cells in earlier tiles, in earlier rows of this tile, and earlier in this row.
spec fn tiled_offset(x: Int, y: Int, width: Int, tile_width: Int, tile_height: Int) -> Int {
  require tile_width > 0, tile_height > 0, width >= 0

  // The same offset as a part for x plus a part for y, which is how a layout has it.
  claim result
    == x / tile_width * (tile_width * tile_height)
      + x % tile_width
      + y / tile_height * (width.ceil_div(tile_width) * tile_width * tile_height)
      + y % tile_height * tile_width

  tile = y / tile_height * width.ceil_div(tile_width) + x / tile_width
  (tile * tile_height + y % tile_height) * tile_width + x % tile_width
}

spec fn total_width(views: [View]) -> Int { views.sum(view => view.width) }

// Each view in a row begins where those before it end.
spec fn row_shows(views: [View], x: Int, y: Int, cell: Int) -> Bool {
  last = views.last() else return false
  before = views[..views.size - 1]
  row_shows(before, x, y, cell) or last.shows(x - total_width(before), y, cell)
}

spec fn total_height(views: [View]) -> Int { views.sum(view => view.height) }

spec fn column_shows(views: [View], x: Int, y: Int, cell: Int) -> Bool {
  last = views.last() else return false
  before = views[..views.size - 1]
  column_shows(before, x, y, cell) or last.shows(x, y - total_height(before), cell)
}

proof fn column_is_turned_row(views: [View], turned: [View]) {
  require turned.size == views.size
  require every at, view in views {
    turned[at].width == view.height
      and every x: Int, y: Int, cell: Int { turned[at].shows(y, x, cell) == view.shows(x, y, cell) }
  }

  claim total_width(turned) == total_height(views)
  claim every x: Int, y: Int, cell: Int {
    row_shows(turned, y, x, cell) == column_shows(views, x, y, cell)
  }

  if views.size > 0 {
    column_is_turned_row(views[..views.size - 1], turned[..views.size - 1])
  }
}
