// Lemmas about views.

part of rasterview

proof fn column_is_turned_row(views: [View], turned: [View]) {
  require turned.size == views.size
  require every at, view in views {
    turned[at].width == view.height
      and every x: Int, y: Int, cell: Int { turned[at].shows(y, x, cell) == view.shows(x, y, cell) }
  }

  claim total_width(turned) == total_height(views)
  claim every x: Int, y: Int, cell: Int {
    row_shows(turned, y, x, cell) == column_shows(views, x, y, cell)
  }

  if views.size > 0 {
    column_is_turned_row(views[..views.size - 1], turned[..views.size - 1])
  }
}

spec fn View.cell_at(self, x: Int, y: Int) -> Int {
  opaque

  claim if 0 <= x < @width and 0 <= y < @height { @shows(x, y, result) and 0 <= result < 1 << 56 }
  claim every cell: Int {
    if @shows(x, y, cell) { cell == result and 0 <= x < @width and 0 <= y < @height }
  }

  if 0 <= x < @width and 0 <= y < @height { one_piece_covers(@pieces, x, y) }
  piece = @pieces.first_where(each => each.covers(x, y)) else return 0
  piece.layout.start + (piece.x.meaning(x) else 0) + (piece.y.meaning(y) else 0)
}

proof fn rows_share_no_cell(rows: View) {
  require every x: Int, y: Int, cell: Int {
    rows.shows(x, y, cell)
      == (0 <= x < rows.width and 0 <= y < rows.height and cell == y * rows.width + x)
  }

  claim not rows.shares_a_cell() and rows.fits(rows.width * rows.height)
}

proof fn crop_shares_no_cell(view: View, crop: View, left: Size, top: Size) {
  require not view.shares_a_cell()
  require every x: Int, y: Int, cell: Int {
    if crop.shows(x, y, cell) {
      0 <= x < crop.width and 0 <= y < crop.height and view.shows(left + x, top + y, cell)
    }
  }

  claim not crop.shares_a_cell()

  prove every x: Int, y: Int, other_x: Int, other_y: Int, cell: Int {
    if crop.shows(x, y, cell) and crop.shows(other_x, other_y, cell) {
      x == other_x and y == other_y
    }
  } by {
    cell_is_shown_once(view, left + x, top + y, left + other_x, top + other_y, cell)
  }
}

proof fn cell_is_shown_once(
  view: View,
  x: Size,
  y: Size,
  other_x: Size,
  other_y: Size,
  cell: Size,
) {
  require not view.shares_a_cell(), view.shows(x, y, cell), view.shows(other_x, other_y, cell)
  claim x == other_x and y == other_y
}

// If the target shares no cell, only one move leads to each of its cells, so their order is moot.
proof fn pairs_are_cells<T: Exact>(source: [T], from: View, before: [T], after: [T], to: View) {
  require are_same_size(from, to),
    from.fits(source.size),
    to.fits(before.size),
    not to.shares_a_cell()
  require has_copied(source, before, after, pair => are_paired(from.pieces, to.pieces, pair))
  require source.size <= 1 << 56, before.size <= 1 << 56
  claim is_copied(source, from, before, after, to)

  prove every x: Int, y: Int, here: Int, there: Int {
    if from.shows(x, y, here) and to.shows(x, y, there) { is_copy_of(after, there, source, here) }
  } by {
    prove here == from.cell_at(x, y)
    prove are_paired(from.pieces, to.pieces, Pair { from: here, to: there })
  }
}
