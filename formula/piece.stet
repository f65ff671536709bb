// The part of a view that one formula describes.

part proofs/piece

import ./axis { Axis, Period }
import ./bounds { bounds_of }
import ./layout { Layout, is_small }
import ./reach { Reach }
import ./scale { Scale }
import ./span { Span }

// Covers each (x, y) that both of its axes cover. If it's transposed, x picks the raster's row.
pub type Piece {
  pub readonly layout: Layout,
  pub readonly x: Axis,
  pub readonly y: Axis,
  pub readonly is_transposed: Bool = false,
}
  // A piece never leaves its raster.
  claim picks_columns(if @is_transposed { @y } else { @x }, @layout)
  claim picks_rows(if @is_transposed { @x } else { @y }, @layout)

spec fn picks_columns(axis: Axis, layout: Layout) -> Bool {
  every at in axis.first..axis.end {
    if axis.meaning(at) is some(offset) { is_small(offset) and layout.has_column(offset) }
  }
}

spec fn picks_rows(axis: Axis, layout: Layout) -> Bool {
  every at in axis.first..axis.end {
    if axis.meaning(at) is some(offset) { is_small(offset) and layout.has_row(offset) }
  }
}

pub spec fn Piece.shows(self, x: Int, y: Int, cell: Int) -> Bool {
  @x.meaning(x) is some(across)
    and @y.meaning(y) is some(down)
    and cell == @layout.start + across + down
}

pub spec fn any_shows(pieces: [Piece], x: Int, y: Int, cell: Int) -> Bool {
  claim if result { 0 <= cell < 1 << 56 }

  any piece in pieces { piece.shows(x, y, cell) }
}

pub spec fn has_cell(pieces: [Piece], cell: Int) -> Bool {
  any x: Int, y: Int { any_shows(pieces, x, y, cell) }
}

// Whether no two coordinates show the same cell.
pub spec fn is_unshared(pieces: [Piece]) -> Bool {
  every x: Int, y: Int, other_x: Int, other_y: Int, cell: Int {
    if any_shows(pieces, x, y, cell) and any_shows(pieces, other_x, other_y, cell) {
      x == other_x and y == other_y
    }
  }
}

// Whether (x, y) is in the raster's column and row that have these offsets.
pub spec fn Piece.picks(self, x: Int, y: Int, column: Int, row: Int) -> Bool {
  if @is_transposed {
    @x.meaning(x) == row and @y.meaning(y) == column
  } else {
    @x.meaning(x) == column and @y.meaning(y) == row
  }
}

pub spec fn Piece.column_at(self, x: Int, y: Int) -> Int {
  (if @is_transposed { @y.meaning(y) } else { @x.meaning(x) }) else 0
}

pub spec fn Piece.row_at(self, x: Int, y: Int) -> Int {
  (if @is_transposed { @x.meaning(x) } else { @y.meaning(y) }) else 0
}

pub spec fn Piece.covers(self, x: Int, y: Int) -> Bool {
  @x.meaning(x) is not none and @y.meaning(y) is not none
}

pub spec fn cover_count(pieces: [Piece], x: Int, y: Int) -> Int {
  pieces.count(piece => piece.covers(x, y))
}

// Whether the pieces make up a view of this size, with no hole, no overlap and nothing outside it.
pub spec fn cover_once(pieces: [Piece], width: Int, height: Int) -> Bool {
  all_lie_in(pieces, width, height) and every x in 0..width {
    every y in 0..height { cover_count(pieces, x, y) == 1 }
  }
}

pub spec fn all_lie_in(pieces: [Piece], width: Int, height: Int) -> Bool {
  every piece in pieces { piece.lies_in(width, height) }
}

pub spec fn Piece.lies_in(self, width: Int, height: Int) -> Bool {
  0 <= @x.first < @x.end <= width and 0 <= @y.first < @y.end <= height
}

pub fn Piece.whole(layout: Layout) -> Piece {
  require layout.width > 0, layout.height > 0

  Piece { layout, x: layout.columns(), y: layout.rows() }
}

pub fn Piece.address(self, x: Int, y: Int) -> Int? {
  claim if result is some(cell) { @shows(x, y, cell) } else { not @covers(x, y) }

  across = try @x.offset(x)
  down = try @y.offset(y)
  @layout.start + across + down
}

// The offsets that the piece uses, in the raster's own two directions.
pub fn Piece.columns_and_rows(self) -> (Reach, Reach) {
  claim every x: Int, y: Int, column: Int, row: Int {
    if @picks(x, y, column, row) {
      result.0.times_listed(column) >= 1 and result.1.times_listed(row) >= 1
    }
  }

  claim result.0.repeats
    or result.1.repeats
    or every x: Int, y: Int, other_x: Int, other_y: Int, column: Int, row: Int {
      if @picks(x, y, column, row) and @picks(other_x, other_y, column, row) {
        (x == other_x and y == other_y)
          or result.0.times_listed(column) >= 2
          or result.1.times_listed(row) >= 2
      }
    }

  if @is_transposed { (Reach(@y), Reach(@x)) } else { (Reach(@x), Reach(@y)) }
}

// The lowest and highest addresses that the pieces use. If they show no cell, the span is empty.
pub fn addresses_of(pieces: [Piece]) -> Span {
  claim every x: Int, y: Int, cell: Int {
    if any_shows(pieces, x, y, cell) { result.has(cell) }
  }

  claim result.high == -1 or any x: Int, y: Int { any_shows(pieces, x, y, result.high) }

  spans = pieces.filter_map(piece => piece.addresses())
  if spans.is_empty() { Span { low: 0, high: -1 } } else { Span.around(spans) }
}

// Returns none if scaling has skipped all of the piece's cells.
pub fn Piece.addresses(self) -> Span? {
  claim every x: Int, y: Int, cell: Int {
    if @shows(x, y, cell) { result is some(span) and span.has(cell) }
  }

  claim if result is some(span) {
    any x: Int, y: Int { @shows(x, y, span.high) }
  }

  prove every at in @x.first..@x.end {
    if @x.meaning(at) is some(offset) { @x.has_offset(offset) }
  }

  prove every at in @y.first..@y.end {
    if @y.meaning(at) is some(offset) { @y.has_offset(offset) }
  }

  (start, x, y) = (@layout.start, try bounds_of(@x), try bounds_of(@y))
  Span { low: start + x.low + y.low, high: start + x.high + y.high }
}

// Whether neighbors in a column are closer in memory than neighbors in a row.
pub fn Piece.runs_down(self) -> Bool { @y.underlying().step().abs() < @x.underlying().step().abs() }

pub spec fn Piece.is_scaled(self) -> Bool { @x.is_scaled() or @y.is_scaled() }

pub fn Piece.has_scale(self) -> Bool { @x.has_scale() or @y.has_scale() }
pub fn any_has_scale(pieces: [Piece]) -> Bool { pieces.any(piece => piece.has_scale()) }

// Whether scaling may have left out some of the raster's columns or rows between those that it
// shows. That can also take the form of a longer stride.
pub fn Piece.may_skip(self) -> Bool {
  (columns, rows) = if @is_transposed { (@y, @x) } else { (@x, @y) }
  whole = Piece.whole(@layout)
  @has_scale()
    or columns.step().abs() > whole.x.step().abs()
    or rows.step().abs() > whole.y.step().abs()
}

// Whether scaling has skipped all of its cells.
pub fn Piece.is_empty(self) -> Bool {
  claim result == every x: Int, y: Int { not @covers(x, y) }

  @x.next_covered(@x.first) is none or @y.next_covered(@y.first) is none
}

// The part inside a rectangle, whose top left becomes (0, 0).
pub fn Piece.cropped(self, left: Int, top: Int, width: Int, height: Int) -> Piece? {
  claim every x: Int, y: Int, cell: Int {
    (result is some(kept) and kept.shows(x, y, cell))
      == (0 <= x < width and 0 <= y < height and @shows(left + x, top + y, cell))
  }

  claim every x in 0..width {
    every y in 0..height {
      (result is some(kept) and kept.covers(x, y)) == @covers(left + x, top + y)
    }
  }

  claim if result is some(kept) { kept.lies_in(width, height) }

  // Most of a mosaic's pieces miss a band of rows, and this is much quicker than cropping them.
  if @y.end <= top or @y.first >= top + height { return none }

  across = try @x.cropped(left, left + width)
  down = try @y.cropped(top, top + height)
  Piece { ..self, x: across.shifted(-left), y: down.shifted(-top) }
}

pub fn all_cropped(pieces: [Piece], left: Int, top: Int, width: Int, height: Int) -> List<Piece> {
  claim all_lie_in(result, width, height)
  claim every x: Int, y: Int, cell: Int {
    any_shows(result, x, y, cell)
      == (0 <= x < width and 0 <= y < height and any_shows(pieces, left + x, top + y, cell))
  }

  claim every x in 0..width {
    every y in 0..height {
      cover_count(result, x, y) == cover_count(pieces, left + x, top + y)
    }
  }

  var kept = List<Piece>()
  for done, piece in pieces {
    invariant every x in 0..width {
      every y in 0..height {
        cover_count(kept, x, y) == cover_count(pieces[..done], left + x, top + y)
      }
    }

    if piece.cropped(left, top, width, height) is some(part) { kept.push(part) }
  }

  kept
}

// `width` and `height` are the new view's.
fn Piece.scaled(self, across: Scale, down: Scale, width: Size, height: Size) -> Piece? {
  claim every x: Int, y: Int, cell: Int {
    (result is some(kept) and kept.shows(x, y, cell))
      == (0 <= x < width and 0 <= y < height and @shows(across.meaning(x), down.meaning(y), cell))
  }

  claim every x in 0..width {
    every y in 0..height {
      (result is some(kept) and kept.covers(x, y)) == @covers(across.meaning(x), down.meaning(y))
    }
  }

  claim if result is some(kept) { kept.lies_in(width, height) }

  Piece { ..self, x: try @x.scaled(across, 0, width), y: try @y.scaled(down, 0, height) }
}

pub fn all_scaled(
  pieces: [Piece],
  across: Scale,
  down: Scale,
  width: Size,
  height: Size,
) -> List<Piece> {
  claim all_lie_in(result, width, height)
  claim every x: Int, y: Int, cell: Int {
    any_shows(result, x, y, cell)
      == (0 <= x < width
        and 0 <= y < height
        and any_shows(pieces, across.meaning(x), down.meaning(y), cell))
  }

  claim every x in 0..width {
    every y in 0..height {
      cover_count(result, x, y) == cover_count(pieces, across.meaning(x), down.meaning(y))
    }
  }

  var kept = List<Piece>()
  for done, piece in pieces {
    invariant every x in 0..width {
      every y in 0..height {
        cover_count(kept, x, y) == cover_count(pieces[..done], across.meaning(x), down.meaning(y))
      }
    }

    if piece.scaled(across, down, width, height) is some(part) { kept.push(part) }
  }

  kept
}

pub fn Piece.transposed(self) -> Piece {
  Piece { ..self, x: @y, y: @x, is_transposed: not @is_transposed }
}

pub fn Piece.flipped_x(self, width: Int) -> Piece { Piece { ..self, x: @x.mirrored(width) } }
pub fn Piece.flipped_y(self, height: Int) -> Piece { Piece { ..self, y: @y.mirrored(height) } }

// `width` and `height` are the view's.
pub fn Piece.repeated(self, width: Period, height: Period, across: Int, down: Int) -> Piece {
  Piece { ..self, x: @x.repeated(width, across), y: @y.repeated(height, down) }
}

pub fn Piece.moved_right(self, distance: Int) -> Piece { Piece { ..self, x: @x.shifted(distance) } }

// One piece in place of this one and its neighbor on the right, if one formula describes both.
pub fn Piece.joined(self, right: Piece) -> Piece? {
  claim if result is some(both) {
    every x: Int, y: Int, cell: Int {
      both.shows(x, y, cell) == (@shows(x, y, cell) or right.shows(x, y, cell))
    }
  }

  claim if result is some(both) {
    every x: Int, y: Int {
      Int(both.covers(x, y)) == Int(@covers(x, y)) + Int(right.covers(x, y))
    }
  }

  claim if result is some(both) { both.x.first == @x.first and both.x.end == right.x.end }

  if right.layout != @layout or right.y != @y or right.is_transposed != @is_transposed {
    return none
  }

  Piece { ..self, x: try @x.joined(right.x) }
}

// Builds a mosaic from left to right, and joins the pieces that meet at each seam.
pub type Row {
  pub readonly pieces: List<Piece>,
  pub readonly width: Int,
  // The index of each piece, by its top right corner, which is where a neighbor would begin.
  by_corner: Map<(Int, Int), Int>,
}

pub fn Row.new() -> Row { Row { pieces: [], width: 0, by_corner: Map() } }

// Adds the pieces of a view that's `width` wide.
pub fn Row.add(edit self, pieces: [Piece], width: Int) {
  claim @width == old @width + width
  claim every x: Int, y: Int, cell: Int {
    any_shows(@pieces, x, y, cell)
      == (any_shows(old @pieces, x, y, cell) or any_shows(pieces, x - old @width, y, cell))
  }

  claim every height: Size {
    if old @width >= 0
        and width >= 0
        and cover_once(old @pieces, old @width, height)
        and cover_once(pieces, width, height) {
      cover_once(@pieces, @width, height)
    }
  }

  for done, piece in pieces {
    invariant every height: Size {
      if @width >= 0
          and width >= 0
          and all_lie_in(old @pieces, @width, height)
          and all_lie_in(pieces, width, height) {
        all_lie_in(@pieces, @width + width, height)
      }
    }

    // The proof is much quicker with this.
    invariant every x: Int, y: Int, cell: Int {
      any_shows(@pieces, x, y, cell)
        == (any_shows(old @pieces, x, y, cell) or any_shows(pieces[..done], x - @width, y, cell))
    }

    invariant every x: Int, y: Int {
      cover_count(@pieces, x, y)
        == cover_count(old @pieces, x, y) + cover_count(pieces[..done], x - @width, y)
    }

    @place(piece.moved_right(@width))
  }

  @width += width
}

fn Row.place(edit self, take piece: Piece) {
  claim every x: Int, y: Int, cell: Int {
    any_shows(@pieces, x, y, cell)
      == (any_shows(old @pieces, x, y, cell) or (old piece).shows(x, y, cell))
  }

  claim every x: Int, y: Int {
    cover_count(@pieces, x, y) == cover_count(old @pieces, x, y) + Int((old piece).covers(x, y))
  }

  claim every width: Int, height: Int {
    if all_lie_in(old @pieces, width, height) and (old piece).lies_in(width, height) {
      all_lie_in(@pieces, width, height)
    }
  }

  corner = (piece.x.end, piece.y.first)
  if @by_corner.get((piece.x.first, piece.y.first)) is some(index)
      and @pieces[index].joined(piece) is some(both) {
    @pieces[index] = both
    @by_corner[corner] = index
  } else {
    @by_corner[corner] = @pieces.size
    @pieces.push(piece)
  }
}
