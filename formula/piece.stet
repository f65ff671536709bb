// The part of a view that one formula describes.

import ./axis { Axis }
import ./layout { Layout }

// Covers each (x, y) that both of its axes cover.
pub data Piece { layout: Layout, x: Axis, y: Axis }

pub fn Piece.whole(layout: Layout) -> Piece {
  Piece { layout, x: layout.columns(), y: layout.rows() }
}

pub fn Piece.address(self, x: Int, y: Int) -> Int? {
  across = try @x.offset(x)
  down = try @y.offset(y)
  @layout.start + across + down
}

// The part inside a rectangle, whose top left becomes (0, 0).
pub fn Piece.cropped(self, left: Int, top: Int, width: Int, height: Int) -> Piece? {
  x = try @x.cropped(left, left + width)
  y = try @y.cropped(top, top + height)
  Piece { ..self, x: x.shifted(-left), y: y.shifted(-top) }
}

pub fn Piece.transposed(self) -> Piece { Piece { ..self, x: @y, y: @x } }

pub fn Piece.moved_right(self, distance: Int) -> Piece { Piece { ..self, x: @x.shifted(distance) } }

// One piece in place of this one and its neighbor on the right, if one formula describes both.
pub fn Piece.joined(self, right: Piece) -> Piece? {
  if right != Piece { ..self, x: right.x } { return none }
  Piece { ..self, x: try @x.joined(right.x) }
}

// Builds a mosaic from left to right, and joins the pieces that meet at each seam.
pub type Row {
  pub readonly pieces: List<Piece>,
  width: Int,
  // The index of each piece, by its top right corner, which is where a neighbor would begin.
  by_corner: Map<(Int, Int), Int>,
}

pub fn Row.new() -> Row { Row { pieces: [], width: 0, by_corner: Map() } }

// Adds the pieces of a view that's `width` wide.
pub fn Row.add(edit self, pieces: [Piece], width: Int) {
  for piece in pieces { @place(piece.moved_right(@width)) }
  @width += width
}

fn Row.place(edit self, take piece: Piece) {
  corner = (piece.x.end, piece.y.first)
  if @by_corner.get((piece.x.first, piece.y.first)) is some(index)
      and @pieces[index].joined(piece) is some(both) {
    @pieces[index] = both
    @by_corner[corner] = index
  } else {
    @by_corner[corner] = @pieces.size
    @pieces.push(piece)
  }
}
