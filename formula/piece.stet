// The part of a view that one formula describes.

import ./axis { Axis }
import ./layout { Layout }

// Covers each (x, y) that both of its axes cover.
pub data Piece { layout: Layout, x: Axis, y: Axis }

pub fn Piece.whole(layout: Layout) -> Piece {
  Piece { layout, x: layout.columns(), y: layout.rows() }
}

pub fn Piece.address(self, x: Int, y: Int) -> Int? {
  across = try @x.offset(x)
  down = try @y.offset(y)
  @layout.start + across + down
}

// The part inside a rectangle, whose top left becomes (0, 0).
pub fn Piece.cropped(self, left: Int, top: Int, width: Int, height: Int) -> Piece? {
  x = try @x.cropped(left, left + width)
  y = try @y.cropped(top, top + height)
  Piece { ..self, x: x.shifted(-left), y: y.shifted(-top) }
}

pub fn Piece.transposed(self) -> Piece { Piece { ..self, x: @y, y: @x } }

pub fn Piece.moved_right(self, distance: Int) -> Piece { Piece { ..self, x: @x.shifted(distance) } }
