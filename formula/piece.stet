// The part of a view that one formula describes.

import ./axis { Axis }
import ./layout { Layout }

// Covers each (x, y) that both of its axes cover.
pub data Piece { layout: Layout, x: Axis, y: Axis }

pub fn Piece.whole(layout: Layout) -> Piece {
  Piece { layout, x: layout.columns(), y: layout.rows() }
}

pub fn Piece.address(self, x: Int, y: Int) -> Int? {
  across = try @x.offset(x)
  down = try @y.offset(y)
  @layout.start + across + down
}
