// Decides when a copy sets its cells aside, in place of going directly to the target.
//
// If they go aside between two buffers, indirect.stet does the copy. Within one, in_place.stet cuts
// it into parts if it's large, and asks here again of each part that's copied in one step.

import ../formula/piece { Piece }
import ../formula/span { Span }
import ./effort { is_quicker_aside }
import ./grain { Grain }

// Where the two views are. If they're in one buffer, it has their lowest and highest addresses.
pub type Buffers = two | one(Span, Span)

// Both views have this width and height, and `to` has no shared cell.
pub fn goes_aside(
  from: [Piece],
  to: [Piece],
  width: Size,
  height: Size,
  buffers: Buffers,
  grain: Grain = Grain {},
) -> Bool {
  claim if buffers is :one(source, target) and source.meets(target) { result }

  may_overwrite_source = buffers is :one(source, target) and source.meets(target)
  may_overwrite_source or is_quicker_aside(from, to, width, height, grain)
}
