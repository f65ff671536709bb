// Finds where each raster's cells lie, as an area. Rasters can't meet if one ends before the other
// begins, or if their addresses leave different remainders, as a pixel's channels do.

part of sharing

fn common_spacing(pieces: [Piece]) -> Size {
  claim result >= 1 and every piece in pieces { piece.layout.is_spaced_by(result) }

  var spacing: Size = 0
  for done, piece in pieces {
    invariant every earlier in pieces[..done] { earlier.layout.is_spaced_by(spacing) }

    own = piece.layout.spacing()
    common = spacing.gcd(own)
    proof divides_in_turn(common, spacing)
    proof divides_in_turn(common, own)
    spacing = common
  }

  max(spacing, 1)
}

// The addresses of some parts of a raster, by the remainder that they all leave.
fn extent_of(parts: [Piece], layout: Layout, spacing: Size) -> Area {
  proved require spacing >= 1,
    every part in parts { part.layout == layout and layout.is_spaced_by(spacing) }
  claim is_extent_of(result, parts, spacing)

  remainder = layout.start % spacing
  prove every part in parts { leaves_remainder(part, spacing, remainder) } by {
    cells_leave_one_remainder(part, spacing)
  }

  Area { x: addresses_of(parts), y: Span.between(remainder, remainder) }
}
