// Decides whether coordinates share cells.

import ../formula/piece { Piece, addresses_of }
import ../formula/span { Span }
import ./address_set { AddressSet }
import ./areas { Area, any_meeting }

// Whether two coordinates of a view share a cell. The answer is exact. It comes from the formulas
// alone, unless the view's rasters are unevenly interleaved, or one of them overlaps itself.
pub fn has_shared_cell(pieces: [Piece]) -> Bool {
  if pieces is [only] and is_plainly_unshared(only) { return false }

  // Rasters can't meet if their addresses leave different remainders, as a pixel's channels do.
  var spacing: Size = 0
  for piece in pieces { spacing = spacing.gcd(piece.layout.spacing()) }

  var extents = List<Area>(), is_tangled = false
  for layout, parts in pieces.group_by(piece => piece.layout) {
    if shows_a_place_twice(parts) { return true }
    if not layout.has_independent_axes() { is_tangled = true }
    remainder = layout.start % max(spacing, 1)
    extents.push(Area { x: addresses_of(parts), y: Span.between(remainder, remainder) })
  }

  (is_tangled or any_meeting(extents)) and visits_an_address_twice(pieces)
}

// The usual target: a part of a raster, with no repeats.
fn is_plainly_unshared(piece: Piece) -> Bool {
  piece.x.stride != 0 and piece.y.stride != 0 and piece.layout.has_independent_axes()
}

// Whether pieces of one raster use the same column and row of it twice.
fn shows_a_place_twice(pieces: [Piece]) -> Bool {
  var areas = List<Area>()
  for piece in pieces {
    (columns, rows) = piece.columns_and_rows()
    if columns.repeats or rows.repeats { return true }
    for x in columns.spans {
      for y in rows.spans { areas.push(Area { x, y }) }
    }
  }

  any_meeting(areas)
}

// Marks every cell, a run at a time.
fn visits_an_address_twice(pieces: [Piece]) -> Bool {
  var visited = AddressSet()
  for piece in pieces {
    if not visit(if piece.runs_down() { piece.transposed() } else { piece }, edit visited) {
      return true
    }
  }

  false
}

// Returns false if it comes to an address that was visited before.
fn visit(piece: Piece, edit visited: AddressSet) -> Bool {
  var next_y = 0
  while piece.y.next_covered(next_y) is some(y) {
    row = piece.layout.start + piece.y.covered_offset(y)
    var next_x = 0
    while piece.x.next_covered(next_x) is some(x) {
      next_x = piece.x.run_end(x)
      run = Span.between(piece.x.covered_offset(x), piece.x.covered_offset(next_x - 1))
      step = if next_x - x == 1 { 1 } else { piece.x.step().abs() }
      if step == 0 or not visited.add_new(row + run.low, row + run.high, step) { return false }
    }

    next_y = y + 1
  }

  true
}
