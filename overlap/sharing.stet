// Decides whether coordinates share cells.

part windows, proofs/sharing, proofs/windows

import ../formula/axis { Axis, offsets_go_one_way }
import ../formula/layout { Layout, is_small }
import ../formula/piece { Piece, addresses_of, any_shows, is_unshared, same_cell_same_place }
import ../formula/reach { Reach }
import ../formula/span { Span }
import ../formula/steps { divides, divides_in_turn }
import ./areas { Area, any_meeting }
import ./visiting { visits_an_address_twice }

// Whether two coordinates of a view share a cell. The answer comes from the formulas alone, unless
// the view's rasters are interleaved other than as channels or as parts of a plain raster, one of
// them overlaps itself, or a scaled part of one lies over another part. It's exact, though only a
// false one is proved to be.
pub fn has_shared_cell(pieces: [Piece]) -> Bool {
  claim result or is_unshared(pieces)

  if pieces is [only] and is_plainly_unshared(only) { return false }

  // Rasters can't meet if their addresses leave different remainders, as a pixel's channels do.
  spacing = common_spacing(pieces)
  rasters = pieces.group_by(piece => piece.layout).entry_list()
  var extents = List<Area>(), is_tangled = false
  for done, raster in rasters {
    invariant extents.size == done
    invariant every at in 0..done { is_extent_of(extents[at], rasters[at].value, spacing) }
    invariant is_tangled or every at in 0..done { is_unshared(rasters[at].value) }

    (layout, parts) = (raster.key, raster.value)
    places = compare_places(parts)
    if places is :shared { return true }
    if places is :unclear or not layout.has_independent_axes() { is_tangled = true }
    proof if not is_tangled { places_decide_sharing(parts, layout) }
    extents.push(extent_of(parts, layout, spacing))
  }

  if is_tangled { return visits_an_address_twice(pieces) }

  spec groups = rasters.map(raster => raster.value)

  if any_meeting(extents) {
    windows = compare_windows(pieces)
    if windows is :unclear { return visits_an_address_twice(pieces) }
    proof if windows is :distinct { pieces_are_apart(pieces, groups) }
    return windows is :shared
  }

  proof rasters_are_apart(pieces, groups, extents, spacing)
  false
}

// The usual target: a part of a raster, with no repeats.
fn is_plainly_unshared(piece: Piece) -> Bool {
  claim if result { is_unshared([piece]) }

  proof unrepeated_piece_is_unshared(piece)
  piece.x.stride != 0 and piece.y.stride != 0 and piece.layout.has_independent_axes()
}

fn common_spacing(pieces: [Piece]) -> Size {
  claim result >= 1 and every piece in pieces { piece.layout.is_spaced_by(result) }

  var spacing: Size = 0
  for done, piece in pieces {
    invariant every earlier in pieces[..done] { earlier.layout.is_spaced_by(spacing) }

    own = piece.layout.spacing()
    common = spacing.gcd(own)
    proof divides_in_turn(common, spacing)
    proof divides_in_turn(common, own)
    spacing = common
  }

  max(spacing, 1)
}

// The addresses of some parts of a raster, by the remainder that they all leave.
fn extent_of(parts: [Piece], layout: Layout, spacing: Size) -> Area {
  proved require spacing >= 1,
    every part in parts { part.layout == layout and layout.is_spaced_by(spacing) }
  claim is_extent_of(result, parts, spacing)

  remainder = layout.start % spacing
  prove every part in parts { leaves_remainder(part, spacing, remainder) } by {
    cells_leave_one_remainder(part, spacing)
  }

  Area { x: addresses_of(parts), y: Span.between(remainder, remainder) }
}

type Places = distinct | shared | unclear

// Whether pieces of one raster use the same column and row of it twice.
fn compare_places(pieces: [Piece]) -> Places {
  claim if result is :distinct {
    every column: Int, row: Int { not picks_twice(pieces, column, row) }
  }

  var areas = List<Area>()
  for done, piece in pieces {
    invariant lists_places(areas, pieces[..done])

    spec before = areas
    if not add_places(edit areas, piece) { return :shared }
    proof places_add_up(before, areas, pieces, done)
  }

  if any_meeting(areas) {
    // One piece may have just the cells that another skips.
    return if pieces.size > 1 and pieces.any(piece => piece.may_skip()) {
      :unclear
    } else {
      :shared
    }
  }

  prove every column: Int, row: Int { times_covered(areas, column, row) <= 1 } by {
    covered_at_most_once(areas, column, row)
  }

  :distinct
}

// Returns false instead if the piece repeats a column or a row.
fn add_places(edit areas: List<Area>, piece: Piece) -> Bool {
  claim every column: Int, row: Int {
    if result {
      times_covered(areas, column, row)
        >= times_covered(old areas, column, row) + times_picked([piece], column, row)
    }
  }

  if piece.is_empty() { return true }

  (columns, rows) = piece.columns_and_rows()
  if columns.repeats or rows.repeats { return false }
  prove every column: Int, row: Int {
    times_in(columns.spans, column) * times_in(rows.spans, row)
      >= times_picked([piece], column, row)
  } by {
    (across, down) = (times_in(columns.spans, column), times_in(rows.spans, row))
    prove if times_picked([piece], column, row) >= 1 { across >= 1 and down >= 1 }
    prove if picks_twice([piece], column, row) { across >= 2 or down >= 2 }
  }

  add_areas(edit areas, columns.spans, rows.spans)
  true
}

fn add_areas(edit areas: List<Area>, columns: [Span], rows: [Span]) {
  claim every x: Int, y: Int {
    times_covered(areas, x, y)
      == times_covered(old areas, x, y) + times_in(columns, x) * times_in(rows, y)
  }

  for column in columns {
    spec before = areas
    for down, row in rows {
      invariant every x: Int, y: Int {
        times_covered(areas, x, y)
          == times_covered(before, x, y) + if column.has(x) { times_in(rows[..down], y) } else { 0 }
      }

      areas.push(Area { x: column, y: row })
    }
  }
}
