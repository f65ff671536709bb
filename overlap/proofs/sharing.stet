// The terms and lemmas behind the test for shared cells.

part of sharing

spec fn are_grouped(rasters: [Raster]) -> Bool {
  every raster in rasters {
    every part in raster.value { part.layout == raster.key }
  }
}

spec fn none_meet(areas: [Area]) -> Bool {
  every one in 0..areas.size {
    every other in 0..areas.size { one == other or not areas[one].meets(areas[other]) }
  }
}

spec fn any_picks(pieces: [Piece], x: Int, y: Int, column: Int, row: Int) -> Bool {
  any piece in pieces { piece.picks(x, y, column, row) }
}

spec fn picks_twice(pieces: [Piece], column: Int, row: Int) -> Bool {
  any x: Int, y: Int, other_x: Int, other_y: Int {
    any_picks(pieces, x, y, column, row)
      and any_picks(pieces, other_x, other_y, column, row)
      and (x != other_x or y != other_y)
  }
}

// How many coordinates have this place in the raster, counting no further than two.
spec fn times_picked(pieces: [Piece], column: Int, row: Int) -> Int {
  if picks_twice(pieces, column, row) {
    2
  } else {
    Int(any x: Int, y: Int { any_picks(pieces, x, y, column, row) })
  }
}

spec fn times_in(spans: [Span], number: Int) -> Int { spans.count(span => span.has(number)) }

spec fn times_covered(areas: [Area], x: Int, y: Int) -> Int { areas.count(area => area.has(x, y)) }

spec fn lists_places(areas: [Area], pieces: [Piece]) -> Bool {
  every column: Int, row: Int {
    times_covered(areas, column, row) >= times_picked(pieces, column, row)
  }
}

proof fn places_add_up(before: [Area], areas: [Area], pieces: [Piece], done: Int) {
  require 0 <= done < pieces.size, lists_places(before, pieces[..done])
  require every column: Int, row: Int {
    times_covered(areas, column, row)
      >= times_covered(before, column, row) + times_picked([pieces[done]], column, row)
  }

  claim lists_places(areas, pieces[..done + 1])

  prove every x: Int, y: Int, column: Int, row: Int {
    any_picks(pieces[..done + 1], x, y, column, row)
      == (any_picks(pieces[..done], x, y, column, row)
        or any_picks([pieces[done]], x, y, column, row))
  }

  prove every column: Int, row: Int {
    times_picked(pieces[..done + 1], column, row)
      <= times_picked(pieces[..done], column, row) + times_picked([pieces[done]], column, row)
  }
}

proof fn covered_at_most_once(areas: [Area], x: Int, y: Int) {
  require every one in 0..areas.size {
    every other in 0..one { not areas[one].meets(areas[other]) }
  }

  claim times_covered(areas, x, y) <= 1

  if areas.size > 0 { covered_at_most_once(areas[..areas.size - 1], x, y) }
}

proof fn places_decide_sharing(parts: [Piece], layout: Layout) {
  require layout.is_untangled(), every part in parts { part.layout == layout }
  require every column: Int, row: Int { not picks_twice(parts, column, row) }
  claim is_unshared(parts)

  prove every one: Size, other: Size, x: Int, y: Int, other_x: Int, other_y: Int, cell: Int {
    if one < parts.size
        and other < parts.size
        and parts[one].shows(x, y, cell)
        and parts[other].shows(other_x, other_y, cell) {
      x == other_x and y == other_y
    }
  } by {
    same_cell_same_place(parts[one], x, y, parts[other], other_x, other_y, cell)
    (column, row) = (parts[one].column_at(x, y), parts[one].row_at(x, y))
    prove not picks_twice(parts, column, row)
  }
}

pub proof fn unrepeated_piece_is_unshared(piece: Piece) {
  claim if piece.x.stride != 0 and piece.y.stride != 0 and piece.layout.is_untangled() {
    is_unshared([piece])
  }

  if piece.x.stride != 0 and piece.y.stride != 0 and piece.layout.is_untangled() {
    offsets_differ(piece.x)
    offsets_differ(piece.y)
  }
}

proof fn offsets_differ(axis: Axis) {
  require axis.stride != 0
  claim every at: Int, other: Int {
    if at != other and axis.meaning(at) is not none and axis.meaning(other) is not none {
      axis.meaning(at) != axis.meaning(other)
    }
  } by {
    offsets_go_one_way(axis, min(at, other), max(at, other))
  }
}

spec fn leaves_remainder(piece: Piece, spacing: Int, remainder: Int) -> Bool {
  spacing >= 1 and every x: Int, y: Int, cell: Int {
    if piece.shows(x, y, cell) { cell % spacing == remainder }
  }
}

proof fn cells_leave_one_remainder(piece: Piece, spacing: Int) {
  require spacing >= 1, piece.layout.is_spaced_by(spacing)
  claim leaves_remainder(piece, spacing, piece.layout.start % spacing)
}

spec fn is_extent_of(extent: Area, parts: [Piece], spacing: Int) -> Bool {
  spacing >= 1 and every x: Int, y: Int, cell: Int {
    if any_shows(parts, x, y, cell) { extent.has(cell, cell % spacing) }
  }
}

proof fn rasters_are_apart(pieces: [Piece], groups: [List<Piece>], extents: [Area], spacing: Int) {
  require extents.size == groups.size
  require every piece in pieces {
    any group in groups { group.has(piece) }
  }

  require every at, group in groups {
    is_unshared(group) and is_extent_of(extents[at], group, spacing)
  }

  require none_meet(extents)
  claim is_unshared(pieces)

  prove every x: Int, y: Int, cell: Int {
    if any_shows(pieces, x, y, cell) {
      any group in groups { any_shows(group, x, y, cell) }
    }
  }
}
