// The terms and lemmas behind the comparison of windows.

part of sharing

// Whether no two of the pieces have a cell in common.
spec fn are_apart(pieces: [Piece]) -> Bool {
  every later in 0..pieces.size {
    every at in 0..later { not have_common_cell(pieces[at], pieces[later]) }
  }
}

spec fn have_common_cell(one: Piece, other: Piece) -> Bool {
  any x: Int, y: Int, other_x: Int, other_y: Int, cell: Int {
    one.shows(x, y, cell) and other.shows(other_x, other_y, cell)
  }
}

spec fn have_meeting(areas: [Area]) -> Bool {
  any later in 0..areas.size {
    any at in 0..later { areas[at].meets(areas[later]) }
  }
}

spec fn hold_cell(windows: [Area], cell: Int, pitch: Int) -> Bool {
  pitch >= 1 and any window in windows { window.has(cell.floor_mod(pitch), cell.floor_div(pitch)) }
}

spec fn hold_piece(windows: [Area], piece: Piece, pitch: Int) -> Bool {
  every x: Int, y: Int, cell: Int {
    if piece.shows(x, y, cell) { hold_cell(windows, cell, pitch) }
  }
}

spec fn hold_spans(windows: [Area], start: Int, columns: Span, rows: Span, pitch: Int) -> Bool {
  every column: Int, row: Int {
    if columns.has(column) and rows.has(row) and divides(pitch, row) {
      hold_cell(windows, start + column + row, pitch)
    }
  }
}

// If the last piece has a cell of an earlier one, a window of each holds it, and so they meet.
proof fn one_more_window(areas: [Area], windows: [Area], pieces: [Piece], pitch: Int) {
  require pieces.size > 0

  spec earlier = pieces[..pieces.size - 1]

  require every piece in earlier { hold_piece(areas, piece, pitch) }
  require hold_piece(windows, pieces[pieces.size - 1], pitch)
  require are_apart(earlier) or have_meeting(areas)

  claim are_apart(pieces) or have_meeting(areas + windows)
}

proof fn cells_are_listed(piece: Piece, columns: Reach, rows: Reach) {
  require every x: Int, y: Int, column: Int, row: Int {
    if piece.picks(x, y, column, row) {
      columns.times_listed(column) >= 1 and rows.times_listed(row) >= 1
    }
  }

  claim every x: Int, y: Int, cell: Int {
    if piece.shows(x, y, cell) {
      (column, row) = (piece.column_at(x, y), piece.row_at(x, y))
      piece.layout.has_column(column)
        and piece.layout.has_row(row)
        and (any span in columns.spans { span.has(column) })
        and any span in rows.spans { span.has(row) }
    }
  } by {
    (column, row) = (piece.column_at(x, y), piece.row_at(x, y))
    prove is_small(column) and is_small(row) and piece.picks(x, y, column, row)
    prove columns.times_listed(column) >= 1 and rows.times_listed(row) >= 1
  }
}

// A cell that's `across` from `first` and then some whole rows down is in that row or the next.
proof fn place_in_rows(first: Int, across: Int, down: Int, rows: Span, pitch: Int) {
  require 0 <= across < pitch, rows.has(down), divides(pitch, down)

  spec cell = first + across + down
  spec x = first.floor_mod(pitch) + across
  spec y = first.floor_div(pitch) + down.floor_div(pitch)

  claim rows.low.floor_div(pitch) <= down.floor_div(pitch) <= rows.high.floor_div(pitch)
  claim cell.floor_div(pitch) == if x < pitch { y } else { y + 1 }
  claim cell.floor_mod(pitch) == if x < pitch { x } else { x - pitch }
}

proof fn pieces_are_apart(pieces: [Piece], groups: [List<Piece>]) {
  require are_apart(pieces), every group in groups { is_unshared(group) }
  require every piece in pieces {
    any group in groups { group.has(piece) }
  }

  claim is_unshared(pieces)

  prove every piece in pieces { is_unshared([piece]) }
  prove every one: Size, other: Size, x: Int, y: Int, other_x: Int, other_y: Int, cell: Int {
    if one < pieces.size
        and other < pieces.size
        and pieces[one].shows(x, y, cell)
        and pieces[other].shows(other_x, other_y, cell) {
      one == other
    }
  } by {
    prove have_common_cell(pieces[one], pieces[other])
      and have_common_cell(pieces[other], pieces[one])
  }
}
