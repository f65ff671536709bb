// Finds a shared cell by marking every cell in a bitmap, a run at a time. That settles any view,
// but its time goes by the view's size.

part proofs/visiting

import ../formula/axis { Axis }
import ../formula/piece { Piece, any_shows, is_unshared }
import ../formula/span { Span }
import ../formula/steps { is_on_step }
import ./address_set { AddressSet }

pub fn visits_an_address_twice(pieces: [Piece]) -> Bool {
  claim result or is_unshared(pieces)

  var visited = AddressSet()
  for done, piece in pieces {
    invariant is_unshared(pieces[..done])
    invariant every x: Int, y: Int, cell: Int {
      if any_shows(pieces[..done], x, y, cell) { visited.has(cell) }
    }

    if not visit(piece, edit visited) { return true }
  }

  false
}

// This and those below return false if they come to an address that was visited before.
fn visit(piece: Piece, edit visited: AddressSet) -> Bool {
  claim visited.grew_from(old visited)
  claim if result { is_unshared([piece]) }
  claim every x: Int, y: Int, cell: Int {
    if result and piece.shows(x, y, cell) { visited.gained(cell, old visited) }
  }

  if piece.runs_down() {
    visit_lines(piece.layout.start, piece.x, piece.y, edit visited)
  } else {
    visit_lines(piece.layout.start, piece.y, piece.x, edit visited)
  }
}

fn visit_lines(start: Int, lines: Axis, along: Axis, edit visited: AddressSet) -> Bool {
  claim visited.grew_from(old visited)
  claim if result {
    are_lines_new(start, lines, lines.end, along, visited, old visited)
  }

  var next = lines.first
  while lines.next_covered(next) is some(line) {
    invariant visited.grew_from(old visited)
    invariant are_lines_new(start, lines, next, along, visited, old visited)

    if not visit_line(start + lines.covered_offset(line), along, edit visited) { return false }
    next = line + 1
  }

  true
}

fn visit_line(start: Int, along: Axis, edit visited: AddressSet) -> Bool {
  claim visited.grew_from(old visited)
  claim if result {
    are_cells_new(start, along, along.first, along.end, visited, old visited)
  }

  var next = along.first
  while along.next_covered(next) is some(first) {
    invariant visited.grew_from(old visited)
    invariant are_cells_new(start, along, along.first, next, visited, old visited)

    offset = along.covered_offset(first)
    next = along.run_end(first)
    spec before = visited
    step = if next == first + 1 { 1 } else { along.step() }
    if not visit_run(start + offset, first, next, step, edit visited) { return false }
    prove every at in first..next {
      along.meaning(at) is some(own)
        and start + own == run_address(start + offset, first, at, along.run_stride())
    }

    prove are_cells_new(start, along, first, next, visited, before)
  }

  true
}

// The coordinate `first` has the address `start`.
fn visit_run(start: Int, first: Int, end: Int, step: Int, edit visited: AddressSet) -> Bool {
  require first < end
  claim visited.grew_from(old visited)
  claim if result { end == first + 1 or step != 0 }
  claim every at in first..end {
    if result {
      visited.gained(run_address(start, first, at, step), old visited)
    }
  }

  run = Span.between(start, start + (end - 1 - first) * step)
  spacing = step.abs()
  if spacing == 0 { return false }

  visited.add_new(run.low, run.high, spacing)
}
