// The terms behind the visit to every cell.

part of visiting

spec fn run_address(start: Int, first: Int, at: Int, step: Int) -> Int {
  start + (at - first) * step
}

// Whether the coordinates in first..end have different addresses, which have all been added since
// `before`.
spec fn are_cells_new(
  start: Int,
  along: Axis,
  first: Int,
  end: Int,
  visited: AddressSet,
  before: AddressSet,
) -> Bool {
  every at in first..end {
    if along.meaning(at) is some(offset) {
      visited.gained(start + offset, before)
        and every other in first..end { other == at or along.meaning(other) != offset }
    }
  }
}

// The same, for the whole of each line before `end`.
spec fn are_lines_new(
  start: Int,
  lines: Axis,
  end: Int,
  along: Axis,
  visited: AddressSet,
  before: AddressSet,
) -> Bool {
  every line: Int, at: Int {
    if line < end and lines.meaning(line) is some(down) and along.meaning(at) is some(across) {
      visited.gained(start + down + across, before) and every other_line: Int, other: Int {
        if other_line < end
            and lines.meaning(other_line) is some(other_down)
            and along.meaning(other) is some(other_across) {
          down + across != other_down + other_across or (line == other_line and at == other)
        }
      }
    }
  }
}
