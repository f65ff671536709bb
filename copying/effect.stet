// What a copy does to a buffer, for proofs. Nothing here is compiled.

import ./nest { Pair }

pub spec fn is_at<T: Exact>(value: T, cells: [T], address: Int) -> Bool {
  0 <= address < cells.size and identical(value, cells[address])
}

// Whether `value` is that of a source cell that's moved to the address `to`.
pub spec fn is_moved_to<T: Exact>(value: T, source: [T], to: Int, moves: fn(Pair) -> Bool) -> Bool {
  any from in 0..source.size { moves(Pair { from, to }) and identical(value, source[from]) }
}

// Whether the target went from `before` to `after` by just these moves. If several lead to one
// cell, any of them may have come last, so this holds whatever order they're made in.
pub spec fn has_copied<T: Exact>(
  source: [T],
  before: [T],
  after: [T],
  moves: fn(Pair) -> Bool,
) -> Bool {
  after.size == before.size and every to in 0..after.size {
    is_moved_to(after[to], source, to, moves)
      or (identical(after[to], before[to])
        and every from in 0..source.size { not moves(Pair { from, to }) })
  }
}

pub spec fn is_same_outside<T: Exact>(before: [T], after: [T], start: Int, count: Int) -> Bool {
  after.size == before.size and 0 <= start <= after.size - count and every at in 0..after.size {
    start <= at < start + count or identical(after[at], before[at])
  }
}
