// The terms and lemmas behind the zones.

part of zones

pub spec fn are_targets_of(targets: [Span], nests: [Nest]) -> Bool {
  targets.size == nests.size and every at, nest in nests {
    every pair: Pair {
      if nest.moves(pair) { targets[at].has(pair.to) }
    }
  }
}

// What `has_copied` says of the one cell at the address `to`.
spec fn is_settled<T: Exact>(cell: T, before: T, to: Int, source: [T], nests: [Nest]) -> Bool {
  opaque
  is_moved_to(cell, source, to, pair => any_moves(nests, pair))
    or (identical(cell, before)
      and every from in 0..source.size { not any_moves(nests, Pair { from, to }) })
}

// Each pass writes a stride further on than the last.
proof fn passes_move_on(nest: Nest, level: Level, first_high: Int) {
  spec each = nest.loops[level]

  require every pair: Pair {
    if nest.moves_at(level, 0, pair) { nest.to <= pair.to <= first_high }
  }

  claim every pass: Int, pair: Pair {
    if nest.moves_at(level, pass, pair) {
      nest.to + pass * each.to <= pair.to <= first_high + pass * each.to
    }
  } by {
    prove nest.moves_at(level, 0, pair.back(each, pass))
  }
}
