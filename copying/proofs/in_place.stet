// The terms and lemmas behind a copy in place.

part of in_place

// A copy from one slice of the buffer to another is a copy within the whole.
proof fn copied_across<T: Exact>(
  move: Move,
  starts: Starts,
  sources: Int,
  targets: Int,
  before: [T],
  after: [T],
) {
  require 0 <= sources <= before.size - starts.source,
    is_same_outside(before, after, starts.target, targets)
  require every pair: Pair {
    if move.pairs(pair) and 0 <= pair.from < before.size and 0 <= pair.to < before.size {
      0 <= pair.from - starts.source < sources and 0 <= pair.to - starts.target < targets
    }
  }

  spec source = before[starts.source..][..sources]
  spec was = before[starts.target..][..targets]
  spec now = after[starts.target..][..targets]

  require has_copied(
    source,
    was,
    now,
    pair => are_paired(move.from, move.to, starts.added_to(pair)),
  )

  claim has_copied(before, before, after, pair => move.pairs(pair))

  prove every pair: Pair {
    starts.added_to(pair.less(starts.source, starts.target)) == pair
  }
}

// Whether the move's source cells are still as they were at first.
spec fn is_intact<T: Exact>(move: Move, first: [T], cells: [T]) -> Bool {
  cells.size == first.size and every at, cell in cells {
    if has_cell(move.from, at) { identical(cell, first[at]) }
  }
}

spec fn is_written(pair: Pair, steps: [Step], parts: [Move]) -> Bool {
  any index, part in parts { stage_of(index, steps) is :written and part.pairs(pair) }
}

// The parts that are written have copied the cells as they were at first, and the unread ones still
// can.
spec fn has_taken<T: Exact>(steps: [Step], parts: [Move], first: [T], cells: [T]) -> Bool {
  opaque

  claim if steps.is_empty() and identical(cells, first) { result }
  claim every index, part in parts {
    if result and stage_of(index, steps) is :unread { is_intact(part, first, cells) }
  }

  has_copied(first, first, cells, pair => is_written(pair, steps, parts))
    and every index, part in parts {
      if stage_of(index, steps) is :unread { is_intact(part, first, cells) }
    }
}

proof fn saved_while_intact<T: Plain>(saved: Saved<T>, part: Move, first: [T], cells: [T]) {
  require saved.holds(part, cells), is_intact(part, first, cells)
  claim saved.holds(part, first)
}

proof fn run_while_intact<T: Exact>(part: Move, first: [T], before: [T], after: [T]) {
  require is_intact(part, first, before),
    has_copied(before, before, after, pair => part.pairs(pair))
  claim has_copied(first, before, after, pair => part.pairs(pair))
}

proof fn one_more_is_taken<T: Exact>(
  steps: [Step],
  parts: [Move],
  overwriters: [List<Int>],
  first: [T],
  before: [T],
  after: [T],
) {
  require steps.size > 0

  spec earlier = steps[..steps.size - 1]
  spec step = steps[steps.size - 1]

  require lists_overlaps(overwriters, parts), may_follow(step, earlier, overwriters)
  require has_taken(earlier, parts, first, before)
  require match step {
    :direct(index) => has_copied(before, before, after, pair => parts[index].pairs(pair))
    :save(_) => identical(after, before)
    :restore(index) => has_copied(first, before, after, pair => parts[index].pairs(pair))
  }

  claim has_taken(steps, parts, first, after)

  writer = parts[step.part()]

  prove every pair: Pair {
    is_written(pair, steps, parts)
      == (is_written(pair, earlier, parts) or (step is not :save(_) and writer.pairs(pair)))
  }

  // A direct copy reads cells that nothing has overwritten yet.
  if step is :direct(_) { run_while_intact(writer, first, before, after) }
  if step is not :save(_) {
    // A write leaves every unread part's source alone.
    prove every index, part in parts {
      if stage_of(index, steps) is :unread { is_intact(part, first, after) }
    }
  }
}
