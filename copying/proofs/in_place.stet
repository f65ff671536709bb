// The terms and lemmas behind a copy in place.

part of in_place

// A copy from one slice of the buffer to another is a copy within the whole.
proof fn copied_across<T: Exact>(
  move: Move,
  starts: Starts,
  sources: Int,
  targets: Int,
  before: [T],
  after: [T],
) {
  require 0 <= sources <= before.size - starts.source,
    is_same_outside(before, after, starts.target, targets)
  require every pair: Pair {
    if move.pairs(pair) and 0 <= pair.from < before.size and 0 <= pair.to < before.size {
      0 <= pair.from - starts.source < sources and 0 <= pair.to - starts.target < targets
    }
  }

  spec source = before[starts.source..][..sources]
  spec was = before[starts.target..][..targets]
  spec now = after[starts.target..][..targets]

  require has_copied(
    source,
    was,
    now,
    pair => are_paired(move.from, move.to, starts.added_to(pair)),
  )

  claim has_copied(before, before, after, pair => move.pairs(pair))

  prove every pair: Pair {
    starts.added_to(pair.less(starts.source, starts.target)) == pair
  }
}

// Whether each coordinate has a place among `size` cells.
spec fn has_slots(move: Move, slots: [Piece], size: Int) -> Bool {
  (every x: Int, y: Int {
    if move.has(x, y) {
      any slot: Int { any_shows(slots, x, y, slot) }
    }
  })
    and every x: Int, y: Int, slot: Int {
      if any_shows(slots, x, y, slot) { move.has(x, y) and slot < size }
    }
}

// Whether it has what the move's source shows of these cells.
spec fn Saved.holds(self, move: Move, source: [T]) -> Bool {
  opaque

  claim if result { has_slots(move, @pieces, @cells.size) }

  has_slots(move, @pieces, @cells.size) and every x: Int, y: Int, slot: Size {
    if slot < @cells.size and any_shows(@pieces, x, y, slot) {
      any cell in 0..source.size {
        any_shows(move.from, x, y, cell) and identical(@cells[slot], source[cell])
      }
    }
  }
}

proof fn copied_aside<T: Plain>(move: Move, source: [T], before: [T], saved: Saved<T>) {
  require move.fits(source.size),
    is_unshared(saved.pieces),
    has_slots(move, saved.pieces, before.size)
  require has_copied(source, before, saved.cells, pair => are_paired(move.from, saved.pieces, pair))
  claim saved.holds(move, source)

  prove every x: Int, y: Int, cell: Int, slot: Int {
    if any_shows(move.from, x, y, cell) and any_shows(saved.pieces, x, y, slot) {
      are_paired(move.from, saved.pieces, Pair { from: cell, to: slot })
    }
  }

  unfold saved.holds(move, source)
}

proof fn copied_back<T: Plain>(move: Move, source: [T], saved: Saved<T>, before: [T], after: [T]) {
  require move.fits(source.size), saved.holds(move, source)
  require has_copied(saved.cells, before, after, pair => are_paired(saved.pieces, move.to, pair))
  claim has_copied(source, before, after, pair => move.pairs(pair))

  prove every slot: Size, to: Int {
    if slot < saved.cells.size and are_paired(saved.pieces, move.to, Pair { from: slot, to }) {
      is_moved_to(saved.cells[slot], source, to, pair => move.pairs(pair))
    }
  }

  prove every from: Int, to: Int {
    if move.pairs(Pair { from, to }) {
      any slot in 0..saved.cells.size { are_paired(saved.pieces, move.to, Pair { from: slot, to }) }
    }
  } by {
    target_has_a_slot(move, source.size, saved.pieces, saved.cells.size, Pair { from, to })
  }
}

proof fn target_has_a_slot(move: Move, size: Int, slots: [Piece], count: Int, pair: Pair) {
  require move.fits(size), has_slots(move, slots, count), move.pairs(pair)
  claim any slot in 0..count { are_paired(slots, move.to, Pair { from: slot, to: pair.to }) }

  prove every x: Int, y: Int, slot: Int {
    if any_shows(slots, x, y, slot) and any_shows(move.to, x, y, pair.to) {
      are_paired(slots, move.to, Pair { from: slot, to: pair.to })
    }
  }
}

spec fn lists_overlaps(overwriters: [List<Int>], parts: [Move]) -> Bool {
  overwriters.size == parts.size and every reader, source in parts {
    every writer, target in parts {
      if reader != writer and overlap(source.from, target.to) { overwriters[reader].has(writer) }
    }
  }
}

// Whether the move's source cells are still as they were at first.
spec fn is_intact<T: Exact>(move: Move, first: [T], cells: [T]) -> Bool {
  cells.size == first.size and every at, cell in cells {
    if has_cell(move.from, at) { identical(cell, first[at]) }
  }
}

spec fn is_written(pair: Pair, steps: [Step], parts: [Move]) -> Bool {
  any index, part in parts { stage_of(index, steps) is :written and part.pairs(pair) }
}

// The parts that are written have copied the cells as they were at first, and the unread ones still
// can.
spec fn has_taken<T: Exact>(steps: [Step], parts: [Move], first: [T], cells: [T]) -> Bool {
  opaque

  claim if steps.is_empty() and identical(cells, first) { result }
  claim every index, part in parts {
    if result and stage_of(index, steps) is :unread { is_intact(part, first, cells) }
  }

  has_copied(first, first, cells, pair => is_written(pair, steps, parts))
    and every index, part in parts {
      if stage_of(index, steps) is :unread { is_intact(part, first, cells) }
    }
}

proof fn saved_while_intact<T: Plain>(saved: Saved<T>, part: Move, first: [T], cells: [T]) {
  require saved.holds(part, cells), is_intact(part, first, cells)
  claim saved.holds(part, first)
}

proof fn run_while_intact<T: Exact>(part: Move, first: [T], before: [T], after: [T]) {
  require is_intact(part, first, before),
    has_copied(before, before, after, pair => part.pairs(pair))
  claim has_copied(first, before, after, pair => part.pairs(pair))
}

proof fn one_more_is_taken<T: Exact>(
  steps: [Step],
  parts: [Move],
  overwriters: [List<Int>],
  first: [T],
  before: [T],
  after: [T],
) {
  require steps.size > 0

  spec earlier = steps[..steps.size - 1]
  spec step = steps[steps.size - 1]

  require lists_overlaps(overwriters, parts), may_follow(step, earlier, overwriters)
  require has_taken(earlier, parts, first, before)
  require match step {
    :direct(index) => has_copied(before, before, after, pair => parts[index].pairs(pair))
    :save(_) => identical(after, before)
    :restore(index) => has_copied(first, before, after, pair => parts[index].pairs(pair))
  }

  claim has_taken(steps, parts, first, after)

  writer = parts[step.part()]

  prove every pair: Pair {
    is_written(pair, steps, parts)
      == (is_written(pair, earlier, parts) or (step is not :save(_) and writer.pairs(pair)))
  }

  // A direct copy reads cells that nothing has overwritten yet.
  if step is :direct(_) { run_while_intact(writer, first, before, after) }
  if step is not :save(_) {
    // A write leaves every unread part's source alone.
    prove every index, part in parts {
      if stage_of(index, steps) is :unread { is_intact(part, first, after) }
    }
  }
}
