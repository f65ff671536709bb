// The terms and lemmas behind cells that are set aside.

part of aside

// Whether each coordinate has a place among `size` cells.
spec fn has_slots(move: Move, slots: [Piece], size: Int) -> Bool {
  (every x: Int, y: Int {
    if move.has(x, y) {
      any slot: Int { any_shows(slots, x, y, slot) }
    }
  })
    and every x: Int, y: Int, slot: Int {
      if any_shows(slots, x, y, slot) { move.has(x, y) and slot < size }
    }
}

// Whether it has what the move's source shows of these cells.
pub spec fn Saved.holds(self, move: Move, source: [T]) -> Bool {
  opaque

  claim if result { has_slots(move, @pieces, @cells.size) }

  has_slots(move, @pieces, @cells.size) and every x: Int, y: Int, slot: Size {
    if slot < @cells.size and any_shows(@pieces, x, y, slot) {
      any cell in 0..source.size {
        any_shows(move.from, x, y, cell) and identical(@cells[slot], source[cell])
      }
    }
  }
}

proof fn copied_aside<T: Plain>(move: Move, source: [T], before: [T], saved: Saved<T>) {
  require move.fits(source.size),
    is_unshared(saved.pieces),
    has_slots(move, saved.pieces, before.size)
  require has_copied(source, before, saved.cells, pair => are_paired(move.from, saved.pieces, pair))
  claim saved.holds(move, source)

  prove every x: Int, y: Int, cell: Int, slot: Int {
    if any_shows(move.from, x, y, cell) and any_shows(saved.pieces, x, y, slot) {
      are_paired(move.from, saved.pieces, Pair { from: cell, to: slot })
    }
  }

  unfold saved.holds(move, source)
}

proof fn copied_back<T: Plain>(move: Move, source: [T], saved: Saved<T>, before: [T], after: [T]) {
  require move.fits(source.size), saved.holds(move, source)
  require has_copied(saved.cells, before, after, pair => are_paired(saved.pieces, move.to, pair))
  claim has_copied(source, before, after, pair => move.pairs(pair))

  prove every slot: Size, to: Int {
    if slot < saved.cells.size and are_paired(saved.pieces, move.to, Pair { from: slot, to }) {
      is_moved_to(saved.cells[slot], source, to, pair => move.pairs(pair))
    }
  }

  prove every from: Int, to: Int {
    if move.pairs(Pair { from, to }) {
      any slot in 0..saved.cells.size { are_paired(saved.pieces, move.to, Pair { from: slot, to }) }
    }
  } by {
    target_has_a_slot(move, source.size, saved.pieces, saved.cells.size, Pair { from, to })
  }
}

proof fn target_has_a_slot(move: Move, size: Int, slots: [Piece], count: Int, pair: Pair) {
  require move.fits(size), has_slots(move, slots, count), move.pairs(pair)
  claim any slot in 0..count { are_paired(slots, move.to, Pair { from: slot, to: pair.to }) }

  prove every x: Int, y: Int, slot: Int {
    if any_shows(slots, x, y, slot) and any_shows(move.to, x, y, pair.to) {
      are_paired(slots, move.to, Pair { from: slot, to: pair.to })
    }
  }
}
