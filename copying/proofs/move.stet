// The terms and lemmas behind a move's parts.

part of move

pub spec fn any_pairs(parts: [Move], pair: Pair) -> Bool {
  any part in parts { part.pairs(pair) }
}

spec fn Move.pairs_at(self, x: Int, y: Int, pair: Pair) -> Bool {
  any_shows(@from, x, y, pair.from) and any_shows(@to, x, y, pair.to)
}

pub spec fn Move.pairs_in(self, left: Int, top: Int, width: Int, height: Int, pair: Pair) -> Bool {
  any x: Int, y: Int {
    left <= x < left + width and top <= y < top + height and @pairs_at(x, y, pair)
  }
}

pub spec fn Move.is_bounded(self) -> Bool {
  opaque
  every pair: Pair { @pairs(pair) == @pairs_in(0, 0, @width, @height, pair) }
}

// Whether it fits every buffer that the whole move does.
pub spec fn Move.fits_like(self, whole: Move) -> Bool {
  every size: Size {
    if whole.fits(size) { @fits(size) }
  }
}

pub spec fn Move.is_made_of(self, parts: [Move]) -> Bool {
  (every part in parts { part.fits_like(self) })
    and every pair: Pair { any_pairs(parts, pair) == @pairs(pair) }
}

pub spec fn Bands.is_of(self, move: Move) -> Bool { identical(@move, move) }

// Whether the pair is in one of the parts that it has given so far.
pub spec fn Bands.has_given(self, pair: Pair) -> Bool {
  @move.pairs_in(0, 0, @move.width, @top, pair)
}

proof fn part_is_cropped(whole: Move, part: Move, left: Size, top: Size) {
  require left + part.width <= whole.width, top + part.height <= whole.height
  require every x: Int, y: Int, cell: Int {
    any_shows(part.from, x, y, cell)
        == (part.has(x, y) and any_shows(whole.from, left + x, top + y, cell))
      and any_shows(part.to, x, y, cell)
        == (part.has(x, y) and any_shows(whole.to, left + x, top + y, cell))
  }

  claim part.fits_like(whole)
  claim every pair: Pair {
    part.pairs(pair) == whole.pairs_in(left, top, part.width, part.height, pair)
  }

  prove every x: Int, y: Int, pair: Pair {
    if whole.pairs_at(x, y, pair) and part.has(x - left, y - top) {
      part.pairs_at(x - left, y - top, pair)
    }
  }
}
