// The terms and lemmas behind a copy by tables.

part of scaling

spec fn Panel.row_moves(self, row: Entry, pair: Pair) -> Bool {
  any_table_lists(@columns, pair.less(@from + row.from, @to + row.to))
}

spec fn Panel.moves(self, pair: Pair) -> Bool {
  opaque
  any row in @rows { @row_moves(row, pair) }
}

spec fn Panel.lies_across(self, span: Span) -> Bool {
  every offsets: Pair {
    if any_table_lists(@columns, offsets) { span.has(offsets.to) }
  }
}

// What `has_copied` says of the one cell at the index `to`.
spec fn Panel.settles<T: Exact>(self, cell: T, before: T, to: Int, source: [T]) -> Bool {
  opaque
  is_moved_to(cell, source, to, pair => @moves(pair))
    or (identical(cell, before) and every from in 0..source.size { not @moves(Pair { from, to }) })
}

// It's enough to settle the cells in start..end, if the panel writes nowhere else.
proof fn settled_is_copied<T: Exact>(
  panel: Panel,
  start: Int,
  end: Int,
  source: [T],
  before: [T],
  after: [T],
) {
  require is_same_outside(before, after, start, end - start)
  require every at in start..end { panel.settles(after[at], before[at], at, source) }
  require every pair: Pair {
    if panel.moves(pair) and 0 <= pair.to < after.size { start <= pair.to < end }
  }

  claim has_copied(source, before, after, pair => panel.moves(pair))
}

// Whether the pair is at some column in left..right, in some row in top..bottom.
spec fn Crossing.pairs_in(self, left: Int, right: Int, top: Int, bottom: Int, pair: Pair) -> Bool {
  opaque

  claim if result { left < right and top < bottom }

  any across: Pair, down: Pair {
    is_sum(pair, @from, @to, across, down)
      and @columns.pairs_in(left, right, across)
      and @rows.pairs_in(top, bottom, down)
  }
}

proof fn rows_add_up(
  crossing: Crossing,
  left: Int,
  right: Int,
  top: Int,
  middle: Int,
  bottom: Int,
) {
  require top <= middle <= bottom
  claim every pair: Pair {
    crossing.pairs_in(left, right, top, bottom, pair)
      == (crossing.pairs_in(left, right, top, middle, pair)
        or crossing.pairs_in(left, right, middle, bottom, pair))
  }
}

spec fn Crossing.pairs_between(self, left: Int, right: Int, pair: Pair) -> Bool {
  @pairs_in(left, right, @rows.first(), @rows.end(), pair)
}

spec fn Crossing.pairs(self, pair: Pair) -> Bool {
  @pairs_between(@columns.first(), @columns.end(), pair)
}

spec fn Crossing.is_listed_by(self, tables: [Table], left: Int, right: Int) -> Bool {
  every offsets: Pair {
    any_table_lists(tables, offsets) == @columns.pairs_in(left, right, offsets)
  }
}

proof fn panel_is_rectangle(
  panel: Panel,
  crossing: Crossing,
  left: Int,
  right: Int,
  top: Int,
  bottom: Int,
) {
  require panel.from == crossing.from, panel.to == crossing.to
  require crossing.is_listed_by(panel.columns, left, right)
  require every offsets: Pair {
    any_entry_lists(panel.rows, offsets) == crossing.rows.pairs_in(top, bottom, offsets)
  }

  claim every pair: Pair {
    panel.moves(pair) == crossing.pairs_in(left, right, top, bottom, pair)
  }

  prove every pair: Pair, at: Size {
    if at < panel.rows.size and panel.row_moves(panel.rows[at], pair) {
      crossing.pairs_in(left, right, top, bottom, pair)
    }
  } by {
    down = Pair { from: panel.rows[at].from, to: panel.rows[at].to }
    prove any_entry_lists(panel.rows, down)
  }
}

// Whether the pair is at coordinates where either view's piece has a scale.
pub spec fn are_paired_by_scale(from: [Piece], to: [Piece], pair: Pair) -> Bool {
  opaque
  any source in from {
    any target in to { scaled_pieces_pair(source, target, pair) }
  }
}

spec fn scaled_pieces_pair(from: Piece, to: Piece, pair: Pair) -> Bool {
  (from.is_scaled() or to.is_scaled()) and pieces_pair(from, to, pair)
}

spec fn any_match_pairs(matches: [(Int, Int)], from: [Piece], to: [Piece], pair: Pair) -> Bool {
  opaque
  any source in 0..from.size {
    any target in 0..to.size {
      matches.has((source, target)) and scaled_pieces_pair(from[source], to[target], pair)
    }
  }
}

proof fn one_more_match(done: [(Int, Int)], here: Int, there: Int, from: [Piece], to: [Piece]) {
  require 0 <= here < from.size, 0 <= there < to.size
  claim every pair: Pair {
    any_match_pairs(done + [(here, there)], from, to, pair)
      == (any_match_pairs(done, from, to, pair) or scaled_pieces_pair(from[here], to[there], pair))
  }
}

pub proof fn scaled_or_not(
  from: [Piece],
  to: [Piece],
  unscaled_from: [Piece],
  unscaled_to: [Piece],
) {
  require are_unscaled_of(unscaled_from, from), are_unscaled_of(unscaled_to, to)
  claim every pair: Pair {
    are_paired(from, to, pair)
      == (are_paired_by_scale(from, to, pair) or are_paired(unscaled_from, unscaled_to, pair))
  }

  // The whole views pair cells just where two of their pieces do.
  paired_by_pieces(from, to)

  // So do their unscaled pieces, which are the rest of the right side.
  paired_by_pieces(unscaled_from, unscaled_to)
}

pub spec fn are_unscaled_of(kept: [Piece], pieces: [Piece]) -> Bool {
  (every piece in kept { pieces.has(piece) })
    and every piece in pieces { piece.is_scaled() or kept.has(piece) }
}
