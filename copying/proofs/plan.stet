// Lemmas about plans.

part of plan

pub spec fn is_sum(pair: Pair, from: Int, to: Int, across: Pair, down: Pair) -> Bool {
  pair.from == from + across.from + down.from and pair.to == to + across.to + down.to
}

pub spec fn pieces_pair(from: Piece, to: Piece, pair: Pair) -> Bool {
  opaque

  claim if result { pieces_meet(from, to) }

  any across: Pair, down: Pair {
    is_sum(pair, from.layout.start, to.layout.start, across, down)
      and Axes { from: from.x, to: to.x }.pairs(across)
      and Axes { from: from.y, to: to.y }.pairs(down)
  }
}

pub spec fn pieces_meet(from: Piece, to: Piece) -> Bool {
  max(from.x.first, to.x.first) < min(from.x.end, to.x.end)
    and max(from.y.first, to.y.first) < min(from.y.end, to.y.end)
}

proof fn paired_by_axes(from: Piece, to: Piece) {
  claim every pair: Pair, x: Int, y: Int {
    if from.shows(x, y, pair.from) and to.shows(x, y, pair.to) { pieces_pair(from, to, pair) }
  } by {
    across = Pair { from: from.x.meaning(x) else 0, to: to.x.meaning(x) else 0 }
    down = Pair { from: from.y.meaning(y) else 0, to: to.y.meaning(y) else 0 }
    prove Axes { from: from.x, to: to.x }.pairs(across)
      and Axes { from: from.y, to: to.y }.pairs(down)
  }

  claim every pair: Pair {
    if pieces_pair(from, to, pair) {
      any x: Int, y: Int { from.shows(x, y, pair.from) and to.shows(x, y, pair.to) }
    }
  }
}

pub proof fn paired_by_pieces(from: [Piece], to: [Piece]) {
  claim every pair: Pair {
    are_paired(from, to, pair) == any source in from {
      any target in to { pieces_pair(source, target, pair) }
    }
  }

  prove every source: Piece, target: Piece, pair: Pair {
    pieces_pair(source, target, pair) == any x: Int, y: Int {
      source.shows(x, y, pair.from) and target.shows(x, y, pair.to)
    }
  } by {
    paired_by_axes(source, target)
  }
}

proof fn nest_joins_runs(nest: Nest, from: Int, to: Int, x: Runs, y: Runs) {
  require nest.from == from + x.from + y.from, nest.to == to + x.to + y.to
  require nest.loops == [x.within, x.between, y.within, y.between]
  claim every pair: Pair, across: Pair, down: Pair {
    if is_sum(pair, from, to, across, down) and x.moves(across) and y.moves(down) {
      nest.moves(pair)
    }
  } by {
    (second, first) = sheet_passes(x.between, x.within, across.less(x.from, x.to))
    (fourth, third) = sheet_passes(y.between, y.within, down.less(y.from, y.to))
    is_moved(nest, [first, second, third, fourth], pair)
  }

  claim every pair: Pair {
    if nest.moves(pair) {
      any across: Pair, down: Pair {
        is_sum(pair, from, to, across, down) and x.moves(across) and y.moves(down)
      }
    }
  } by {
    at = nest.passes_to(pair)
    prove is_sum(pair, from, to, offsets_in(x, at[0], at[1]), offsets_in(y, at[2], at[3]))
  }
}

spec fn offsets_in(runs: Runs, within: Int, between: Int) -> Pair {
  claim if 0 <= within < runs.within.count and 0 <= between < runs.between.count {
    runs.moves(result)
  }

  offsets =
    Pair { from: runs.from, to: runs.to }.back(runs.within, -within).back(runs.between, -between)
  sheet_is_reached(runs.between, runs.within, between, within, offsets.less(runs.from, runs.to))
  offsets
}
