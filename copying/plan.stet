// Turns a copy between two views of the same size into nests of loops.

part proofs/plan

import ../formula/piece { Piece, any_shows }
import ../formula/span { Span }
import ../overlap/areas { Area, Sweep }
import ./nest { Nest, Pair, is_moved, sheet_is_reached, sheet_passes }
import ./runs { Axes, Runs, Walk, only_run }

// What a copy means: whether the two views show these two cells at the same coordinates.
pub spec fn are_paired(from: [Piece], to: [Piece], pair: Pair) -> Bool {
  opaque
  any x: Int, y: Int {
    any_shows(from, x, y, pair.from) and any_shows(to, x, y, pair.to)
  }
}

// Gives ordered nests, which between them pair up the two views' cells once each. A tile or repeat
// whose side is at least `large_tile_side` gets nests of its own if smaller ones divide it.
pub type Plan {
  from: [Piece],
  to: [Piece],
  large_tile_side: Int,
  matches: Matches,
  current: CrossingPlan? = none,
}

// Whether the pair is in the nests that are still to come.
pub spec fn Plan.owes(self, pair: Pair) -> Bool {
  opaque
  (@current is some(crossing) and crossing.owes(pair)) or @matches.owe(@from, @to, pair)
}

pub inline fn Plan.new(from: [Piece], to: [Piece], large_tile_side: Int) -> Plan {
  claim every pair: Pair { result.owes(pair) == are_paired(from, to, pair) }

  proof paired_by_pieces(from, to)
  Plan { from, to, large_tile_side, matches: Matches(from, to) }
}

pub fn Plan.next(edit self) -> Nest? {
  claim if result is some(nest) { nest.goes_forward() }
  claim every pair: Pair {
    (old self).owes(pair) == (result is some(nest) and (nest.moves(pair) or @owes(pair)))
  }

  loop {
    invariant every pair: Pair { @owes(pair) == (old self).owes(pair) }

    if edit @current is some(crossing) and crossing.next() is some(nest) { return nest }

    (source, target) = try @matches.next()
    if only_nest(@from[source], @to[target]) is some(nest) { return nest }
    @current = CrossingPlan(@from[source], @to[target], @large_tile_side)
  }
}

// Most small copies have no blocks, and are planned sooner without a CrossingPlan.
inline fn only_nest(from: Piece, to: Piece) -> Nest? {
  claim if result is some(nest) {
    nest.goes_forward() and every pair: Pair { nest.moves(pair) == pieces_pair(from, to, pair) }
  }

  nest_of(
    from.layout.start,
    to.layout.start,
    try only_run(from.x, to.x),
    try only_run(from.y, to.y),
  )
}

// `from` and `to` are where the two rasters start.
inline fn nest_of(from: Int, to: Int, x: Runs, y: Runs) -> Nest {
  claim result.goes_forward()
  claim every pair: Pair {
    result.moves(pair) == any across: Pair, down: Pair {
      is_sum(pair, from, to, across, down) and x.moves(across) and y.moves(down)
    }
  }

  nest = Nest {
    from: from + x.from + y.from,
    to: to + x.to + y.to,
    loops: [x.within, x.between, y.within, y.between],
  }

  proof nest_joins_runs(nest, from, to, x, y)
  nest.ordered()
}

// The indexes of a source's piece and a target's that may cover the same coordinates. If either
// view has just one piece, it's matched with each of the other's, and nothing is allocated.
pub type Matches { sweep: Sweep?, source: Size = 0, target: Size = 0, sources: Size, targets: Size }

pub spec fn Matches.has(self, source: Int, target: Int) -> Bool {
  if @sweep is some(sweep) { return sweep.owes(source, target) }

  source < @sources
    and 0 <= target < @targets
    and (source > @source or (source == @source and target >= @target))
}

spec fn Matches.owe(self, from: [Piece], to: [Piece], pair: Pair) -> Bool {
  any source in 0..from.size {
    any target in 0..to.size {
      @has(source, target) and pieces_pair(from[source], to[target], pair)
    }
  }
}

pub inline fn Matches.new(from: [Piece], to: [Piece]) -> Matches {
  claim every source in 0..from.size {
    every target in 0..to.size {
      if pieces_meet(from[source], to[target]) { result.has(source, target) }
    }
  }

  sweep = if from.size == 1 or to.size == 1 {
    none
  } else {
    some(Sweep(from.map(area_of), to.map(area_of)))
  }

  Matches { sweep, sources: from.size, targets: to.size }
}

pub fn Matches.next(edit self) -> (Int, Int)? {
  claim every source: Int, target: Int {
    (old self).has(source, target)
      == (result is some(both) and (both == (source, target) or @has(source, target)))
  }

  if edit @sweep is some(sweep) { return sweep.next() }
  if @target >= @targets { (@source, @target) = (@source + 1, 0) }
  if @source >= @sources or @targets == 0 { return none }

  @target += 1
  (Int(@source), @target - 1)
}

fn area_of(piece: Piece) -> Area {
  Area {
    x: Span { low: piece.x.first, high: piece.x.end - 1 },
    y: Span { low: piece.y.first, high: piece.y.end - 1 },
  }
}

// The plan for one crossing, which is the coordinates that two pieces both cover. It gives a nest
// for each of the runs down with each of the runs across.
type CrossingPlan {
  from: Int,
  to: Int,
  x: Axes,
  large_tile_side: Int,
  rows: Walk,
  band: Band? = none,
}

// Some runs down, and the runs across that they have yet to be joined with.
type Band { down: Runs, columns: Walk }

spec fn CrossingPlan.owes(self, pair: Pair) -> Bool {
  opaque
  any across: Pair, down: Pair {
    is_sum(pair, @from, @to, across, down) and @owes_both(across, down)
  }
}

spec fn CrossingPlan.owes_both(self, across: Pair, down: Pair) -> Bool {
  (@rows.owes(down) and @x.pairs(across))
    or (@band is some(band) and band.down.moves(down) and band.columns.owes(across))
}

inline fn CrossingPlan.new(from: Piece, to: Piece, large_tile_side: Int) -> CrossingPlan {
  claim every pair: Pair { result.owes(pair) == pieces_pair(from, to, pair) }

  (x, y) = (Axes { from: from.x, to: to.x }, Axes { from: from.y, to: to.y })
  CrossingPlan {
    from: from.layout.start,
    to: to.layout.start,
    x,
    large_tile_side,
    rows: Walk(y, large_tile_side),
  }
}

fn CrossingPlan.next(edit self) -> Nest? {
  claim if result is some(nest) { nest.goes_forward() }
  claim every pair: Pair {
    (old self).owes(pair) == (result is some(nest) and (nest.moves(pair) or @owes(pair)))
  }

  (across, down) = try @next_runs()
  nest_of(@from, @to, across, down)
}

inline fn CrossingPlan.next_runs(edit self) -> (Runs, Runs)? {
  claim @from == old @from and @to == old @to
  claim every across: Pair, down: Pair {
    (old self).owes_both(across, down)
      == (result is some((x, y))
        and ((x.moves(across) and y.moves(down)) or @owes_both(across, down)))
  }

  loop {
    invariant every across: Pair, down: Pair {
      @owes_both(across, down) == (old self).owes_both(across, down)
    }

    if edit @band is some(band) and band.columns.next() is some(across) {
      return (across, band.down)
    }

    down = try @rows.next()
    @band = Band { down, columns: Walk(@x, @large_tile_side) }
  }
}
