// Divides the coordinates that two axes both cover into runs.

part proofs/runs

import ../formula/axis { Axis, Blocks, plus }
import ../formula/steps { divides }
import ./nest { Loop, Pair, once, sheet_reaches }

// Equal runs along one direction, at equal distances. `from` and `to` are the first one's offsets.
pub data Runs { from: Int, to: Int, within: Loop, between: Loop }

pub spec fn Runs.moves(self, offsets: Pair) -> Bool {
  sheet_reaches(@between, @within, offsets.less(@from, @to))
}

// The same direction of a source and a target.
pub data Axes { from: Axis, to: Axis }

pub fn Axes.first(self) -> Int { max(@from.first, @to.first) }
pub fn Axes.end(self) -> Int { min(@from.end, @to.end) }

pub spec fn Axes.pairs_at(self, at: Int, offsets: Pair) -> Bool {
  @from.meaning(at) == offsets.from and @to.meaning(at) == offsets.to
}

pub spec fn Axes.pairs_in(self, first: Int, end: Int, offsets: Pair) -> Bool {
  any at in first..end { @pairs_at(at, offsets) }
}

// Whether some coordinate has these two offsets.
pub spec fn Axes.pairs(self, offsets: Pair) -> Bool {
  @pairs_in(max(@from.first, @to.first), min(@from.end, @to.end), offsets)
}

// One of the axes has a gap at `at`. This returns the next seam in that one, or else `end`.
pub fn Axes.gap_end(self, at: Int, end: Int) -> Int {
  proved require at < end, @from.meaning(at) is none or @to.meaning(at) is none
  claim at < result <= end
  claim every gap in at..result { @from.meaning(gap) is none or @to.meaning(gap) is none }

  if @from.offset(at) is none { @from.next_seam(at, end) } else { @to.next_seam(at, end) }
}

// The one run of two even axes, if they meet.
pub inline fn only_run(from: Axis, to: Axis) -> Runs? {
  claim every offsets: Pair {
    if result is some(run) { run.moves(offsets) == Axes { from, to }.pairs(offsets) }
  }

  (first, end) = (max(from.first, to.first), min(from.end, to.end))
  if from.form is not :even or to.form is not :even or first >= end { return none }

  run = Runs {
    from: from.base + (first - from.first) * from.stride,
    to: to.base + (first - to.first) * to.stride,
    within: Loop { count: end - first, from: from.stride, to: to.stride },
    between: once,
  }

  proof once_leads_nowhere_else(Axes { from, to })
  proof runs_stand_for_coordinates(run, Axes { from, to }, first, end)
  run
}

// Gives the runs of two axes. A tile or repeat whose side is at least `large_tile_side` gets runs
// of its own if smaller ones divide it.
pub type Walk { large_tile_side: Int, stretch: Stretch, rests: List<Rest> }

// The blocks of the coarser axis that are left, from the coordinate `at` on.
type Rest { axes: Axes, at: Int }

spec fn Rest.owes(self, offsets: Pair) -> Bool {
  @axes.pairs_in(@at, min(@axes.from.end, @axes.to.end), offsets)
}

// Whether these offsets are in the runs that are still to come.
pub spec fn Walk.owes(self, offsets: Pair) -> Bool {
  opaque
  @stretch.owes(offsets) or any rest in @rests { rest.owes(offsets) }
}

pub inline fn Walk.new(take axes: Axes, large_tile_side: Int) -> Walk {
  claim every offsets: Pair { result.owes(offsets) == axes.pairs(offsets) }

  var rests = List<Rest>()
  stretch = begin(axes, large_tile_side, edit rests)
  Walk { large_tile_side, stretch, rests }
}

pub fn Walk.next(edit self) -> Runs? {
  claim every offsets: Pair {
    (old self).owes(offsets) == (result is some(runs) and (runs.moves(offsets) or @owes(offsets)))
  }

  claim every offsets: Pair {
    if result is none { not @owes(offsets) }
  }

  loop {
    invariant every offsets: Pair { @owes(offsets) == (old self).owes(offsets) }

    if @stretch.next() is some(runs) { return runs }

    rest = try @rests.pop()
    if next_block(rest, edit @rests) is some(block) {
      @stretch = begin(block, @large_tile_side, edit @rests)
    }
  }
}

// Returns a stretch of all that the axes pair up, or else an empty one, and leaves them in `rests`.
inline fn begin(take axes: Axes, large_tile_side: Int, edit rests: List<Rest>) -> Stretch {
  claim every offsets: Pair {
    (result.owes(offsets) or any rest in rests { rest.owes(offsets) })
      == (axes.pairs(offsets) or any rest in old rests { rest.owes(offsets) })
  }

  if not axes.wraps_tiles() and not axes.is_subdivided(large_tile_side) { return Stretch(axes) }

  rests.push(Rest { axes, at: axes.first() })
  Stretch { axes }
}

// Cuts off the first of the blocks, and leaves any others in `rests`.
fn next_block(take rest: Rest, edit rests: List<Rest>) -> Axes? {
  claim every offsets: Pair {
    ((result is some(block) and block.pairs(offsets)) or any left in rests { left.owes(offsets) })
      == (rest.owes(offsets) or any left in old rests { left.owes(offsets) })
  }

  (low, end) = (rest.at, rest.axes.end())
  high = min(rest.axes.coarse().next_edge(low + 1), end)
  block = rest.axes.cropped(low, high)
  if high < end { rests.push(Rest { ..rest, at: high }) }
  block
}

fn Axes.cropped(self, low: Int, high: Int) -> Axes? {
  claim every offsets: Pair {
    (result is some(kept) and kept.pairs(offsets)) == @pairs_in(low, high, offsets)
  }

  Axes { from: try @from.cropped(low, high), to: try @to.cropped(low, high) }
}

fn Axes.coarse(self) -> read Axis {
  if @from.period() > @to.period() { @from } else { @to }
}

// Whether the coarser axis is a tiled one that wraps around. Neighboring tiles only merge into one
// run if each side of the seam is planned by itself.
fn Axes.wraps_tiles(self) -> Bool {
  :blocks(Blocks { period, inner, .. }) = @coarse().form else return false
  size = @end() - @first()
  size < 2 * period and inner.stride != 0 and 1 < inner.period() <= size / 2
}

// Whether the coarser axis has large blocks, which each hold cycles of smaller ones. Those may be
// the other axis's. They may also be its own, as when wallpaper wraps around. A block that's
// planned by itself has ragged ends of its own, which only pays if it holds four cycles or more.
fn Axes.is_subdivided(self, large_tile_side: Int) -> Bool {
  :blocks(blocks) = @coarse().form else return false
  size = @end() - @first()
  own_period = if size < 2 * blocks.period { blocks.inner.period() } else { 1 }
  fine_period = max(min(@from.period(), @to.period()), own_period)
  blocks.period >= large_tile_side and 1 < fine_period <= min(size, blocks.period) / 4
}

// The pattern of runs comes round again after a common multiple of the two periods, so only the
// first cycle and the ragged ends are walked.
type Stretch { axes: Axes, head: Leg = Leg {}, cycle: Leg = Leg {}, tail: Leg = Leg {} }

// The coordinates in at..end, each of which stands for one in every pass of `between`.
type Leg { at: Int = 0, end: Int = 0, between: Loop = once }

spec fn Stretch.owes(self, offsets: Pair) -> Bool {
  @head.owes(@axes, offsets) or @cycle.owes(@axes, offsets) or @tail.owes(@axes, offsets)
}

spec fn Leg.owes(self, axes: Axes, offsets: Pair) -> Bool {
  any at in @at..@end { axes.leads_to(at, @between, offsets) }
}

spec fn Axes.leads_to(self, at: Int, between: Loop, offsets: Pair) -> Bool {
  @from.meaning(at) is some(from)
    and @to.meaning(at) is some(to)
    and between.reaches(offsets.less(from, to))
}

inline fn Stretch.new(take axes: Axes) -> Stretch {
  claim every offsets: Pair { result.owes(offsets) == axes.pairs(offsets) }

  (first, end) = (axes.first(), axes.end())
  cycle = axes.first_cycle() else return Stretch { axes, head: Leg { at: first, end } }
  tail = Leg { at: cycle.at + cycle.between.count * (cycle.end - cycle.at), end }
  Stretch { axes, head: Leg { at: first, end: cycle.at }, cycle, tail }
}

// Returns none unless there are blocks, and room for two cycles of them. A scale has no cycles.
fn Axes.first_cycle(self) -> Leg? {
  claim if result is some(cycle) {
    end = cycle.at + cycle.between.count * (cycle.end - cycle.at)
    @first() <= cycle.at <= end <= @end() and every offsets: Pair {
      cycle.owes(self, offsets) == @pairs_in(cycle.at, end, offsets)
    }
  }

  if @from.form is :even and @to.form is :even { return none }
  if @from.form is :scaled(_) or @to.form is :scaled(_) { return none }

  // Starting at the edge of a block means that no run is cut in two by the end of a cycle.
  start = @coarse().next_edge(@first())
  length = try common_multiple(@from.period(), @to.period())
  if length > (@end() - start) / 2 { return none }

  between = Loop {
    count: (@end() - start) / length,
    from: length / @from.period() * @from.stride,
    to: length / @to.period() * @to.stride,
  }

  proof first_cycle_stands_for_all(self, start, length, between)
  Leg { at: start, end: start + length, between }
}

fn common_multiple(one: Int, other: Int) -> Int? {
  require one > 0, other > 0
  claim if result is some(both) { both > 0 and divides(one, both) and divides(other, both) }

  unit = one.gcd(other)
  (one / unit).checked_mul(other)
}

inline fn Stretch.next(edit self) -> Runs? {
  claim every offsets: Pair {
    (old self).owes(offsets) == ((result is some(runs) and runs.moves(offsets)) or @owes(offsets))
  }

  claim every offsets: Pair {
    if result is none { not @owes(offsets) }
  }

  @head.next(@axes) else @cycle.next(@axes) else @tail.next(@axes)
}

inline fn Leg.next(edit self, axes: Axes) -> Runs? {
  claim every offsets: Pair {
    (old self).owes(axes, offsets)
      == ((result is some(runs) and runs.moves(offsets)) or @owes(axes, offsets))
  }

  claim if result is none { @at >= @end }

  while @at < @end {
    if axes.from.offset(@at) is some(from) and axes.to.offset(@at) is some(to) {
      return @take_runs(axes, from, to)
    }

    @at = axes.gap_end(@at, @end)
  }

  none
}

// `from` and `to` are the offsets of the coordinate that the leg has come to.
fn Leg.take_runs(edit self, axes: Axes, from: Int, to: Int) -> Runs {
  proved require @at < @end, axes.from.meaning(@at) == from, axes.to.meaning(@at) == to
  claim every offsets: Pair {
    (old self).owes(axes, offsets) == (result.moves(offsets) or @owes(axes, offsets))
  }

  first = @at
  @at = min(@end, min(axes.from.run_end(first), axes.to.run_end(first)))
  count = @at - first
  within = if count == 1 {
    once
  } else {
    Loop { count, from: axes.from.step(), to: axes.to.step() }
  }

  runs = Runs { from, to, within, between: @between }

  proof runs_stand_for_coordinates(runs, axes, first, @at)
  runs
}
