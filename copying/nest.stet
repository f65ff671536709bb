// Four nested loops that copy one part of a view.

part proofs/nest

import ../formula/span { Span }

// The distance between two addresses.
pub type Stride = Int where -(1 << 56) <= it <= 1 << 56

// Each of its `count` passes moves on by `from` cells in the source and `to` cells in the target.
pub data Loop { count: Size, from: Stride, to: Stride }

pub type Level = Int where 0 <= it < 4

pub const once = Loop { count: 1, from: 0, to: 0 }

// `from` and `to` are the first cell's addresses. The innermost loop comes first, and one trip
// through it is a run.
pub data Nest { from: Int, to: Int, loops: [Loop; 4] }

// An address in the source and one in the target, or two offsets from such addresses.
pub spec data Pair { from: Int, to: Int }

pub spec fn Pair.less(self, from: Int, to: Int) -> Pair {
  Pair { from: @from - from, to: @to - to }
}

// Goes back by some passes of a loop.
pub spec fn Pair.back(self, each: Loop, passes: Int) -> Pair {
  @less(passes * each.from, passes * each.to)
}

pub spec fn Loop.lands(self, pass: Int, offsets: Pair) -> Bool {
  0 <= pass < @count and offsets.from == pass * @from and offsets.to == pass * @to
}

// Whether one of the loop's passes is this far from its first.
pub spec fn Loop.reaches(self, offsets: Pair) -> Bool {
  opaque
  any pass in 0..@count { @lands(pass, offsets) }
}

// The same for two nested loops, which make a sheet.
pub spec fn sheet_reaches(inner: Loop, outer: Loop, offsets: Pair) -> Bool {
  opaque
  any pass in 0..outer.count { inner.reaches(offsets.back(outer, pass)) }
}

pub spec fn loops_reach(loops: [Loop; 4], offsets: Pair) -> Bool {
  opaque
  any fourth in 0..loops[3].count {
    any third in 0..loops[2].count {
      sheet_reaches(loops[0], loops[1], offsets.back(loops[3], fourth).back(loops[2], third))
    }
  }
}

// What a nest means: whether it copies the cell at `pair.from` to `pair.to`.
pub spec fn Nest.moves(self, pair: Pair) -> Bool { loops_reach(@loops, pair.less(@from, @to)) }

pub spec fn any_moves(nests: [Nest], pair: Pair) -> Bool {
  any nest in nests { nest.moves(pair) }
}

pub spec fn Nest.is_same_copy(self, other: Nest) -> Bool {
  every pair: Pair { @moves(pair) == other.moves(pair) }
}

pub spec fn Nest.goes_forward(self) -> Bool {
  every each in @loops { each.to >= 0 }
}

pub spec fn all_go_forward(nests: [Nest]) -> Bool {
  every nest in nests { nest.goes_forward() }
}

// How many cells it copies.
pub fn Nest.size(self) -> Int {
  @loops[0].count * @loops[1].count * @loops[2].count * @loops[3].count
}

// The lowest and highest addresses that an ordered nest writes.
pub fn Nest.targets(self) -> Span {
  claim every pair: Pair {
    if @goes_forward() and @moves(pair) { result.has(pair.to) }
  } by {
    last_pass_is_highest(self, pair)
  }

  Span { low: @to, high: @to + @loops.sum(each => (each.count - 1) * each.to) }
}

// The same loops, starting further on in each buffer.
pub fn Nest.moved(self, from: Int, to: Int) -> Nest {
  Nest { ..self, from: @from + from, to: @to + to }
}

// Whether the pair is moved in the passes first..end of one of the loops.
pub spec fn Nest.moves_in(self, level: Level, first: Int, end: Int, pair: Pair) -> Bool {
  any pass in first..end { @moves_at(level, pass, pair) }
}

pub spec fn Nest.moves_at(self, level: Level, pass: Int, pair: Pair) -> Bool {
  loops_reach(without_loop(@loops, level), pair.less(@from, @to).back(@loops[level], pass))
}

// The nest with just `count` passes of one of its loops.
pub fn Nest.passes(self, level: Level, first: Int, count: Int) -> Nest {
  claim if @goes_forward() { result.goes_forward() }
  claim every pair: Pair {
    result.moves(pair) == @moves_in(level, first, first + count, pair)
  } by {
    some_passes(self, result, level, first, pair)
  }

  each = @loops[level]
  var part = @moved(first * each.from, first * each.to)
  part.loops[level] = if count == 1 { once } else { Loop { ..each, count } }
  part
}

// A nest that copies the same cells, but goes forward through the target, with the shortest strides
// innermost. A loop that just carries on from the one inside it is merged into that one.
pub fn Nest.ordered(self) -> Nest {
  claim result.is_same_copy(self) and result.goes_forward()

  var nest = self, used = 0
  for next in 0..4 {
    // No step here changes which cells are paired.
    invariant used <= next and nest.is_same_copy(self)
    invariant every level in 0..next { nest.loops[level].to >= 0 }

    if nest.loops[next].count == 1 {
      nest.clear_loop(next)
      continue
    }

    if nest.loops[next].to < 0 { nest.reverse_loop(next) }
    if used < next { nest.swap_loops(used, next) }
    for level in reverse 0..used {
      invariant nest.is_same_copy(self)

      if nest.loops[level].to > nest.loops[level + 1].to { nest.swap_loops(level, level + 1) }
    }

    used += 1
  }

  for level in reverse 1..used {
    invariant nest.is_same_copy(self) and nest.goes_forward()

    if nest.loops[level].carries_on_from(nest.loops[level - 1]) {
      nest.merge_loop(level)
      for outer in level..3 { nest.swap_loops(outer, outer + 1) }
    }
  }

  nest
}

// If some outer loop has a shorter stride in the source than the run does, returns the same copy
// with that loop second, and going forward through the source.
pub fn Nest.as_transposition(self) -> Nest? {
  claim if result is some(crossed) { crossed.is_same_copy(self) }

  if @loops[0].from.abs() <= 1 { return none }

  var closest = 0
  for level, each in @loops {
    if each.from != 0 and each.from.abs() < @loops[closest].from.abs() { closest = level }
  }

  if closest == 0 { return none }

  var nest = self
  nest.swap_loops(1, closest)
  if nest.loops[1].from < 0 { nest.reverse_loop(1) }
  nest
}

pub fn Nest.is_one_sheet(self) -> Bool { @loops[2].count == 1 and @loops[3].count == 1 }

// Whether the second loop lays copies of one run end to end.
pub fn Nest.repeats_its_run(self) -> Bool {
  [run, second, ..] = @loops
  run.to == 1 and second.from == 0 and second.to == run.count
}

fn Nest.reverse_loop(edit self, level: Level) {
  claim @is_same_copy(old self)

  spec before = self
  Loop { count, from, to } = @loops[level]
  @from += (count - 1) * from
  @to += (count - 1) * to
  @loops[level] = Loop { count, from: -from, to: -to }
  prove every pair: Pair { @moves(pair) == before.moves(pair) } by {
    reversal_keeps(before, self, level, pair)
    reversal_keeps(self, before, level, pair)
  }
}

pub inline fn Nest.swap_loops(edit self, one: Level, other: Level) {
  claim @is_same_copy(old self)

  spec before = self
  @loops.swap(one, other)
  prove every pair: Pair { @moves(pair) == before.moves(pair) } by {
    swap_keeps(before, self, one, other, pair)
    swap_keeps(self, before, one, other, pair)
  }
}

// A loop of one pass has no use for its strides.
inline fn Nest.clear_loop(edit self, level: Level) {
  proved require @loops[level].count == 1
  claim @is_same_copy(old self)

  spec before = self
  @loops[level] = once
  prove every pair: Pair { @moves(pair) == before.moves(pair) } by {
    by_passes(before, level, pair)
    some_passes(before, self, level, 0, pair)
  }
}

inline fn Nest.merge_loop(edit self, level: Level) {
  proved require level > 0 and carries_on(@loops[level - 1], @loops[level])
  claim @is_same_copy(old self)

  spec before = self
  @loops[level - 1].count *= @loops[level].count
  @loops[level] = once
  prove every pair: Pair { @moves(pair) == before.moves(pair) } by {
    merge_keeps(before, self, level, pair)
  }
}

fn Loop.carries_on_from(self, inner: Loop) -> Bool {
  @from == inner.count * inner.from and @to == inner.count * inner.to
}
