// Lemmas about nests. Most find the passes that move a pair, and name those that do so afterward.

part of nest

pub spec fn Loop.pass_to(self, offsets: Pair) -> Int {
  opaque

  claim @reaches(offsets) == @lands(result, offsets)

  range_list(0, @count).find_where(pass => @lands(pass, offsets)) else 0
}

pub spec fn sheet_lands(inner: Loop, outer: Loop, first: Int, second: Int, offsets: Pair) -> Bool {
  0 <= second < outer.count and inner.lands(first, offsets.back(outer, second))
}

pub spec fn sheet_passes(inner: Loop, outer: Loop, offsets: Pair) -> (Int, Int) {
  opaque

  claim if sheet_reaches(inner, outer, offsets) {
    sheet_lands(inner, outer, result.0, result.1, offsets)
  }

  second =
    range_list(0, outer.count).find_where(pass => inner.reaches(offsets.back(outer, pass))) else 0
  (inner.pass_to(offsets.back(outer, second)), second)
}

pub proof fn sheet_is_reached(inner: Loop, outer: Loop, first: Int, second: Int, offsets: Pair) {
  claim if sheet_lands(inner, outer, first, second, offsets) {
    sheet_reaches(inner, outer, offsets)
  }
}

// Whether these passes of the four loops move the pair.
pub spec fn Nest.lands(self, at: [Int], pair: Pair) -> Bool {
  at.size == 4
    and 0 <= at[3] < @loops[3].count
    and 0 <= at[2] < @loops[2].count
    and sheet_lands(@loops[0], @loops[1], at[0], at[1], @in_sheet(at[2], at[3], pair))
}

pub spec fn Nest.in_sheet(self, third: Int, fourth: Int, pair: Pair) -> Pair {
  pair.less(@from, @to).back(@loops[3], fourth).back(@loops[2], third)
}

pub spec fn Nest.sheet_moves(self, third: Int, fourth: Int, pair: Pair) -> Bool {
  sheet_reaches(@loops[0], @loops[1], @in_sheet(third, fourth, pair))
}

// Whether one pass of the outermost loop moves the pair.
pub spec fn Nest.layer_moves(self, fourth: Int, pair: Pair) -> Bool {
  any third in 0..@loops[2].count { @sheet_moves(third, fourth, pair) }
}

pub proof fn by_layers(nest: Nest) {
  claim every pair: Pair {
    nest.moves(pair) == any fourth in 0..nest.loops[3].count { nest.layer_moves(fourth, pair) }
  }
}

pub spec fn Nest.passes_to(self, pair: Pair) -> [Int] {
  opaque

  claim result.size == 4
  claim if @moves(pair) { @lands(result, pair) }

  by_layers(self)
  fourth = range_list(0, @loops[3].count).find_where(pass => @layer_moves(pass, pair)) else 0
  third = range_list(0, @loops[2].count).find_where(pass => @sheet_moves(pass, fourth, pair)) else 0
  (first, second) = sheet_passes(@loops[0], @loops[1], @in_sheet(third, fourth, pair))
  [first, second, third, fourth]
}

pub proof fn is_moved(nest: Nest, at: [Int], pair: Pair) {
  require nest.lands(at, pair)
  claim nest.moves(pair)
}

pub spec fn without_loop(loops: [Loop; 4], level: Level) -> [Loop; 4] {
  var rest = loops
  rest[level] = once
  rest
}

// A nest moves what the passes of any one of its loops do.
pub proof fn by_passes(nest: Nest, level: Level, pair: Pair) {
  claim nest.moves(pair) == nest.moves_in(level, 0, nest.loops[level].count, pair)

  rest = Nest { ..nest, loops: without_loop(nest.loops, level) }
  if nest.moves(pair) {
    at = nest.passes_to(pair)

    is_moved(rest, at.with_item_at(level, 0), pair.back(nest.loops[level], at[level]))

    // This is the pass that moves the pair.
    prove nest.moves_at(level, at[level], pair)
  }

  prove every pass in 0..nest.loops[level].count {
    if nest.moves_at(level, pass, pair) { nest.moves(pair) }
  } by {
    at = rest.passes_to(pair.back(nest.loops[level], pass)).with_item_at(level, pass)
    prove nest.lands(at, pair)
  }
}

pub proof fn by_all_passes(nest: Nest, level: Level) {
  claim every pair: Pair {
    nest.moves(pair) == nest.moves_in(level, 0, nest.loops[level].count, pair)
  } by {
    by_passes(nest, level, pair)
  }
}

proof fn some_passes(nest: Nest, part: Nest, level: Level, first: Int, pair: Pair) {
  spec each = nest.loops[level]
  spec count = part.loops[level].count

  require every other in 0..4 { other == level or part.loops[other] == nest.loops[other] }
  require part.from == nest.from + first * each.from, part.to == nest.to + first * each.to
  require count == 1 or (part.loops[level].from == each.from and part.loops[level].to == each.to)

  claim part.moves(pair) == nest.moves_in(level, first, first + count, pair)

  by_passes(part, level, pair)
  prove every pass in 0..count {
    part.moves_at(level, pass, pair) == nest.moves_at(level, first + pass, pair)
  }
}

proof fn reversal_keeps(nest: Nest, new: Nest, level: Level, pair: Pair) {
  spec each = nest.loops[level]

  require every other in 0..4 { other == level or new.loops[other] == nest.loops[other] }
  require new.loops[level] == Loop { ..each, from: -each.from, to: -each.to }
  require new.from == nest.from + (each.count - 1) * each.from,
    new.to == nest.to + (each.count - 1) * each.to

  claim if nest.moves(pair) { new.moves(pair) }

  if nest.moves(pair) {
    at = nest.passes_to(pair)
    reversed = at.with_item_at(level, each.count - 1 - at[level])
    is_moved(new, reversed, pair)
  }
}

proof fn swap_keeps(nest: Nest, new: Nest, one: Level, other: Level, pair: Pair) {
  require every level in 0..4 {
    level == one or level == other or new.loops[level] == nest.loops[level]
  }

  require new.loops[one] == nest.loops[other], new.loops[other] == nest.loops[one]
  require new.from == nest.from, new.to == nest.to
  claim if nest.moves(pair) { new.moves(pair) }

  if nest.moves(pair) {
    at = nest.passes_to(pair)
    swapped = at.with_item_at(one, at[other]).with_item_at(other, at[one])
    is_moved(new, swapped, pair)
  }
}

spec fn carries_on(inner: Loop, outer: Loop) -> Bool {
  outer.from == inner.count * inner.from and outer.to == inner.count * inner.to
}

proof fn merge_keeps(nest: Nest, new: Nest, level: Level, pair: Pair) {
  require level > 0

  spec inner = nest.loops[level - 1]
  spec outer = nest.loops[level]

  require carries_on(inner, outer), new.from == nest.from, new.to == nest.to
  require every other in 0..4 {
    level - 1 <= other <= level or new.loops[other] == nest.loops[other]
  }

  require new.loops[level] == once, new.loops[level - 1].count == inner.count * outer.count
  require new.loops[level - 1].from == inner.from, new.loops[level - 1].to == inner.to

  claim nest.moves(pair) == new.moves(pair)

  if nest.moves(pair) {
    at = nest.passes_to(pair)
    pass = at[level] * inner.count + at[level - 1]
    prove 0 <= pass < inner.count * outer.count by { cases level }
    merged = at.with_item_at(level - 1, pass).with_item_at(level, 0)
    prove new.lands(merged, pair) by { cases level }
    is_moved(new, merged, pair)
  }

  if new.moves(pair) {
    at = new.passes_to(pair)
    pass = at[level - 1]
    prove 0 <= pass < inner.count * outer.count and at[level] == 0
    quotient_bound(pass, inner.count, outer.count)
    prove pass * inner.from == pass % inner.count * inner.from + pass / inner.count * outer.from
    prove pass * inner.to == pass % inner.count * inner.to + pass / inner.count * outer.to
    split = at.with_item_at(level - 1, pass % inner.count).with_item_at(level, pass / inner.count)
    prove nest.lands(split, pair) by { cases level }
    is_moved(nest, split, pair)
  }
}

proof fn last_pass_is_highest(nest: Nest, pair: Pair) {
  require nest.goes_forward(), nest.moves(pair)
  claim nest.to <= pair.to <= nest.to + nest.loops.sum(each => (each.count - 1) * each.to)

  at = nest.passes_to(pair)
  prove every level, each in nest.loops { 0 <= at[level] * each.to <= (each.count - 1) * each.to }
}
