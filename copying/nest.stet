// Four nested loops that copy one part of a view.

import ../formula/span { Span }

// The distance between two addresses.
pub type Stride = Int where -(1 << 56) <= it <= 1 << 56

// Each of its `count` passes moves on by `from` cells in the source and `to` cells in the target.
pub data Loop { count: Size, from: Stride, to: Stride }

pub const once = Loop { count: 1, from: 0, to: 0 }

// `from` and `to` are the first cell's addresses. The innermost loop comes first, and one trip
// through it is a run.
pub data Nest { from: Int, to: Int, loops: [Loop; 4] }

// How many cells it copies.
pub fn Nest.size(self) -> Int {
  @loops[0].count * @loops[1].count * @loops[2].count * @loops[3].count
}

// The lowest and highest addresses that an ordered nest writes.
pub fn Nest.targets(self) -> Span {
  Span { low: @to, high: @to + @loops.sum(each => (each.count - 1) * each.to) }
}

// The same loops, starting further on in each buffer.
pub fn Nest.moved(self, from: Int, to: Int) -> Nest {
  Nest { ..self, from: @from + from, to: @to + to }
}

// The nest with just `count` passes of one of its loops.
pub fn Nest.passes(self, level: Int, first: Int, count: Int) -> Nest {
  each = @loops[level]
  var part = @moved(first * each.from, first * each.to)
  part.loops[level] = if count == 1 { once } else { Loop { ..each, count } }
  part
}

// A nest that copies the same cells, but goes forward through the target, with the shortest strides
// innermost. A loop that just carries on from the one inside it is merged into that one.
pub fn Nest.ordered(self) -> Nest {
  var nest = Nest { ..self, loops: [once; 4] }, used = 0
  for each in @loops {
    if each.count == 1 { continue }
    nest.loops[used] = each
    if each.to < 0 { nest.reverse_loop(used) }
    for level in reverse 0..used {
      if nest.loops[level].to > nest.loops[level + 1].to { nest.loops.swap(level, level + 1) }
    }

    used += 1
  }

  for level in reverse 1..used {
    if nest.loops[level].carries_on_from(nest.loops[level - 1]) {
      nest.loops[level - 1].count *= nest.loops[level].count
      for outer in level..3 { nest.loops[outer] = nest.loops[outer + 1] }
      nest.loops[3] = once
    }
  }

  nest
}

// If some outer loop has a shorter stride in the source than the run does, returns the same copy
// with that loop second, and going forward through the source.
pub fn Nest.as_transposition(self) -> Nest? {
  if @loops[0].from.abs() <= 1 { return none }

  var closest = 0
  for level, each in @loops {
    if each.from != 0 and each.from.abs() < @loops[closest].from.abs() { closest = level }
  }

  if closest == 0 { return none }

  var nest = self
  nest.loops.swap(1, closest)
  if nest.loops[1].from < 0 { nest.reverse_loop(1) }
  nest
}

// Whether the second loop lays copies of one run end to end.
pub fn Nest.repeats_its_run(self) -> Bool {
  [run, second, ..] = @loops
  run.to == 1 and second.from == 0 and second.to == run.count
}

fn Nest.reverse_loop(edit self, level: Int) {
  Loop { count, from, to } = @loops[level]
  @from += (count - 1) * from
  @to += (count - 1) * to
  @loops[level] = Loop { count, from: -from, to: -to }
}

fn Loop.carries_on_from(self, inner: Loop) -> Bool {
  @from == inner.count * inner.from and @to == inner.count * inner.to
}

// Calls `body` with the source and target addresses of each pass.
pub inline fn Loop.walk<E>(self, from: Int, to: Int, body: fn(Int, Int) fails E) fails E {
  for pass in 0..@count { body(from + pass * @from, to + pass * @to) }
}

// Divides the loop into parts of at most `size` passes, and calls `body` with where each one
// starts.
pub inline fn Loop.in_parts(self, size: Int, from: Int, to: Int, body: fn(Int, Int, Loop)) {
  require size > 0

  for pass in 0..@count by size {
    body(from + pass * @from, to + pass * @to, Loop { ..self, count: min(size, @count - pass) })
  }
}

// Calls `body` with the source and target addresses that each run starts at.
pub inline fn Nest.each_run<E>(self, body: fn(Int, Int) fails E) fails E {
  @each_sheet((from, to) => @loops[1].walk(from, to, body))
}

// The same for each trip through the two inner loops.
pub inline fn Nest.each_sheet<E>(self, body: fn(Int, Int) fails E) fails E {
  @loops[3].walk(@from, @to, (from, to) => @loops[2].walk(from, to, body))
}
