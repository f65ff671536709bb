// Four nested loops that copy one part of a view.

// Each of its `count` passes moves on by `from` cells in the source and `to` cells in the target.
pub data Loop { count: Int, from: Int, to: Int }

pub const once = Loop { count: 1, from: 0, to: 0 }

// `from` and `to` are the first cell's addresses. The innermost loop comes first, and one trip
// through it is a run.
pub data Nest { from: Int, to: Int, loops: [Loop; 4] }

// A nest that copies the same cells, but goes forward through the target, with the shortest strides
// innermost. A loop that just carries on from the one inside it is merged into that one.
pub fn Nest.ordered(self) -> Nest {
  var nest = Nest { ..self, loops: [once; 4] }, forward = @loops
  for edit each in forward {
    if each.to < 0 {
      nest.from += (each.count - 1) * each.from
      nest.to += (each.count - 1) * each.to
      each = Loop { count: each.count, from: -each.from, to: -each.to }
    }
  }

  forward.sort_by(each => each.to)

  var used = 0
  for outer in forward {
    if outer.count == 1 { continue }
    if used > 0 and outer.carries_on_from(nest.loops[used - 1]) {
      nest.loops[used - 1].count *= outer.count
    } else {
      nest.loops[used] = outer
      used += 1
    }
  }

  nest
}

fn Loop.carries_on_from(self, inner: Loop) -> Bool {
  @from == inner.count * inner.from and @to == inner.count * inner.to
}

// Calls `body` with the source and target addresses of each pass.
pub inline fn Loop.walk<E>(self, from: Int, to: Int, body: fn(Int, Int) fails E) fails E {
  for pass in 0..@count { body(from + pass * @from, to + pass * @to) }
}

// Calls `body` with the source and target addresses that each run starts at.
pub inline fn Nest.each_run<E>(self, body: fn(Int, Int) fails E) fails E {
  @each_sheet((from, to) => @loops[1].walk(from, to, body))
}

// The same for each trip through the two inner loops.
pub inline fn Nest.each_sheet<E>(self, body: fn(Int, Int) fails E) fails E {
  @loops[3].walk(@from, @to, (from, to) => @loops[2].walk(from, to, body))
}
