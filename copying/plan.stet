// Turns a copy between two views of the same size into nests of loops.

import ../formula/axis { Axis }
import ../formula/piece { Piece }
import ../formula/span { Span }
import ../overlap/areas { Area, Sweep }
import ./nest { Loop, Nest, once }

// Equal runs along one direction, at equal distances. `from` and `to` are the first one's offsets.
type Runs { from: Int, to: Int, within: Loop, between: Loop }

// Calls `visit` with ordered nests, which between them pair up the two views' cells once each. A
// tile or repeat whose side is at least `large` gets nests of its own if smaller ones divide it.
pub fn each_nest<E>(from: [Piece], to: [Piece], large: Int, visit: fn(Nest) fails E) fails E {
  if from.size == 1 or to.size == 1 {
    for source in from {
      for target in to { each_nest_of(source, target, large, visit) }
    }

    return
  }

  var sweep = Sweep(from.map(area_of), to.map(area_of))
  while sweep.next() is some((source, target)) {
    each_nest_of(from[source], to[target], large, visit)
  }
}

fn area_of(piece: Piece) -> Area {
  Area {
    x: Span { low: piece.x.first, high: piece.x.end - 1 },
    y: Span { low: piece.y.first, high: piece.y.end - 1 },
  }
}

fn each_nest_of<E>(from: Piece, to: Piece, large: Int, visit: fn(Nest) fails E) fails E {
  each_runs(from.y, to.y, large, down => each_runs(from.x, to.x, large, across => {
    nest = Nest {
      from: from.layout.start + across.from + down.from,
      to: to.layout.start + across.to + down.to,
      loops: [across.within, across.between, down.within, down.between],
    }

    visit(nest.ordered())
  }))
}

// Divides the coordinates that both axes cover into runs. Their pattern comes round again after a
// common multiple of the two periods, so only the first cycle and the ragged ends are walked.
fn each_runs<E>(from: Axis, to: Axis, large: Int, visit: fn(Runs) fails E) fails E {
  (first, end) = (max(from.first, to.first), min(from.end, to.end))
  if first >= end { return }
  if from.blocks is none and to.blocks is none {
    return visit(Runs {
      from: from.base + (first - from.first) * from.stride,
      to: to.base + (first - to.first) * to.stride,
      within: Loop { count: end - first, from: from.stride, to: to.stride },
      between: once,
    })
  }

  coarse = if from.period() > to.period() { from } else { to }
  if coarse.period() >= large
      and is_subdivided(coarse, min(from.period(), to.period()), end - first) {
    for edge in coarse.next_edge(first + 1) - coarse.period()..end by coarse.period() {
      (low, high) = (max(edge, first), min(edge + coarse.period(), end))
      if from.cropped(low, high) is some(source) and to.cropped(low, high) is some(target) {
        // allow(may-not-terminate): the coarse axis has lost a level of blocks.
        each_runs(source, target, large, visit)
      }
    }

    return
  }

  // Starting at the edge of a block means that no run is cut in two by the end of a cycle.
  start = coarse.next_edge(first)
  cycle = (from.period() / from.period().gcd(to.period())).checked_mul(to.period())
  if cycle is some(length) and length <= (end - start) / 2 {
    cycles = Loop {
      count: (end - start) / length,
      from: length / from.period() * from.stride,
      to: length / to.period() * to.stride,
    }

    walk_runs(from, to, first, start, once, visit)
    walk_runs(from, to, start, start + length, cycles, visit)
    walk_runs(from, to, start + cycles.count * length, end, once, visit)
  } else {
    walk_runs(from, to, first, end, once, visit)
  }
}

// Whether each of an axis's blocks holds cycles of smaller ones, over `size` coordinates. Those may
// be the other axis's. They may also be its own, as when a tiled map wraps around.
fn is_subdivided(axis: Axis, other_period: Int, size: Int) -> Bool {
  blocks = axis.blocks else return false
  own_period = if size < 2 * blocks.period { blocks.inner.period() } else { 1 }
  1 < max(other_period, own_period) <= min(size, blocks.period) / 4
}

fn walk_runs<E>(from: Axis, to: Axis, first: Int, end: Int, between: Loop, visit: fn(Runs) fails E)
    fails E {
  var at = first
  while at < end {
    next = max(from.next_covered(at) else end, to.next_covered(at) else end)
    if next > at {
      at = next
      continue
    }

    count = min(end, min(from.run_end(at), to.run_end(at))) - at
    within = Loop { count, from: from.step(), to: to.step() }
    visit(Runs { from: from.covered_offset(at), to: to.covered_offset(at), within, between })
    at += count
  }
}
