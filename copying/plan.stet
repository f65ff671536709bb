// Turns a copy between two views of the same size into nests of loops.

import ../formula/piece { Piece }
import ../formula/span { Span }
import ../overlap/areas { Area, Sweep }
import ./nest { Nest }
import ./runs { Axes, Walk }

// Calls `visit` with ordered nests, which between them pair up the two views' cells once each. A
// tile or repeat whose side is at least `large` gets nests of its own if smaller ones divide it.
pub fn each_nest<E>(from: [Piece], to: [Piece], large: Int, visit: fn(Nest) fails E) fails E {
  if from.size == 1 or to.size == 1 {
    for source in from {
      for target in to { each_nest_of(source, target, large, visit) }
    }

    return
  }

  var sweep = Sweep(from.map(area_of), to.map(area_of))
  while sweep.next() is some((source, target)) {
    each_nest_of(from[source], to[target], large, visit)
  }
}

fn area_of(piece: Piece) -> Area {
  Area {
    x: Span { low: piece.x.first, high: piece.x.end - 1 },
    y: Span { low: piece.y.first, high: piece.y.end - 1 },
  }
}

fn each_nest_of<E>(from: Piece, to: Piece, large: Int, visit: fn(Nest) fails E) fails E {
  var rows = Walk(Axes { from: from.y, to: to.y }, large)
  while rows.next() is some(down) {
    var columns = Walk(Axes { from: from.x, to: to.x }, large)
    while columns.next() is some(across) {
      nest = Nest {
        from: from.layout.start + across.from + down.from,
        to: to.layout.start + across.to + down.to,
        loops: [across.within, across.between, down.within, down.between],
      }

      visit(nest.ordered())
    }
  }
}
