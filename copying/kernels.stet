// The inner loops that move cells.

import ../formula/piece { Piece }
import ./nest { Loop, Nest }
import ./plan { each_nest }
import ./transposing { copy_transposed }

// The views have the same size and fit their buffers, and `to` has no shared cell.
pub fn copy_pieces<T: Plain>(source: [T], from: [Piece], edit target: [T], to: [Piece]) {
  var scratch = List<T>()
  each_nest(from, to, nest => {
    if nest.as_transposition() is some(crossed) {
      copy_transposed(source, edit target, crossed, edit scratch)
    } else {
      copy_runs(source, edit target, nest)
    }
  })
}

simd fn copy_runs<T: Plain>(source: [T], edit target: [T], nest: Nest) {
  nest.each_run((from, to) => copy_run(source, from, edit target, to, nest.loops[0]))
}

inline fn copy_run<T: Plain>(source: [T], from: Int, edit target: [T], to: Int, run: Loop) {
  match (run.from, run.to) {
    (1, 1) => target[to..][..run.count].copy_from(source[from..][..run.count])
    (0, 1) => target[to..][..run.count].fill(source[from])
    (-1, 1) => copy_reversed(source[from + 1 - run.count..=from], edit target[to..][..run.count])
    else => run.walk(from, to, (here, there) => { target[there] = source[here] })
  }
}

inline fn copy_reversed<T: Plain>(source: [T], edit target: [T]) {
  require source.size == target.size

  for index in 0..target.size { target[index] = source[source.size - 1 - index] }
}
