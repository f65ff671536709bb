// The inner loops that move cells.

import ./nest { Loop, Nest }
import ./transposing { copy_transposed }

// Runs are copied in groups of this many by this many. Going through either buffer in its own order
// would jump around the other, as between tiles and rows, and this keeps both mostly sequential.
const group_side = 16

// A repeating pattern stops doubling at this length, so that it's read from the cache.
const cached_cells = 4096

// Runs an ordered nest, by the kernel that suits its strides.
pub fn copy_nest<T: Plain>(source: [T], edit target: [T], nest: Nest) {
  if nest.as_transposition() is some(crossed) {
    copy_transposed(source, edit target, crossed)
  } else if nest.repeats_its_run() {
    copy_pattern(source, edit target, nest)
  } else {
    copy_runs(source, edit target, nest)
  }
}

simd fn copy_runs<T: Plain>(source: [T], edit target: [T], nest: Nest) {
  [run, second, third, fourth] = nest.loops
  fourth.walk(nest.from, nest.to, (outer_from, outer_to) => {
    third.in_parts(group_side, outer_from, outer_to, (band_from, band_to, band) => {
      second.in_parts(group_side, band_from, band_to, (group_from, group_to, line) => {
        band.walk(group_from, group_to, (line_from, line_to) => {
          line.walk(line_from, line_to, (from, to) => copy_run(source, from, edit target, to, run))
        })
      })
    })
  })
}

// Copies the run once, and then keeps doubling it, so that even a short pattern moves in long runs.
fn copy_pattern<T: Plain>(source: [T], edit target: [T], nest: Nest) {
  [run, repeats, ..] = nest.loops
  nest.each_sheet((from, to) => {
    copy_run(source, from, edit target, to, run)
    edit line = target[to..][..run.count * repeats.count]
    var done = run.count, pattern = run.count
    while done < line.size {
      line.copy_items(0, done, min(pattern, line.size - done))
      done += pattern
      if pattern < cached_cells { pattern = done }
    }
  })
}

inline fn copy_run<T: Plain>(source: [T], from: Int, edit target: [T], to: Int, run: Loop) {
  match (run.from, run.to) {
    (1, 1) => target[to..][..run.count].copy_from(source[from..][..run.count])
    (0, 1) => target[to..][..run.count].fill(source[from])
    (-1, 1) => copy_reversed(source[from + 1 - run.count..=from], edit target[to..][..run.count])
    else => run.walk(from, to, (here, there) => { target[there] = source[here] })
  }
}

inline fn copy_reversed<T: Plain>(source: [T], edit target: [T]) {
  require source.size == target.size

  for index in 0..target.size { target[index] = source[source.size - 1 - index] }
}
