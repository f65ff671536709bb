// The inner loops that move cells.

import ./channels { copy_merged, copy_picked, merges_channels, picks_a_channel }
import ./fetching { Unfetched }
import ./nest { Loop, Nest }
import ./transposing { copy_transposed }

// Runs are copied in groups of this many. Going through either buffer in its own order would jump
// around the other, as between tiles and rows, and this keeps both mostly sequential.
const group_runs = 256

// Runs are fetched this many cells before they're copied, unless they're longer than that, or so
// short that asking would cost more than waiting.
const lead_cells = 1024

// A repeating pattern stops doubling at this length, so that it's read from the cache.
const cached_cells = 4096

// Runs an ordered nest, by the kernel that suits its strides.
pub fn copy_nest<T: Plain>(source: [T], edit target: [T], nest: Nest) {
  if picks_a_channel(nest) {
    copy_picked(source, edit target, nest)
  } else if merges_channels(nest) {
    copy_merged(source, edit target, nest)
  } else if nest.as_transposition() is some(crossed) {
    copy_transposed(source, edit target, crossed)
  } else if nest.repeats_its_run() {
    copy_pattern(source, edit target, nest)
  } else {
    copy_runs(source, edit target, nest)
  }
}

fn copy_runs<T: Plain>(source: [T], edit target: [T], nest: Nest) {
  [run, second, third, fourth] = nest.loops
  if third.count == 1 {
    return copy_group(source, nest.from, edit target, nest.to, run, second)
  }

  // A group's runs are close together in the source.
  (near, far) = if third.from.abs() < second.from.abs() { (third, second) } else { (second, third) }
  fourth.walk(nest.from, nest.to, (outer_from, outer_to) => {
    near.in_parts(group_runs, outer_from, outer_to, (band_from, band_to, group) => {
      far.walk(band_from, band_to, (from, to) => {
        copy_group(source, from, edit target, to, run, group)
      })
    })
  })
}

// Chooses how to copy a run just once for the whole group.
simd fn copy_group<T: Plain>(
  source: [T],
  from: Size,
  edit target: [T],
  to: Size,
  run: Loop,
  group: Loop,
) {
  count = run.count
  match (run.from, run.to) {
    (1, 1) if 16 <= count <= 32 => each_contiguous_run(
      source,
      from,
      to,
      count,
      group,
      (cells, there) => { copy_ends<T, 16>(cells, edit target[there..][..count]) },
    )
    (1, 1) => each_contiguous_run(source, from, to, count, group, (cells, there) => {
      target[there..][..count].copy_from(cells)
    })
    (-1, 1) => each_contiguous_run(source, from + 1 - count, to, count, group, (cells, there) => {
      copy_reversed(cells, edit target[there..][..count])
    })
    else => group.walk(from, to, (here, there) => copy_run(source, here, edit target, there, run))
  }
}

// Calls `body` with the cells of each run, and the address that they go to.
inline fn each_contiguous_run<T: Plain>(
  source: [T],
  from: Size,
  to: Size,
  length: Size,
  group: Loop,
  body: fn([T], Size),
) {
  lead = lead_cells / length
  var ahead = Unfetched {
    next: from,
    length,
    stride: group.from,
    count: if 8 <= length <= lead_cells { group.count } else { 0 },
  }

  ahead.fetch(source, lead)

  var next_from: Int = from, next_to: Int = to
  for _ in 0..group.count {
    (here, there) = (Size(next_from), Size(next_to))
    if ahead.count > 0 { ahead.fetch(source, 1) }
    body(source[here..][..length], there)
    (next_from, next_to) = (here + group.from, there + group.to)
  }
}

// A short run is two overlapping moves of a fixed size, which need no call.
inline fn copy_ends<T: Plain, n>(source: [T], edit target: [T]) {
  require n <= source.size <= 2 * n, source.size == target.size

  target[..n].copy_from(source[..n])
  target[source.size - n..][..n].copy_from(source[source.size - n..][..n])
}

// Copies the run once, and then keeps doubling it, so that even a short pattern moves in long runs.
fn copy_pattern<T: Plain>(source: [T], edit target: [T], nest: Nest) {
  [run, repeats, ..] = nest.loops
  nest.each_sheet((from, to) => {
    copy_run(source, from, edit target, to, run)
    edit line = target[to..][..run.count * repeats.count]
    var done = run.count, pattern = run.count
    while done < line.size {
      line.copy_items(0, done, min(pattern, line.size - done))
      done += pattern
      if pattern < cached_cells { pattern = done }
    }
  })
}

inline fn copy_run<T: Plain>(source: [T], from: Int, edit target: [T], to: Int, run: Loop) {
  match (run.from, run.to) {
    (1, 1) => target[to..][..run.count].copy_from(source[from..][..run.count])
    (0, 1) => target[to..][..run.count].fill(source[from])
    (-1, 1) => copy_reversed(source[from + 1 - run.count..=from], edit target[to..][..run.count])
    else => run.walk(from, to, (here, there) => { target[there] = source[here] })
  }
}

inline fn copy_reversed<T: Plain>(source: [T], edit target: [T]) {
  require source.size == target.size

  for index in 0..target.size { target[index] = source[source.size - 1 - index] }
}
