// The inner loops that move cells.

import ./channels { copy_merged, copy_picked, merges_channels, picks_a_channel }
import ./effect { has_copied, is_at }
import ./fetching { Unfetched }
import ./nest { Nest, by_all_passes, by_layers }
import ./sheet { Sheet, cells_make_sheet, copy_strip, line_is_row, line_is_sheet }
import ./transposing { copy_transposed }

// Runs are copied in groups of this many. Going through either buffer in its own order would jump
// around the other, as between tiles and rows, and this keeps both mostly sequential.
const group_runs = 256

// Runs are fetched this many cells before they're copied, unless they're longer than that, or so
// short that asking would cost more than waiting.
const lead_cells = 1024

// A repeating pattern stops doubling at this length, so that it's read from the cache.
const cached_cells = 4096

// Runs an ordered nest, by the kernel that suits its strides.
pub fn copy_nest<T: Plain>(source: [T], edit target: [T], nest: Nest) {
  claim has_copied(source, old target, target, pair => nest.moves(pair))

  if picks_a_channel(nest) {
    copy_sheets(source, edit target, nest, copy_picked)
  } else if merges_channels(nest) {
    copy_sheets(source, edit target, nest, copy_merged)
  } else if nest.as_transposition() is some(crossed) {
    copy_sheets(source, edit target, crossed, copy_transposed)
  } else if nest.repeats_its_run() {
    copy_sheets(source, edit target, nest, copy_pattern)
  } else {
    copy_runs(source, edit target, nest)
  }
}

// Runs a nest by giving each of its sheets to `kernel`.
inline fn copy_sheets<T: Plain>(
  source: [T],
  edit target: [T],
  nest: Nest,
  kernel: fn([T], edit [T], Sheet),
) {
  claim has_copied(source, old target, target, pair => nest.moves(pair))

  for layer in 0..nest.loops[3].count {
    invariant has_copied(source, old target, target, pair => any done in 0..layer {
      nest.layer_moves(done, pair)
    })

    spec before = target
    for index in 0..nest.loops[2].count {
      invariant has_copied(source, before, target, pair => any done in 0..index {
        nest.sheet_moves(done, layer, pair)
      })

      kernel(source, edit target, Sheet.of(nest, index, layer))
    }
  }

  proof by_layers(nest)
}

fn copy_runs<T: Plain>(source: [T], edit target: [T], nest: Nest) {
  claim has_copied(source, old target, target, pair => nest.moves(pair))

  if nest.is_one_sheet() { return copy_group(source, edit target, Sheet.only(nest)) }

  // A group's runs are close together in the source.
  var grouped = nest
  if nest.loops[2].from.abs() < nest.loops[1].from.abs() { grouped.swap_loops(1, 2) }
  for layer in 0..grouped.loops[3].count {
    invariant has_copied(source, old target, target, pair => grouped.moves_in(3, 0, layer, pair))

    copy_in_groups(source, edit target, grouped.passes(3, layer, 1))
  }

  proof by_all_passes(grouped, 3)
}

inline fn copy_in_groups<T: Plain>(source: [T], edit target: [T], nest: Nest) {
  claim has_copied(source, old target, target, pair => nest.moves(pair))

  runs = nest.loops[1].count
  for first in 0..runs by group_runs {
    invariant has_copied(
      source,
      old target,
      target,
      pair => nest.moves_in(1, 0, min(first, runs), pair),
    )

    copy_sheets(
      source,
      edit target,
      nest.passes(1, first, min(group_runs, runs - first)),
      copy_group,
    )
  }

  proof by_all_passes(nest, 1)
}

// How a run that's contiguous in both buffers is copied.
type Way = by_ends | forward | backward

// Chooses how to copy a run just once for the whole group. Two moves of 16 cells cover any run of
// 16 to 32, for which a call would take longer than the copy.
simd fn copy_group<T: Plain>(source: [T], edit target: [T], group: Sheet) {
  claim group.is_copied(source, old target, target)

  match (group.run.from, group.run.to) {
    (1, 1) if 16 <= group.run.count <= 32 => copy_contiguous(source, edit target, group, :by_ends)
    (1, 1) => copy_contiguous(source, edit target, group, :forward)
    (-1, 1) => copy_contiguous(source, edit target, group, :backward)
    (0, 1) => fill_rows(source, edit target, group)
    else => {
      copy_strip(source, edit target, group, 0, group.run.count, 0, group.rows.count)
      proof cells_make_sheet(group, source, old target, target)
    }
  }
}

inline fn copy_contiguous<T: Plain>(source: [T], edit target: [T], group: Sheet, way: Way) {
  proved require group.run.to == 1, group.run.from == if way is :backward { -1 } else { 1 }
  claim group.is_copied(source, old target, target)

  (length, rows) = (group.run.count, group.rows)
  from = if way is :backward { group.from + 1 - length } else { group.from }
  var ahead = Unfetched {
    next: from,
    length,
    stride: rows.from,
    count: if 8 <= length <= lead_cells { rows.count } else { 0 },
  }

  ahead.fetch(source, lead_cells / length)

  var next_from = from, next_to = group.to
  for row in 0..rows.count {
    invariant next_from == from + row * rows.from and next_to == group.to + row * rows.to
    invariant group.is_copied_to(row, source, old target, target)

    (here, there) = (Size(next_from), Size(next_to))
    if ahead.count > 0 { ahead.fetch(source, 1) }
    spec before = target
    copy_cells(source[here..][..length], edit target[there..][..length], way)
    proof line_is_row(group, row, source, before, target)
    (next_from, next_to) = (here + rows.from, there + rows.to)
  }
}

inline fn copy_cells<T: Plain>(source: [T], edit target: [T], way: Way) {
  require source.size == target.size
  claim every at, cell in target {
    identical(cell, source[if way is :backward { source.size - 1 - at } else { at }])
  }

  match way {
    :by_ends => copy_ends<T, 16>(source, edit target)
    :forward => target.copy_from(source)
    :backward => for index in 0..target.size { target[index] = source[source.size - 1 - index] }
  }
}

// A short run is two overlapping moves of a fixed size, which need no call.
inline fn copy_ends<T: Plain, n>(source: [T], edit target: [T]) {
  require n <= source.size <= 2 * n, source.size == target.size

  target[..n].copy_from(source[..n])
  target[source.size - n..][..n].copy_from(source[source.size - n..][..n])
}

inline fn fill_rows<T: Plain>(source: [T], edit target: [T], group: Sheet) {
  proved require group.run.from == 0, group.run.to == 1
  claim group.is_copied(source, old target, target)

  Sheet { from, to, run, rows } = group
  for row in 0..rows.count {
    invariant group.is_copied_to(row, source, old target, target)

    spec before = target
    target[to + row * rows.to..][..run.count].fill(source[from + row * rows.from])
    proof line_is_row(group, row, source, before, target)
  }
}

// Copies the run once, and then keeps doubling it, so that even a short pattern moves in long runs.
inline fn copy_pattern<T: Plain>(source: [T], edit target: [T], sheet: Sheet) {
  require sheet.run.to == 1, sheet.rows.from == 0, sheet.rows.to == sheet.run.count
  claim sheet.is_copied(source, old target, target)

  Sheet { from, to, run, rows: repeats } = sheet
  edit line = target[to..][..run.count * repeats.count]
  gather(source, from, run.from, edit line[..run.count])
  repeat_start(edit line, run.count)
  proof line_is_sheet(sheet, source, old target, target)
}

inline fn gather<T: Plain>(source: [T], from: Int, step: Int, edit line: [T]) {
  claim every at, cell in line { is_at(cell, source, from + at * step) }

  match step {
    1 => line.copy_from(source[from..][..line.size])
    0 => line.fill(source[from])
    -1 => copy_cells(source[from + 1 - line.size..=from], edit line, :backward)
    else => for at in 0..line.size { line[at] = source[from + at * step] }
  }
}

// Fills the line with copies of its first `period` cells.
inline fn repeat_start<T: Plain>(edit line: [T], period: Size) {
  require 0 < period <= line.size
  claim every at, cell in line { identical(cell, (old line)[at % period]) }

  var done: Int = period, pattern: Int = period
  while done < line.size {
    invariant 0 < pattern <= done and pattern % period == 0 and done % period == 0
    invariant every at in 0..min(done, line.size) { identical(line[at], (old line)[at % period]) }

    line.copy_items(0, done, min(pattern, line.size - done))

    done += pattern
    if pattern < cached_cells { pattern = done }
  }
}
