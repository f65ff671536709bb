// Divides a large copy among the cores. A thread can only write to one stretch of a buffer, so the
// target is cut into zones of addresses, and each zone runs the parts of the nests that land in it.

part proofs/zones

import ../formula/span { Span }
import ./channels { picks_a_channel }
import ./effect { has_copied, is_moved_to }
import ./kernels { copy_nest }
import ./nest { Level, Nest, Pair, all_go_forward, any_moves, by_all_passes }
import ./transposing { band_rows, square }

// The size that cuts `span` into about `count` zones, for nests that write there.
pub fn zone_size(span: Span, nests: [Nest], count: Int) -> Int {
  var share = span.size().ceil_div(count)

  // A transposition reads one cell of each source line for each row that it writes, so a zone with
  // few rows would waste most of what it fetched. It needs a square's rows, and gets up to two
  // bands of them if that still leaves a zone for each of four cores.
  for nest in nests {
    if not picks_a_channel(nest) and nest.as_transposition() is some(crossed) {
      rows = crossed.loops[1]
      needed = min(rows.count, square) * rows.to
      wanted = min(2 * band_rows * rows.to, span.size().ceil_div(4))
      share = max(share, max(needed, wanted))
    }
  }

  // Cutting at a multiple of a stride keeps rows and tiles whole.
  var unit = 1
  for nest in nests {
    for each in nest.loops {
      if unit < each.to <= share { unit = each.to }
    }
  }

  share.round_up(unit)
}

// Runs ordered nests on zones of `size` cells. `targets` has the addresses that each one writes,
// and `start` is the address of the target's first cell.
pub fn copy_by_zones<T: Plain>(
  source: [T],
  edit target: [T],
  start: Int,
  nests: [Nest],
  targets: [Span],
  size: Int,
) {
  proved require all_go_forward(nests), are_targets_of(targets, nests)
  claim has_copied(source, old target, target, pair => any_moves(nests, pair.less(0, -start)))

  target.parallel_chunks(size, (offset, edit zone) => {
    copy_zone(source, edit zone, start + offset, nests, targets)
  })
}

fn copy_zone<T: Plain>(source: [T], edit zone: [T], start: Int, nests: [Nest], targets: [Span]) {
  proved require all_go_forward(nests), are_targets_of(targets, nests)
  claim every at, cell in zone { is_settled(cell, (old zone)[at], start + at, source, nests) }

  span = Span { low: start, high: start + zone.size - 1 }
  for index, nest in nests {
    if span.meets(targets[index]) { copy_clipped(source, edit zone, nest.moved(0, -start)) }
  }
}

// Runs just the part of an ordered nest whose targets are inside the zone.
fn copy_clipped<T: Plain>(source: [T], edit zone: [T], nest: Nest) {
  proved require nest.goes_forward()
  claim has_copied(source, old zone, zone, pair => nest.moves(pair))

  (inside, targets) = (Span { low: 0, high: zone.size - 1 }, nest.targets())
  if not inside.meets(targets) { return }
  if inside.holds(targets) { return copy_nest(source, edit zone, nest) }

  level = nest.loops.find_last_where(each => each.count > 1) else panic("a cell can't be cut")
  outer = nest.loops[level]
  first_high = nest.passes(level, 0, 1).targets().high
  proof passes_move_on(nest, level, first_high)
  var pass = min(passes_below_zero(first_high, outer.to), outer.count)
  whole_end = min(outer.count, (inside.high - first_high).floor_div(outer.to) + 1)
  while pass < outer.count and nest.to + pass * outer.to <= inside.high {
    invariant 0 <= pass <= outer.count
    invariant has_copied(source, old zone, zone, pair => nest.moves_in(level, 0, pass, pair))

    // The passes that lie wholly in the zone stay together. The others are cut further.
    count = if nest.to + pass * outer.to >= 0 { max(1, whole_end - pass) } else { 1 }

    // allow(may-not-terminate): each call gets a nest with fewer loops, or one inside the zone.
    copy_clipped(source, edit zone, nest.passes(level, pass, count))
    pass += count
  }

  prove every later: Int, pair: Pair {
    if later >= pass and nest.moves_at(level, later, pair) { pair.to >= nest.to + pass * outer.to }
  }

  proof by_all_passes(nest, level)
}

fn passes_below_zero(first: Int, stride: Int) -> Int {
  require stride > 0
  claim result >= 0 and every pass in 0..result { first + pass * stride < 0 }

  max(0, (-first).ceil_div(stride))
}
