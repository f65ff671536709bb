// Divides a large copy among the cores. A thread can only write to one stretch of a buffer, so the
// target is cut into zones of addresses, and each zone runs the parts of the nests that land in it.

import ../formula/span { Span }
import ./channels { picks_a_channel }
import ./nest { Nest }
import ./transposing { band_rows, square }

// The size that cuts `span` into about `count` zones, for nests that write there.
pub fn zone_size(span: Span, nests: [Nest], count: Int) -> Int {
  var share = span.size().ceil_div(count)

  // A transposition reads one cell of each source line for each row that it writes, so a zone with
  // few rows would waste most of what it fetched.
  for nest in nests {
    if not picks_a_channel(nest) and nest.as_transposition() is some(crossed) {
      rows = crossed.loops[1]
      needed = min(rows.count, square) * rows.to
      wanted = min(2 * band_rows * rows.to, span.size().ceil_div(4))
      share = max(share, max(needed, wanted))
    }
  }

  // Cutting at a multiple of a stride keeps rows and tiles whole.
  var unit = 1
  for nest in nests {
    for each in nest.loops {
      if unit < each.to <= share { unit = each.to }
    }
  }

  share.round_up(unit)
}

// Calls `visit` with nests that do just what an ordered nest does to the targets in `zone`.
pub fn each_part_in(zone: Span, nest: Nest, visit: fn(Nest)) {
  targets = nest.targets()
  if not zone.meets(targets) { return }
  if zone.holds(targets) { return visit(nest) }

  level = nest.loops.find_last_where(each => each.count > 1) else panic("a cell can't be cut")
  outer = nest.loops[level]
  first_pass = nest.passes(level, 0, 1).targets()
  var pass = max(0, (zone.low - first_pass.high).ceil_div(outer.to))
  whole_end = min(outer.count, (zone.high - first_pass.high).floor_div(outer.to) + 1)
  while pass < outer.count and nest.to + pass * outer.to <= zone.high {
    // The passes that lie wholly in the zone stay together. The others are cut further.
    count = if nest.to + pass * outer.to >= zone.low { max(1, whole_end - pass) } else { 1 }

    // allow(may-not-terminate): each call gets a nest with fewer loops, or one inside the zone.
    each_part_in(zone, nest.passes(level, pass, count), visit)
    pass += count
  }
}
