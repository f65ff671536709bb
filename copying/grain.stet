// How finely a copy is divided. This affects only speed and memory, and the tests make it tiny.
pub data Grain {
  // A copy of this many cells is over before other cores could help.
  one_core: Size = 1 << 15,
  // About how many cells a core copies at a time, or eight times that in a huge copy.
  zone: Count = 1 << 17,
  // How many pixels a core splits into planes at a time.
  pixels: Count = 1 << 12,
  // A tile with sides this long is worth planning by itself.
  large_tile_side: Count = 128,
  // The most nests that are planned before they're run.
  batch: Count = 1 << 13,
  // The most columns or rows of a scaled copy that are listed before they're copied.
  panel_side: Count = 1 << 14,
  // How far the targets in one table of those columns may be from its first.
  table_reach: Count = 1 << 12,
  // The most cells in a part of a copy within a buffer. They should fit in the cores' caches.
  part_cells: Count = 1 << 20,
  // A part's crop of one piece costs about as much as keeping this many cells aside.
  crop_cost: Size = 512,
  // The most overlaps between parts that are worth listing, for every `part_cells` cells.
  overlaps: Size = 1 << 12,
}

pub type Count = Size where it >= 1

// Small zones share the work evenly, but each zone looks at every nest and cuts those that cross
// its ends. So once there are 32, which is enough to keep the cores busy, they grow in place of
// multiplying, until they're 8 times as large. These sizes were timed with bench/desk.stet.
//
// A package can't ask how many cores there are, and a multiple of four suits most machines.
pub fn Grain.zone_count(self, cells: Size) -> Int {
  count = cells.ceil_div(@zone)
  max(min(count, 32), count / 8).round_up(4)
}
