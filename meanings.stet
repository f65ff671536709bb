// The terms that the claims in rasterview.stet use. Nothing here is compiled.

part of rasterview

spec fn are_sizes(width: Int, height: Int, start: Int) -> Bool {
  every number in [width, height, start] { 0 <= number <= 1 << 56 }
}

spec fn corners_are_addresses(start: Int, across: Int, down: Int) -> Bool {
  every offset in [0, across, down, across + down] { 0 <= start + offset < 1 << 56 }
}

// Counts the cells in earlier tiles, in earlier rows of this tile, and earlier in this row.
spec fn tiled_offset(x: Int, y: Int, width: Int, tile_width: Int, tile_height: Int) -> Int {
  require tile_width > 0, tile_height > 0, width >= 0

  // The same offset as a part for x plus a part for y, which is how a layout has it.
  claim result
    == x / tile_width * (tile_width * tile_height)
      + x % tile_width
      + y / tile_height * (width.ceil_div(tile_width) * tile_width * tile_height)
      + y % tile_height * tile_width

  tile = y / tile_height * width.ceil_div(tile_width) + x / tile_width
  (tile * tile_height + y % tile_height) * tile_width + x % tile_width
}

spec fn total_width(views: [View]) -> Int { views.sum(view => view.width) }

// Each view in a row begins where those before it end.
spec fn row_shows(views: [View], x: Int, y: Int, cell: Int) -> Bool {
  last = views.last() else return false
  before = views[..views.size - 1]
  row_shows(before, x, y, cell) or last.shows(x - total_width(before), y, cell)
}

spec fn total_height(views: [View]) -> Int { views.sum(view => view.height) }

spec fn column_shows(views: [View], x: Int, y: Int, cell: Int) -> Bool {
  last = views.last() else return false
  before = views[..views.size - 1]
  column_shows(before, x, y, cell) or last.shows(x, y - total_height(before), cell)
}

pub spec fn View.has_cell(self, cell: Int) -> Bool {
  any x: Int, y: Int { @shows(x, y, cell) }
}

// Whether all of the view's cells are in a buffer of this size.
pub spec fn View.fits(self, size: Int) -> Bool {
  every x: Int, y: Int, cell: Int {
    if @shows(x, y, cell) { 0 <= cell < size }
  }
}

// Whether this is the smallest buffer that the view fits.
pub spec fn View.needs(self, size: Int) -> Bool {
  @fits(size) and (size == 0 or not @fits(size - 1))
}

// Whether two of the view's coordinates show the same cell.
pub spec fn View.shares_a_cell(self) -> Bool {
  any x: Int, y: Int, other_x: Int, other_y: Int, cell: Int {
    @shows(x, y, cell) and @shows(other_x, other_y, cell) and (x != other_x or y != other_y)
  }
}

pub spec fn View.is_on_keyline(self, x: Int, y: Int, thickness: Int) -> Bool {
  x < thickness or y < thickness or x >= @width - thickness or y >= @height - thickness
}

// Whether both indexes are in range, and have the same value.
pub spec fn is_copy_of<T: Exact>(target: [T], to: Int, source: [T], from: Int) -> Bool {
  0 <= to < target.size and 0 <= from < source.size and identical(target[to], source[from])
}

// Whether `to` now shows at each coordinate what `from` showed of `source`, and no other cell has
// changed.
pub spec fn is_copied<T: Exact>(
  source: [T],
  from: View,
  before: [T],
  after: [T],
  to: View,
) -> Bool {
  after.size == before.size
    and (every x: Int, y: Int, here: Int, there: Int {
      if from.shows(x, y, here) and to.shows(x, y, there) { is_copy_of(after, there, source, here) }
    })
    and every at, cell in after { to.has_cell(at) or identical(cell, before[at]) }
}

spec fn are_same_size(from: View, to: View) -> Bool {
  from.width == to.width and from.height == to.height
}

spec fn can_copy(source_size: Int, from: View, target_size: Int, to: View) -> Bool {
  are_same_size(from, to) and from.fits(source_size) and to.fits(target_size) and to.is_writable()
}

// A difference in size comes first, then a short source, then a short target, then a shared cell.
spec fn is_first_problem(
  reason: Problem,
  source_size: Int,
  from: View,
  target_size: Int,
  to: View,
) -> Bool {
  if not are_same_size(from, to) { return reason is :mismatched_sizes }
  if not from.fits(source_size) {
    return reason is :buffer_too_small(size) and from.needs(size)
  }

  if not to.fits(target_size) { return reason is :buffer_too_small(size) and to.needs(size) }
  reason is :shared_cell
}

spec fn Run.moves(self, pair: Pair) -> Bool {
  any at in 0..@length {
    pair.from == @from + at * @from_step and pair.to == @to + at * @to_step
  }
}

spec fn was_reported(pair: Pair) -> Bool {
  any report(run, _) returned _ { run.moves(pair) }
}
