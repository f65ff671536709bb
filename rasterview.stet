// Views that crop, flip, tile, transpose and scale rasters without touching their cells.
//
// A view is a formula that takes (x, y) to an address, which is an index into a buffer that you
// keep. (0, 0) is the top left. Addresses and strides count cells, and not bytes.

pub module

part meanings, proofs/rasterview

import ./copying/between { copy_pieces }
import ./copying/effect { has_copied, is_at }
import ./copying/in_place { copy_in_place }
import ./copying/indirect { copy_indirectly }
import ./copying/move { Move }
import ./copying/nest { Nest, Pair }
import ./copying/plan { Plan, are_paired }
import ./copying/route { goes_aside }
import ./copying/sheet { Sheet }
import ./formula/layout { Layout, is_small }
import ./formula/piece {
  Piece, Row, addresses_of, all_cropped, all_scaled, any_shows, cover_count, cover_is_kept,
  cover_once, one_piece_covers,
}
import ./formula/scale { Scale, under_center }
import ./formula/text { describe }
import ./overlap/sharing { has_shared_cell }
import ./problem { checked_size }

pub type Problem = problem.Problem

pub type View { pub readonly width: Size, pub readonly height: Size, pieces: List<Piece> }
  // Each coordinate inside a view is covered by exactly one of its pieces, and no other is covered.
  claim cover_once(@pieces, @width, @height)

// Whether the view has the address `cell` at (x, y). The claims below are in terms of this.
pub spec fn View.shows(self, x: Int, y: Int, cell: Int) -> Bool { any_shows(@pieces, x, y, cell) }

// Prints the view's size and its formula, as in "3 by 4: 637 + x*100 - y".
pub View is Shown {
  fn text(self) -> Text {
    formulas = @pieces.map(piece => describe(piece, @width, @height))
    "{@width} by {@height}: {if formulas.is_empty() { "no cells" } else { formulas.join("; ") }}"
  }
}

// A raster that's stored row by row, beginning at the address `start`.
pub fn View.plain(width: Int, height: Int, start: Int = 0) -> View fails Problem {
  claim succeeds == (are_sizes(width, height, start) and start + width * height <= 1 << 56)
  claim if succeeds { result.width == width and result.height == height }
  claim if succeeds {
    every x: Int, y: Int, cell: Int {
      result.shows(x, y, cell)
        == (0 <= x < width and 0 <= y < height and cell == start + y * width + x)
    }
  }

  View.strided(width, height, 1, width, start)
}

// A raster whose cell (x, y) is at start + x * x_stride + y * y_stride. That describes padded rows,
// rows stored bottom up, storage by columns, and one channel of interleaved pixels.
pub fn View.strided(width: Int, height: Int, x_stride: Int, y_stride: Int, start: Int = 0) -> View
    fails Problem {
  claim succeeds
    == (are_sizes(width, height, start)
      and is_small(x_stride)
      and is_small(y_stride)
      and (width == 0
        or height == 0
        or corners_are_addresses(start, (width - 1) * x_stride, (height - 1) * y_stride)))
  claim if succeeds { result.width == width and result.height == height }
  claim if succeeds {
    every x: Int, y: Int, cell: Int {
      result.shows(x, y, cell)
        == (0 <= x < width and 0 <= y < height and cell == start + x * x_stride + y * y_stride)
    }
  }

  View.whole(Layout.strided(checked_size(width), checked_size(height), x_stride, y_stride, start))
}

// A raster that's stored a tile at a time, as in a TIFF file. Both the tiles and their cells go row
// by row, and the tiles at the right and bottom edges are padded to the full size.
pub fn View.tiled(
  width: Int,
  height: Int,
  tile_width: Int,
  tile_height: Int,
  start: Int = 0,
) -> View fails Problem {
  claim if succeeds { result.width == width and result.height == height }
  claim if succeeds {
    every x: Int, y: Int, cell: Int {
      result.shows(x, y, cell)
        == (0 <= x < width
          and 0 <= y < height
          and cell == start + tiled_offset(x, y, width, tile_width, tile_height))
    }
  }

  View.whole(
    Layout.tiled(checked_size(width), checked_size(height), tile_width, tile_height, start)
  )
}

fn View.whole(layout: Layout) -> View {
  (width, height) = (layout.width, layout.height)
  View { width, height, pieces: if width > 0 and height > 0 { [Piece.whole(layout)] } else { [] } }
}

// Returns where (x, y) is in the buffer, or none if it's outside the view.
pub fn View.address(self, x: Int, y: Int) -> Int? {
  claim (result is not none) == (0 <= x < @width and 0 <= y < @height)
  claim every cell: Int { @shows(x, y, cell) == (result == cell) }

  // The one piece that covers a coordinate gives its cell.
  prove @shows(x, y, @cell_at(x, y)) == (0 <= x < @width and 0 <= y < @height)

  for piece in @pieces {
    if piece.address(x, y) is some(address) { return address }
  }

  none
}

// The fewest cells that a buffer under this view can have: one more than its highest address.
pub fn View.buffer_size(self) -> Size {
  claim @needs(result)

  addresses_of(@pieces).high + 1
}

// A view can be written to unless two of its coordinates share a cell.
pub fn View.is_writable(self) -> Bool {
  claim if @shares_a_cell() { not result }

  not has_shared_cell(@pieces)
}

// The rectangle whose top left is (left, top). It has to lie inside the view, and may be empty.
pub fn View.crop(self, left: Int, top: Int, width: Int, height: Int) -> View fails Problem {
  claim succeeds == (0 <= left <= left + width <= @width and 0 <= top <= top + height <= @height)
  claim if succeeds { result.width == width and result.height == height }
  claim if succeeds {
    every x: Int, y: Int, cell: Int {
      result.shows(x, y, cell)
        == (0 <= x < width and 0 <= y < height and @shows(left + x, top + y, cell))
    }
  }

  if width < 0 or height < 0 { fail :negative_size }
  if not (0 <= left <= @width - width and 0 <= top <= @height - height) { fail :outside_view }

  View { width, height, pieces: all_cropped(@pieces, left, top, width, height) }
}

// Swaps left and right.
pub fn View.flip_x(self) -> View {
  claim result.width == @width and result.height == @height
  claim every x: Int, y: Int, cell: Int {
    result.shows(x, y, cell) == @shows(@width - 1 - x, y, cell)
  }

  pieces = @pieces.map(piece => piece.flipped_x(@width))
  prove every x in 0..@width {
    every y in 0..@height { cover_count(pieces, x, y) == 1 }
  } by {
    cover_is_kept(pieces, x, y, @pieces, @width - 1 - x, y)
  }

  View { ..self, pieces }
}

// Swaps top and bottom.
pub fn View.flip_y(self) -> View {
  claim result.width == @width and result.height == @height
  claim every x: Int, y: Int, cell: Int {
    result.shows(x, y, cell) == @shows(x, @height - 1 - y, cell)
  }

  pieces = @pieces.map(piece => piece.flipped_y(@height))
  prove every x in 0..@width {
    every y in 0..@height { cover_count(pieces, x, y) == 1 }
  } by {
    cover_is_kept(pieces, x, y, @pieces, x, @height - 1 - y)
  }

  View { ..self, pieces }
}

// Swaps x and y. Follow it with flip_x for a quarter turn clockwise.
pub fn View.transpose(self) -> View {
  claim result.width == @height and result.height == @width
  claim every x: Int, y: Int, cell: Int { result.shows(x, y, cell) == @shows(y, x, cell) }

  View { width: @height, height: @width, pieces: @pieces.map(piece => piece.transposed()) }
}

// Tiles the view like wallpaper, with `across` copies in a row and `down` in a column. The copies
// share their cells.
pub fn View.repeat(self, across: Int, down: Int) -> View fails Problem {
  claim succeeds == (min(across, down) >= 0 and max(@width * across, @height * down) <= 1 << 56)
  claim if succeeds {
    result.width == @width * across and result.height == @height * down
  }

  claim if succeeds {
    every x: Int, y: Int, cell: Int {
      result.shows(x, y, cell)
        == (0 <= x < result.width
          and 0 <= y < result.height
          and @shows(x % @width, y % @height, cell))
    }
  }

  if across < 0 or down < 0 { fail :negative_size }
  width = checked_size(i128(@width) * across)
  height = checked_size(i128(@height) * down)
  if width == 0 or height == 0 { return View { width, height, pieces: [] } }

  pieces = @pieces.map(piece => piece.repeated(@width, @height, across, down))

  prove every x in 0..width {
    every y in 0..height { cover_count(pieces, x, y) == 1 }
  } by {
    cover_is_kept(pieces, x, y, @pieces, x % @width, y % @height)
  }

  View { width, height, pieces }
}

// Stretches or shrinks the view to a new size. Each new cell shows the old one under its center, or
// the later one if that's on a boundary. Enlarging makes cells shared.
pub fn View.resize(self, width: Int, height: Int) -> View fails Problem {
  spec is_negative = min(width, height) < 0
  spec is_huge = max(width, height) > 1 << 56

  claim fails == (is_negative or is_huge or (min(@width, @height) == 0 and min(width, height) > 0))
  claim if fails reason {
    if is_negative {
      reason is :negative_size
    } else if is_huge {
      reason is :too_large
    } else {
      reason is :outside_view
    }
  }

  claim if succeeds { result.width == width and result.height == height }
  claim if succeeds {
    every x: Int, y: Int, cell: Int {
      result.shows(x, y, cell)
        == (0 <= x < width
          and 0 <= y < height
          and @shows(under_center(x, @width, width), under_center(y, @height, height), cell))
    }
  }

  if width < 0 or height < 0 { fail :negative_size }
  _ = checked_size(max(width, height))
  if width == 0 or height == 0 { return View { width, height, pieces: [] } }
  if @width == 0 or @height == 0 { fail :outside_view }

  (across, down) = (Scale.resizing(@width, width), Scale.resizing(@height, height))
  View { width, height, pieces: all_scaled(@pieces, across, down, width, height) }
}

// Keeps every `across`th column and every `down`th row, beginning with the first.
pub fn View.thin(self, across: Int, down: Int) -> View fails Problem {
  claim succeeds == (min(across, down) >= 1)
  claim if fails reason {
    if min(across, down) < 0 { reason is :negative_size } else { reason is :zero_step }
  }

  claim if succeeds {
    result.width == @width.ceil_div(across) and result.height == @height.ceil_div(down)
  }

  claim if succeeds {
    every x: Int, y: Int, cell: Int {
      result.shows(x, y, cell) == @shows(x * across, y * down, cell)
    }
  }

  if across < 0 or down < 0 { fail :negative_size }
  if across == 0 or down == 0 { fail :zero_step }

  (width, height) = (@width.ceil_div(across), @height.ceil_div(down))
  pieces = all_scaled(@pieces, Scale { rate: across }, Scale { rate: down }, width, height)
  View { width, height, pieces }
}

// A mosaic of views over one buffer, from left to right. They have to be equally tall.
pub fn View.side_by_side(views: [View]) -> View fails Problem {
  claim succeeds
    == (total_width(views) <= 1 << 56 and every view in views { view.height == views[0].height })
  claim if succeeds {
    result.width == total_width(views) and every view in views { view.height == result.height }
  }

  claim if succeeds {
    every x: Int, y: Int, cell: Int { result.shows(x, y, cell) == row_shows(views, x, y, cell) }
  }

  height = views.first()?.height else 0
  if views.any(view => view.height != height) { fail :mismatched_sizes }
  width = checked_size(views.sum(view => i128(view.width)))

  var row = Row()
  for done, view in views {
    invariant row.width == total_width(views[..done])
    invariant cover_once(row.pieces, row.width, height)
    invariant every x: Int, y: Int, cell: Int {
      any_shows(row.pieces, x, y, cell) == row_shows(views[..done], x, y, cell)
    }

    row.add(view.pieces, view.width)
  }

  View { width, height, pieces: row.pieces }
}

// A mosaic of views over one buffer, from top to bottom. They have to be equally wide.
pub fn View.stacked(views: [View]) -> View fails Problem {
  claim succeeds
    == (total_height(views) <= 1 << 56 and every view in views { view.width == views[0].width })
  claim if succeeds {
    result.height == total_height(views) and every view in views { view.width == result.width }
  }

  claim if succeeds {
    every x: Int, y: Int, cell: Int { result.shows(x, y, cell) == column_shows(views, x, y, cell) }
  }

  turned = views.map(view => view.transpose())
  proof column_is_turned_row(views, turned)
  View.side_by_side(turned).transpose()
}

// Returns the view's cells, row by row.
pub fn View.read<T: Plain>(self, cells: [T]) -> List<T> fails Problem {
  claim succeeds == (@fits(cells.size) and @width * @height <= 1 << 56)
  claim if succeeds { result.size == @width * @height }
  claim every x: Int, y: Int, cell: Int {
    if succeeds and @shows(x, y, cell) { is_copy_of(result, y * @width + x, cells, cell) }
  }

  @check_fits(cells.size)
  layout = Layout.strided(@width, @height, 1, @width, 0)
  if @width == 0 or @height == 0 { return [] }

  var pixels = List.filled(@width * @height, cells[0])
  spec blank = pixels
  copy_pieces(cells, @pieces, edit pixels, [Piece.whole(layout)], @width * @height)
  spec rows = View.whole(layout)
  proof rows_share_no_cell(rows)
  proof pairs_are_cells(cells, self, blank, pixels, rows)
  pixels
}

// Sets each of the view's cells to `value`.
pub fn View.fill<T: Plain>(self, edit cells: [T], value: T) fails Problem {
  claim if fails { identical(cells, old cells) }
  claim succeeds == (@fits(cells.size) and @is_writable())
  claim every at, cell in cells {
    if succeeds {
      identical(cell, if @has_cell(at) { value } else { (old cells)[at] })
    }
  }

  copy_between([value], View.strided(@width, @height, 0, 0), edit cells, self)
}

// Sets the cells within `thickness` of the view's edges to `value`. A line that reaches the middle
// covers the whole view. Whatever the thickness, the view has to be one that `fill` would accept.
pub fn View.draw_keyline<T: Plain>(self, edit cells: [T], thickness: Int, value: T) fails Problem {
  claim if fails { identical(cells, old cells) }
  claim if @shares_a_cell() { fails }
  claim succeeds == (thickness >= 0 and @fits(cells.size) and @is_writable())
  claim if fails reason {
    if thickness < 0 {
      reason is :negative_size
    } else if not @fits(cells.size) {
      reason is :buffer_too_small(size) and @needs(size)
    } else {
      reason is :shared_cell
    }
  }

  // The line shows the value, and the map inside it and the rest of the buffer are as they were.
  claim every x: Int, y: Int, at: Int {
    if succeeds and @shows(x, y, at) {
      if @is_on_keyline(x, y, thickness) {
        is_at(value, cells, at)
      } else {
        is_copy_of(cells, at, old cells, at)
      }
    }
  }

  claim every at, cell in cells { @has_cell(at) or identical(cell, (old cells)[at]) }

  if thickness < 0 { fail :negative_size }

  // Checking each side alone would miss a cell that it shares with another, or with the inside.
  @check_fits(cells.size)
  @check_writable()

  // These are the edges of what's inside the line, which may be empty.
  (left, top) = (min(thickness, @width), min(thickness, @height))
  (right, bottom) = (max(@width - thickness, left), max(@height - thickness, top))
  @fill_rectangle(edit cells, 0, 0, @width, top, value)
  @fill_rectangle(edit cells, 0, top, left, bottom, value)
  @fill_rectangle(edit cells, right, top, @width, bottom, value)
  @fill_rectangle(edit cells, 0, bottom, @width, @height, value)
}

// Fills the columns left..right of the rows top..bottom, in a view that's been checked already.
fn View.fill_rectangle<T: Plain>(
  self,
  edit cells: [T],
  left: Int,
  top: Int,
  right: Int,
  bottom: Int,
  value: T,
) fails Problem {
  require 0 <= left <= right <= @width, 0 <= top <= bottom <= @height

  // As a `proved require`, this would make each importer's release prove `is_writable` again.
  spec is_checked = @fits(cells.size) and not @shares_a_cell()

  claim succeeds
  claim every x: Int, y: Int, at: Int {
    if is_checked and @shows(x, y, at) {
      if left <= x < right and top <= y < bottom {
        is_at(value, cells, at)
      } else {
        is_copy_of(cells, at, old cells, at)
      }
    }
  }

  claim every at, cell in cells {
    if is_checked { @has_cell(at) or identical(cell, (old cells)[at]) }
  }

  (width, height) = (right - left, bottom - top)
  (from, to) = (View.strided(width, height, 0, 0), @crop(left, top, width, height))
  copy_pieces([value], from.pieces, edit cells, to.pieces, width * height)
  proof if is_checked {
    crop_shares_no_cell(self, to, left, top)
    pairs_are_cells([value], from, old cells, cells, to)
    prove every x: Int, y: Int, at: Int {
      if @shows(x, y, at) and left <= x < right and top <= y < bottom { is_at(value, cells, at) }
    } by {
      prove from.shows(x - left, y - top, 0) and to.shows(x - left, y - top, at)
    }
  }
}

// Copies what `from` shows of `source` to the same coordinates of `to`, in `target`.
pub fn copy_between<T: Plain>(source: [T], from: View, edit target: [T], to: View) fails Problem {
  claim if fails { identical(target, old target) }
  claim if to.shares_a_cell() { fails }
  claim succeeds == can_copy(source.size, from, target.size, to)
  claim if fails reason { is_first_problem(reason, source.size, from, target.size, to) }
  claim if succeeds { is_copied(source, from, old target, target, to) }

  check_copy(source.size, from, target.size, to)
  if goes_aside(from.pieces, to.pieces, to.width, to.height, :two) {
    copy_indirectly(source, edit target, move_between(from, to))
  } else {
    copy_pieces(source, from.pieces, edit target, to.pieces, to.width * to.height)
  }

  proof pairs_are_cells(source, from, old target, target, to)
}

// Copies between two views of one buffer. They may overlap, and the result is as if all of `from`
// had been read first.
pub fn copy_within<T: Plain>(edit cells: [T], from: View, to: View) fails Problem {
  claim if fails { identical(cells, old cells) }
  claim if to.shares_a_cell() { fails }
  claim succeeds == can_copy(cells.size, from, cells.size, to)
  claim if fails reason { is_first_problem(reason, cells.size, from, cells.size, to) }
  claim if succeeds { is_copied(old cells, from, old cells, cells, to) }

  check_copy(cells.size, from, cells.size, to)
  copy_in_place(edit cells, move_between(from, to))
  proof pairs_are_cells(old cells, from, old cells, cells, to)
}

fn move_between(from: View, to: View) -> Move {
  claim every size: Size {
    if are_same_size(from, to) and from.fits(size) { result.fits(size) }
  }

  prove every x: Int, y: Int {
    from.shows(x, y, from.cell_at(x, y)) == (0 <= x < from.width and 0 <= y < from.height)
  }

  Move { width: to.width, height: to.height, from: from.pieces, to: to.pieces }
}

// `length` cells that a copy moves together. They begin at the address `from` in the source and
// `to` in the target, and each is a step further on than the last. Steps of 1 mean contiguous
// cells, and a `from_step` of 0 means one cell that's copied to them all.
pub data Run { from: Int, to: Int, length: Int, from_step: Int, to_step: Int }

// Calls `visit` with the runs that make up a copy, in no particular order. Use it when the cells
// aren't in memory, as in a file that's too large to load. If both views are of the same file and
// overlap, it's up to you to read the source first.
pub fn each_run<E>(from: View, to: View, visit: fn(Run) fails E) fails Problem | E {
  // A run only pairs cells that have the same coordinates, and no coordinate is left out.
  claim before report(run, _) {
    not to.shares_a_cell() and every pair: Pair {
      if run.moves(pair) { are_paired(from.pieces, to.pieces, pair) }
    }
  } except [visit]

  claim if succeeds {
    every pair: Pair {
      if are_paired(from.pieces, to.pieces, pair) { was_reported(pair) }
    }
  } except [visit]

  claim if to.shares_a_cell() or not are_same_size(from, to) { fails }

  // A copy that could be made only stops if `visit` fails.
  claim if fails and are_same_size(from, to) and to.is_writable() { report failed _ } except [visit]

  check_same_size(from, to)
  to.check_writable()

  // No tile counts as large here. Planning one by itself helps the cache in a copy in memory, but
  // it can cut a run at the tile's edge, and each run may be a read and a write of a file.
  var plan = Plan(from.pieces, to.pieces, Int.max_value())
  while plan.next() is some(nest) {
    invariant every pair: Pair {
      if plan.owes(pair) { are_paired(from.pieces, to.pieces, pair) }
    }

    invariant every pair: Pair {
      if are_paired(from.pieces, to.pieces, pair) { plan.owes(pair) or was_reported(pair) }
    }

    report_nest(nest, visit)
  }
}

fn report_nest<E>(nest: Nest, visit: fn(Run) fails E) fails E {
  claim before report(run, _) {
    every pair: Pair {
      if run.moves(pair) { nest.moves(pair) }
    }
  } except [visit]

  claim if succeeds {
    every pair: Pair {
      if nest.moves(pair) { was_reported(pair) }
    }
  } except [visit]

  for layer in 0..nest.loops[3].count {
    for index in 0..nest.loops[2].count { report_sheet(Sheet.of(nest, index, layer), visit) }
  }
}

fn report_sheet<E>(sheet: Sheet, visit: fn(Run) fails E) fails E {
  claim before report(run, _) {
    every pair: Pair {
      if run.moves(pair) { sheet.moves(pair) }
    }
  } except [visit]

  claim if succeeds {
    every pair: Pair {
      if sheet.moves(pair) { was_reported(pair) }
    }
  } except [visit]

  for row in 0..sheet.rows.count { report(Run.of(sheet, row), visit) }
}

fn Run.of(sheet: Sheet, row: Int) -> Run {
  claim every pair: Pair { result.moves(pair) == sheet.row_moves(row, pair) }

  Sheet { from, to, run, rows } = sheet
  (from_step, to_step) = if run.count == 1 { (1, 1) } else { (run.from, run.to) }
  Run {
    from: from + row * rows.from,
    to: to + row * rows.to,
    length: run.count,
    from_step,
    to_step,
  }
}

// Every run goes through here, since a claim can't name the calls of a parameter.
fn report<E>(run: Run, visit: fn(Run) fails E) fails E { visit(run) }

fn check_copy(source_size: Size, from: View, target_size: Size, to: View) fails Problem {
  claim succeeds == can_copy(source_size, from, target_size, to)
  claim if to.shares_a_cell() { fails }
  claim if fails reason { is_first_problem(reason, source_size, from, target_size, to) }

  check_same_size(from, to)
  from.check_fits(source_size)
  to.check_fits(target_size)
  to.check_writable()
}

fn View.check_writable(self) fails Problem {
  if not @is_writable() { fail :shared_cell }
}

fn View.check_fits(self, buffer_size: Size) fails Problem {
  claim succeeds == @fits(buffer_size)
  claim if fails { fails :buffer_too_small(needed) and @needs(needed) }

  // A buffer usually holds its whole raster, which is quicker to test.
  if @pieces.all(piece => piece.layout.end <= buffer_size) { return }

  needed = @buffer_size()
  if buffer_size < needed { fail :buffer_too_small(needed) }
}

fn check_same_size(from: View, to: View) fails Problem {
  if from.width != to.width or from.height != to.height { fail :mismatched_sizes }
}
