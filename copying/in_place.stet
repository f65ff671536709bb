// Copies between two views of one buffer, as if the source had been read first.
//
// Really reading it all first could double the memory that a huge raster takes. So a copy is cut
// into parts that fit in the cache, and a part is only kept aside while another needs the place it
// came from. A copy between two buffers can go by the same parts, if a direct one would be slow.

part proofs/in_place

import ../formula/layout { Layout }
import ../formula/piece { Piece, addresses_of, all_cropped, any_shows, has_cell, is_unshared }
import ../overlap/footprints { overlap, overwriters_of }
import ../overlap/sharing { unrepeated_piece_is_unshared }
import ./between { Starts, copy_pieces }
import ./dividing { Shape, shape_between_buffers, shape_of_parts }
import ./effect { has_copied, is_moved_to, is_same_outside }
import ./effort { is_quicker_aside }
import ./grain { Grain }
import ./nest { Pair }
import ./plan { are_paired }
import ./schedule { Step, is_safe, may_follow, safe_order, stage_of }

// Two views of this size. Both fit the buffer, and `to` has no shared cell.
pub data Move { width: Size, height: Size, from: List<Piece>, to: List<Piece> }

pub spec fn Move.pairs(self, pair: Pair) -> Bool { are_paired(@from, @to, pair) }

// Whether the source has a cell in the buffer at each coordinate, and the target has none outside
// them.
pub spec fn Move.fits(self, size: Int) -> Bool {
  opaque

  claim if result { @is_bounded() }

  (every x: Int, y: Int {
    if @has(x, y) {
      any cell in 0..size { any_shows(@from, x, y, cell) }
    }
  })
    and every x: Int, y: Int, cell: Int {
      if any_shows(@to, x, y, cell) { @has(x, y) }
    }
}

spec fn Move.has(self, x: Int, y: Int) -> Bool { 0 <= x < @width and 0 <= y < @height }

pub fn copy_in_place<T: Plain>(edit cells: [T], move: Move, grain: Grain = Grain {}) {
  proved require move.fits(cells.size)
  claim has_copied(old cells, old cells, cells, pair => move.pairs(pair))

  if move.to.is_empty() or move.run_directly(edit cells, grain) { return }

  var spare = List<List<T>>()
  if move.size() > grain.part_cells and move.divided(grain) is some(division) {
    copy_parts(edit cells, division, edit spare, grain)
  } else {
    var saved = move.save(cells, edit spare, grain)
    move.restore(edit saved, edit cells, edit spare, grain)
  }
}

// Copies from one buffer to another, by setting each part aside in turn.
pub fn copy_indirectly<T: Plain>(
  source: [T],
  edit target: [T],
  move: Move,
  grain: Grain = Grain {},
) {
  proved require move.fits(source.size)
  claim has_copied(source, old target, target, pair => move.pairs(pair))

  Shape { width, height } = shape_between_buffers(move, grain)
  var spare = List<List<T>>()
  for top in 0..move.height by height {
    invariant has_copied(
      source,
      old target,
      target,
      pair => move.pairs_in(0, 0, move.width, min(top, move.height), pair),
    )

    band = move.part(0, top, move.width, min(height, move.height - top))
    relay_parts(source, edit target, band.columns(width), edit spare, grain)
  }
}

fn relay_parts<T: Plain>(
  source: [T],
  edit target: [T],
  parts: [Move],
  edit spare: List<List<T>>,
  grain: Grain,
) {
  proved require every part in parts { part.fits(source.size) }
  claim has_copied(source, old target, target, pair => any_pairs(parts, pair))

  for part in parts {
    var saved = part.save(source, edit spare, grain)
    part.restore(edit saved, edit target, edit spare, grain)
  }
}

// A move's parts, the others that may overwrite each one's source, and an order that's safe.
pub type Division {
  pub readonly parts: List<Move>,
  overwriters: List<List<Int>>,
  pub readonly steps: List<Step>,
}
  claim lists_overlaps(@overwriters, @parts) and is_safe(@steps, @overwriters)
  claim every part in 0..@parts.size { stage_of(part, @steps) is :written }

// Returns none if keeping track of the parts would cost more than it saved.
pub fn Move.divided(self, grain: Grain) -> Division? {
  proved require @is_bounded()
  claim if result is some(division) { @is_made_of(division.parts) }

  parts = try if @to[0].runs_down() { @transposed().parts(grain) } else { @parts(grain) }
  (sources, targets) = (parts.map(part => part.from[..]), parts.map(part => part.to[..]))
  overwriters = try overwriters_of(sources, targets, @size() / grain.part_cells * grain.overlaps)
  division = Division { parts, steps: safe_order(overwriters), overwriters }
  if division.memory(grain) <= @size() { division } else { none }
}

// The most that it needs at once, in cells.
fn Division.memory(self, grain: Grain) -> Int {
  var aside = 0, most = 0
  for step in @steps {
    match step {
      :direct(index) => most = max(most, aside + @parts[index].size())
      :save(index) => aside += @parts[index].size()
      :restore(index) => (most, aside) = (max(most, aside), aside - @parts[index].size())
    }
  }

  most + @parts.sum(part => part.from.size + part.to.size) * grain.crop_cost
}

fn copy_parts<T: Plain>(
  edit cells: [T],
  division: Division,
  edit spare: List<List<T>>,
  grain: Grain,
) {
  proved require every part in division.parts { part.fits(cells.size) }
  claim has_copied(old cells, old cells, cells, pair => any_pairs(division.parts, pair))

  Division { parts, overwriters, steps } = division
  var saved = List.filled_by(parts.size, _ => Saved<T> { cells: [], pieces: [] })
  for done, step in steps {
    invariant saved.size == parts.size and has_taken(steps[..done], parts, old cells, cells)
    invariant every index, part in parts {
      if stage_of(index, steps[..done]) is :saved { saved[index].holds(part, old cells) }
    }

    spec before = cells
    prove may_follow(step, steps[..done], overwriters)
    match step {
      :direct(index) => parts[index].run(edit cells, edit spare, grain)
      :save(index) => {
        saved[index] = parts[index].save(cells, edit spare, grain)
        proof saved_while_intact(saved[index], parts[index], old cells, cells)
      }
      :restore(index) => parts[index].restore(edit saved[index], edit cells, edit spare, grain)
    }

    proof one_more_is_taken(steps[..done + 1], parts, overwriters, old cells, before, cells)
  }
}

// Does a whole move at once. `spare` has lists to save cells in, which are still in the cache.
fn Move.run<T: Plain>(self, edit cells: [T], edit spare: List<List<T>>, grain: Grain) {
  proved require @fits(cells.size)
  claim has_copied(old cells, old cells, cells, pair => @pairs(pair))

  if @run_directly(edit cells, grain) { return }

  var saved = @save(cells, edit spare, grain)
  @restore(edit saved, edit cells, edit spare, grain)
}

// Does a move with no cells aside. If that's unsafe or slow, it does nothing and returns false.
fn Move.run_directly<T: Plain>(self, edit cells: [T], grain: Grain) -> Bool {
  claim if result {
    has_copied(old cells, old cells, cells, pair => @pairs(pair))
  } else {
    identical(cells, old cells)
  }

  (source, target) = (addresses_of(@from), addresses_of(@to))
  if source.meets(target) or is_quicker_aside(@from, @to, @width, @height, grain) { return false }

  split = max(source.low, target.low)
  if source.low < target.low {
    starts = Starts { target: split }
    copy_pieces(cells[..split], @from, edit cells[split..], @to, @size(), grain, starts)
    proof copied_across(self, starts, split, cells.size - split, old cells, cells)
  } else {
    starts = Starts { source: split }
    copy_pieces(cells[split..], @from, edit cells[..split], @to, @size(), grain, starts)
    proof copied_across(self, starts, cells.size - split, split, old cells, cells)
  }

  true
}

// A move's source cells, while they're kept aside, and the view that says where each one is.
type Saved<T: Plain> { cells: List<T>, pieces: List<Piece> }

fn Move.save<T: Plain>(self, cells: [T], edit spare: List<List<T>>, grain: Grain) -> Saved<T> {
  proved require @fits(cells.size)
  claim result.holds(self, cells)

  slots = @slots(grain)
  var aside = spare.pop() else List<T>()
  aside.grow_to(slots.layout.end, cells[0])
  spec before = aside
  copy_pieces(cells, @from, edit aside, [slots], @size(), grain)
  saved = Saved { cells: aside, pieces: [slots] }
  proof copied_aside(self, cells, before, saved)
  saved
}

fn Move.restore<T: Plain>(
  self,
  edit saved: Saved<T>,
  edit cells: [T],
  edit spare: List<List<T>>,
  grain: Grain,
) {
  claim every source: List<T> {
    if @fits(source.size) and (old saved).holds(self, source) {
      has_copied(source, old cells, cells, pair => @pairs(pair))
    }
  } by {
    copied_back(self, source, old saved, old cells, cells)
  }

  copy_pieces(saved.cells, saved.pieces, edit cells, @to, @size(), grain)
  spare.push(saved.cells.take())
}

// Where each cell is kept while it's aside.
fn Move.slots(self, grain: Grain) -> Piece {
  claim is_unshared([result]) and @has_slots([result], result.layout.end)

  layout = Layout.tiled(@width, @height, @slot_tile_width(grain), @height, 0) catch _ {
    panic("a writable view has more cells than its buffer")
  }

  slots = Piece.whole(layout)
  prove layout.has_independent_axes()
  proof unrepeated_piece_is_unshared(slots)
  prove every x: Int, y: Int {
    if @has(x, y) {
      any_shows([slots], x, y, slots.column_at(x, y) + slots.row_at(x, y))
    }
  }

  slots
}

// Cells are saved in about the target's order, so that each core restores those that it saved.
fn Move.slot_tile_width(self, grain: Grain) -> Int {
  period = @to[0].x.period()
  if not (grain.large_tile_side <= period <= @width / 4) { return @width }
  if @from.size == 1 and @to.size == 1 { return period }

  // All of a mosaic may be aside at once, so its last tile mustn't add much padding. And each
  // piece with tiles or repeats of another size would be cut into many runs.
  is_padded = @width.round_up(period) - @width > @width / 16
  if is_padded or not are_in_step(@from, period) or not are_in_step(@to, period) { return @width }
  period
}

fn are_in_step(pieces: [Piece], period: Int) -> Bool {
  pieces.all(piece => piece.x.period() == 1 or piece.x.period() == period)
}

pub fn Move.size(self) -> Size { @width * @height }

// Returns none if its pieces are too thin to be worth cutting.
fn Move.parts(self, grain: Grain) -> List<Move>? {
  proved require @is_bounded()
  claim if result is some(parts) { @is_made_of(parts) }

  Shape { width, height } = try shape_of_parts(self, grain)
  var parts = List<Move>()
  for top in 0..@height by height {
    invariant every pair: Pair {
      any_pairs(parts, pair) == @pairs_in(0, 0, @width, min(top, @height), pair)
    }

    parts.append(@part(0, top, @width, min(height, @height - top)).columns(width))
  }

  parts
}

fn Move.columns(self, width: Size) -> List<Move> {
  claim every part in result { part.fits_like(self) }
  claim every pair: Pair {
    any_pairs(result, pair) == @pairs_in(0, 0, @width, @height, pair)
  }

  var parts = List<Move>()
  for left in 0..@width by width {
    parts.push(@part(left, 0, min(width, @width - left), @height))
  }

  parts
}

fn Move.part(self, left: Size, top: Size, width: Size, height: Size) -> Move {
  proved require left + width <= @width, top + height <= @height
  claim result.width == width and result.height == height and result.fits_like(self)
  claim every pair: Pair {
    result.pairs(pair) == @pairs_in(left, top, width, height, pair)
  }

  claim every pair: Pair {
    result.pairs(pair) == result.pairs_in(0, 0, width, height, pair)
  }

  from = all_cropped(@from, left, top, width, height)
  to = all_cropped(@to, left, top, width, height)
  part = Move { width, height, from, to }
  proof part_is_cropped(self, part, left, top)
  part
}

fn Move.transposed(self) -> Move {
  claim result.fits_like(self) and every pair: Pair { result.pairs(pair) == @pairs(pair) }

  (from, to) = (@from.map(piece => piece.transposed()), @to.map(piece => piece.transposed()))
  prove every x: Int, y: Int, cell: Int {
    any_shows(from, x, y, cell) == any_shows(@from, y, x, cell)
      and any_shows(to, x, y, cell) == any_shows(@to, y, x, cell)
  }

  Move { width: @height, height: @width, from, to }
}
