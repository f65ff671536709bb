// Copies between two views of one buffer, as if the source had been read first.
//
// Really reading it all first could double the memory that a huge raster takes. So a copy is cut
// into parts that fit in the cache, and a part is only kept aside while another needs the place it
// came from. A copy between two buffers can go by the same parts, if a direct one would be slow.

part proofs/in_place

import ../formula/layout { Layout }
import ../formula/piece { Piece, addresses_of, any_shows, has_cell, is_unshared }
import ../overlap/footprints { overlap, overwriters_of }
import ../overlap/sharing { unrepeated_piece_is_unshared }
import ./between { Starts, copy_pieces }
import ./shapes { shape_between_buffers, shape_of_parts }
import ./effect { has_copied, is_moved_to, is_same_outside }
import ./effort { is_quicker_aside }
import ./grain { Grain }
import ./move { Bands, Move, any_pairs }
import ./nest { Pair }
import ./plan { are_paired }
import ./schedule { Step, is_safe, may_follow, safe_order, stage_of }

pub fn copy_in_place<T: Plain>(edit cells: [T], move: Move, grain: Grain = Grain {}) {
  proved require move.fits(cells.size)
  claim has_copied(old cells, old cells, cells, pair => move.pairs(pair))

  if move.to.is_empty() or copy_directly(move, edit cells, grain) { return }

  var spare = List<List<T>>()
  if move.size() > grain.part_cells and division_of(move, grain) is some(division) {
    copy_parts(edit cells, division, edit spare, grain)
  } else {
    var saved = save(move, cells, edit spare, grain)
    restore(move, edit saved, edit cells, edit spare, grain)
  }
}

// Copies from one buffer to another, by setting each part aside in turn.
pub fn copy_indirectly<T: Plain>(
  source: [T],
  edit target: [T],
  move: Move,
  grain: Grain = Grain {},
) {
  proved require move.fits(source.size)
  claim has_copied(source, old target, target, pair => move.pairs(pair))

  var bands = Bands(move, shape_between_buffers(move, grain)), spare = List<List<T>>()
  while bands.next() is some(parts) {
    invariant bands.is_of(move)
    invariant has_copied(source, old target, target, pair => bands.has_given(pair))

    relay_parts(source, edit target, parts, edit spare, grain)
  }
}

fn relay_parts<T: Plain>(
  source: [T],
  edit target: [T],
  parts: [Move],
  edit spare: List<List<T>>,
  grain: Grain,
) {
  proved require every part in parts { part.fits(source.size) }
  claim has_copied(source, old target, target, pair => any_pairs(parts, pair))

  for part in parts {
    var saved = save(part, source, edit spare, grain)
    restore(part, edit saved, edit target, edit spare, grain)
  }
}

// A move's parts, the others that may overwrite each one's source, and an order that's safe.
pub type Division {
  pub readonly parts: List<Move>,
  overwriters: List<List<Int>>,
  pub readonly steps: List<Step>,
}
  claim lists_overlaps(@overwriters, @parts) and is_safe(@steps, @overwriters)
  claim every part in 0..@parts.size { stage_of(part, @steps) is :written }

// Returns none if keeping track of the parts would cost more than it saved.
pub fn division_of(move: Move, grain: Grain) -> Division? {
  proved require move.is_bounded()
  claim if result is some(division) { move.is_made_of(division.parts) }

  parts = try if move.to[0].runs_down() {
    parts_of(move.transposed(), grain)
  } else {
    parts_of(move, grain)
  }

  (sources, targets) = (parts.map(part => part.from[..]), parts.map(part => part.to[..]))
  overwriters =
    try overwriters_of(sources, targets, move.size() / grain.part_cells * grain.overlaps)
  division = Division { parts, steps: safe_order(overwriters), overwriters }
  if division.memory(grain) <= move.size() { division } else { none }
}

// The most that it needs at once, in cells.
fn Division.memory(self, grain: Grain) -> Int {
  var aside = 0, most = 0
  for step in @steps {
    match step {
      :direct(index) => most = max(most, aside + @parts[index].size())
      :save(index) => aside += @parts[index].size()
      :restore(index) => (most, aside) = (max(most, aside), aside - @parts[index].size())
    }
  }

  most + @parts.sum(part => part.from.size + part.to.size) * grain.crop_cost
}

fn copy_parts<T: Plain>(
  edit cells: [T],
  division: Division,
  edit spare: List<List<T>>,
  grain: Grain,
) {
  proved require every part in division.parts { part.fits(cells.size) }
  claim has_copied(old cells, old cells, cells, pair => any_pairs(division.parts, pair))

  Division { parts, overwriters, steps } = division
  var saved = List.filled_by(parts.size, _ => Saved<T> { cells: [], pieces: [] })
  for done, step in steps {
    invariant saved.size == parts.size and has_taken(steps[..done], parts, old cells, cells)
    invariant every index, part in parts {
      if stage_of(index, steps[..done]) is :saved { saved[index].holds(part, old cells) }
    }

    spec before = cells
    prove may_follow(step, steps[..done], overwriters)
    match step {
      :direct(index) => copy_part(parts[index], edit cells, edit spare, grain)
      :save(index) => {
        saved[index] = save(parts[index], cells, edit spare, grain)
        proof saved_while_intact(saved[index], parts[index], old cells, cells)
      }
      :restore(index) => restore(parts[index], edit saved[index], edit cells, edit spare, grain)
    }

    proof one_more_is_taken(steps[..done + 1], parts, overwriters, old cells, before, cells)
  }
}

// Does a whole move at once. `spare` has lists to save cells in, which are still in the cache.
fn copy_part<T: Plain>(move: Move, edit cells: [T], edit spare: List<List<T>>, grain: Grain) {
  proved require move.fits(cells.size)
  claim has_copied(old cells, old cells, cells, pair => move.pairs(pair))

  if copy_directly(move, edit cells, grain) { return }

  var saved = save(move, cells, edit spare, grain)
  restore(move, edit saved, edit cells, edit spare, grain)
}

// Does a move with no cells aside. If that's unsafe or slow, it does nothing and returns false.
fn copy_directly<T: Plain>(move: Move, edit cells: [T], grain: Grain) -> Bool {
  claim if result {
    has_copied(old cells, old cells, cells, pair => move.pairs(pair))
  } else {
    identical(cells, old cells)
  }

  (source, target) = (addresses_of(move.from), addresses_of(move.to))
  if source.meets(target) or is_quicker_aside(move.from, move.to, move.width, move.height, grain) {
    return false
  }

  split = max(source.low, target.low)
  if source.low < target.low {
    starts = Starts { target: split }
    copy_pieces(cells[..split], move.from, edit cells[split..], move.to, move.size(), grain, starts)
    proof copied_across(move, starts, split, cells.size - split, old cells, cells)
  } else {
    starts = Starts { source: split }
    copy_pieces(cells[split..], move.from, edit cells[..split], move.to, move.size(), grain, starts)
    proof copied_across(move, starts, cells.size - split, split, old cells, cells)
  }

  true
}

// A move's source cells, while they're kept aside, and the view that says where each one is.
type Saved<T: Plain> { cells: List<T>, pieces: List<Piece> }

fn save<T: Plain>(move: Move, cells: [T], edit spare: List<List<T>>, grain: Grain) -> Saved<T> {
  proved require move.fits(cells.size)
  claim result.holds(move, cells)

  slots = slots_for(move, grain)
  var aside = spare.pop() else List<T>()
  aside.grow_to(slots.layout.end, cells[0])
  spec before = aside
  copy_pieces(cells, move.from, edit aside, [slots], move.size(), grain)
  saved = Saved { cells: aside, pieces: [slots] }
  proof copied_aside(move, cells, before, saved)
  saved
}

fn restore<T: Plain>(
  move: Move,
  edit saved: Saved<T>,
  edit cells: [T],
  edit spare: List<List<T>>,
  grain: Grain,
) {
  claim every source: List<T> {
    if move.fits(source.size) and (old saved).holds(move, source) {
      has_copied(source, old cells, cells, pair => move.pairs(pair))
    }
  } by {
    copied_back(move, source, old saved, old cells, cells)
  }

  copy_pieces(saved.cells, saved.pieces, edit cells, move.to, move.size(), grain)
  spare.push(saved.cells.take())
}

// Where each cell is kept while it's aside.
fn slots_for(move: Move, grain: Grain) -> Piece {
  claim is_unshared([result]) and has_slots(move, [result], result.layout.end)

  layout = Layout.tiled(
    move.width,
    move.height,
    slot_tile_width(move, grain),
    move.height,
    0,
  ) catch _ {
    panic("a writable view has more cells than its buffer")
  }

  slots = Piece.whole(layout)
  prove layout.has_independent_axes()
  proof unrepeated_piece_is_unshared(slots)
  prove every x: Int, y: Int {
    if move.has(x, y) {
      any_shows([slots], x, y, slots.column_at(x, y) + slots.row_at(x, y))
    }
  }

  slots
}

// Cells are saved in about the target's order, so that each core restores those that it saved.
fn slot_tile_width(move: Move, grain: Grain) -> Int {
  period = move.to[0].x.period()
  if not (grain.large_tile_side <= period <= move.width / 4) { return move.width }
  if move.from.size == 1 and move.to.size == 1 { return period }

  // All of a mosaic may be aside at once, so its last tile mustn't add much padding. And each
  // piece with tiles or repeats of another size would be cut into many runs.
  is_padded = move.width.round_up(period) - move.width > move.width / 16
  if is_padded or not are_in_step(move.from, period) or not are_in_step(move.to, period) {
    return move.width
  }

  period
}

fn are_in_step(pieces: [Piece], period: Int) -> Bool {
  pieces.all(piece => piece.x.period() == 1 or piece.x.period() == period)
}

// Returns none if its pieces are too thin to be worth cutting.
fn parts_of(move: Move, grain: Grain) -> List<Move>? {
  proved require move.is_bounded()
  claim if result is some(parts) { move.is_made_of(parts) }

  var bands = Bands(move, try shape_of_parts(move, grain)), parts = List<Move>()
  while bands.next() is some(band) {
    invariant bands.is_of(move)
    invariant every pair: Pair { any_pairs(parts, pair) == bands.has_given(pair) }

    parts.append(band)
  }

  parts
}
