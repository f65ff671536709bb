// Copies between two views of one buffer, as if the source had been read first.
//
// Really reading it all first could double the memory that a huge raster takes. So a copy is cut
// into parts that fit in the cache, and a part is only kept aside while another needs the place it
// came from.

part proofs/in_place

import ../formula/piece { addresses_of, has_cell }
import ../overlap/footprints { overlap, overwriters_of }
import ./aside { Saved, relay, restore, save }
import ./between { Starts, copy_pieces }
import ./effect { has_copied, is_same_outside }
import ./effort { is_quicker_aside }
import ./grain { Grain }
import ./move { Bands, Move, any_pairs }
import ./nest { Pair }
import ./plan { are_paired }
import ./schedule { Step, is_safe, may_follow, safe_order, stage_of }
import ./shapes { shape_of_parts }

pub fn copy_in_place<T: Plain>(edit cells: [T], move: Move, grain: Grain = Grain {}) {
  proved require move.fits(cells.size)
  claim has_copied(old cells, old cells, cells, pair => move.pairs(pair))

  if move.to.is_empty() or copy_directly(move, edit cells, grain) { return }

  var spare = List<List<T>>()
  if move.size() > grain.part_cells and division_of(move, grain) is some(division) {
    copy_parts(edit cells, division, edit spare, grain)
  } else {
    relay(move, none, edit cells, edit spare, grain)
  }
}

// A move's parts, the others that may overwrite each one's source, and an order that's safe.
pub type Division {
  pub readonly parts: List<Move>,
  overwriters: List<List<Int>>,
  pub readonly steps: List<Step>,
}
  claim lists_overlaps(@overwriters, @parts) and is_safe(@steps, @overwriters)
  claim every part in 0..@parts.size { stage_of(part, @steps) is :written }

// Returns none if keeping track of the parts would cost more than it saved.
pub fn division_of(move: Move, grain: Grain) -> Division? {
  proved require move.is_bounded()
  claim if result is some(division) { move.is_made_of(division.parts) }

  parts = try if move.to[0].runs_down() {
    parts_of(move.transposed(), grain)
  } else {
    parts_of(move, grain)
  }

  (sources, targets) = (parts.map(part => part.from[..]), parts.map(part => part.to[..]))
  overwriters =
    try overwriters_of(sources, targets, move.size() / grain.part_cells * grain.overlaps)
  division = Division { parts, steps: safe_order(overwriters), overwriters }
  if division.memory(grain) <= move.size() { division } else { none }
}

// The most that it needs at once, in cells.
fn Division.memory(self, grain: Grain) -> Int {
  var aside = 0, most = 0
  for step in @steps {
    match step {
      :direct(index) => most = max(most, aside + @parts[index].size())
      :save(index) => aside += @parts[index].size()
      :restore(index) => (most, aside) = (max(most, aside), aside - @parts[index].size())
    }
  }

  most + @parts.sum(part => part.from.size + part.to.size) * grain.crop_cost
}

fn copy_parts<T: Plain>(
  edit cells: [T],
  division: Division,
  edit spare: List<List<T>>,
  grain: Grain,
) {
  proved require every part in division.parts { part.fits(cells.size) }
  claim has_copied(old cells, old cells, cells, pair => any_pairs(division.parts, pair))

  Division { parts, overwriters, steps } = division
  var saved = List.filled_by(parts.size, _ => Saved<T>.nothing())
  for done, step in steps {
    invariant saved.size == parts.size and has_taken(steps[..done], parts, old cells, cells)
    invariant every index, part in parts {
      if stage_of(index, steps[..done]) is :saved { saved[index].holds(part, old cells) }
    }

    spec before = cells
    prove may_follow(step, steps[..done], overwriters)
    match step {
      :direct(index) => copy_part(parts[index], edit cells, edit spare, grain)
      :save(index) => {
        saved[index] = save(parts[index], cells, edit spare, grain)
        proof saved_while_intact(saved[index], parts[index], old cells, cells)
      }
      :restore(index) => restore(parts[index], edit saved[index], edit cells, edit spare, grain)
    }

    proof one_more_is_taken(steps[..done + 1], parts, overwriters, old cells, before, cells)
  }
}

// Copies one part in a single step, though it may overlap itself.
fn copy_part<T: Plain>(move: Move, edit cells: [T], edit spare: List<List<T>>, grain: Grain) {
  proved require move.fits(cells.size)
  claim has_copied(old cells, old cells, cells, pair => move.pairs(pair))

  if not copy_directly(move, edit cells, grain) { relay(move, none, edit cells, edit spare, grain) }
}

// Does a move with no cells aside. If that's unsafe or slow, it does nothing and returns false.
fn copy_directly<T: Plain>(move: Move, edit cells: [T], grain: Grain) -> Bool {
  claim if result {
    has_copied(old cells, old cells, cells, pair => move.pairs(pair))
  } else {
    identical(cells, old cells)
  }

  (source, target) = (addresses_of(move.from), addresses_of(move.to))
  if source.meets(target) or is_quicker_aside(move.from, move.to, move.width, move.height, grain) {
    return false
  }

  split = max(source.low, target.low)
  if source.low < target.low {
    starts = Starts { target: split }
    copy_pieces(cells[..split], move.from, edit cells[split..], move.to, move.size(), grain, starts)
    proof copied_across(move, starts, split, cells.size - split, old cells, cells)
  } else {
    starts = Starts { source: split }
    copy_pieces(cells[split..], move.from, edit cells[..split], move.to, move.size(), grain, starts)
    proof copied_across(move, starts, cells.size - split, split, old cells, cells)
  }

  true
}

// Returns none if its pieces are too thin to be worth cutting.
fn parts_of(move: Move, grain: Grain) -> List<Move>? {
  proved require move.is_bounded()
  claim if result is some(parts) { move.is_made_of(parts) }

  var bands = Bands(move, try shape_of_parts(move, grain)), parts = List<Move>()
  while bands.next() is some(band) {
    invariant bands.is_of(move)
    invariant every pair: Pair { any_pairs(parts, pair) == bands.has_given(pair) }

    parts.append(band)
  }

  parts
}
