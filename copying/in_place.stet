// Copies between two views of one buffer, as if the source had been read first.
//
// Really reading it all first could double the memory that a huge raster takes. So a copy is cut
// into parts that fit in the cache, and a part is only kept aside while another needs the place it
// came from.

part proofs/in_place

import ../formula/piece { addresses_of, has_cell }
import ./aside { Saved, relay, restore, save }
import ./between { Starts, copy_pieces }
import ./division { Division, lists_overlaps }
import ./effect { has_copied, is_same_outside }
import ./grain { Grain }
import ./move { Move, any_pairs }
import ./nest { Pair }
import ./plan { are_paired }
import ./route { goes_aside }
import ./schedule { Step, may_follow, stage_of }

pub fn copy_in_place<T: Plain>(edit cells: [T], move: Move, grain: Grain = Grain {}) {
  proved require move.fits(cells.size)
  claim has_copied(old cells, old cells, cells, pair => move.pairs(pair))

  if move.to.is_empty() or copy_directly(move, edit cells, grain) { return }

  var spare = List<List<T>>()
  if move.size() > grain.part_cells and Division.of(move, grain) is some(division) {
    copy_parts(edit cells, division, edit spare, grain)
  } else {
    relay(move, none, edit cells, edit spare, grain)
  }
}

fn copy_parts<T: Plain>(
  edit cells: [T],
  division: Division,
  edit spare: List<List<T>>,
  grain: Grain,
) {
  proved require every part in division.parts { part.fits(cells.size) }
  claim has_copied(old cells, old cells, cells, pair => any_pairs(division.parts, pair))

  Division { parts, overwriters, steps } = division
  var saved = List.filled_by(parts.size, _ => Saved<T>.nothing())
  for done, step in steps {
    invariant saved.size == parts.size and has_taken(steps[..done], parts, old cells, cells)
    invariant every index, part in parts {
      if stage_of(index, steps[..done]) is :saved { saved[index].holds(part, old cells) }
    }

    spec before = cells
    prove may_follow(step, steps[..done], overwriters)
    match step {
      :direct(index) => copy_part(parts[index], edit cells, edit spare, grain)
      :save(index) => {
        saved[index] = save(parts[index], cells, edit spare, grain)
        proof saved_while_intact(saved[index], parts[index], old cells, cells)
      }
      :restore(index) => restore(parts[index], edit saved[index], edit cells, edit spare, grain)
    }

    proof one_more_is_taken(steps[..done + 1], parts, overwriters, old cells, before, cells)
  }
}

// Copies one part in a single step, though it may overlap itself.
fn copy_part<T: Plain>(move: Move, edit cells: [T], edit spare: List<List<T>>, grain: Grain) {
  proved require move.fits(cells.size)
  claim has_copied(old cells, old cells, cells, pair => move.pairs(pair))

  if not copy_directly(move, edit cells, grain) { relay(move, none, edit cells, edit spare, grain) }
}

// Copies from one end of the buffer to the other. If the move's cells have to go aside instead, it
// does nothing and returns false.
fn copy_directly<T: Plain>(move: Move, edit cells: [T], grain: Grain) -> Bool {
  claim if result {
    has_copied(old cells, old cells, cells, pair => move.pairs(pair))
  } else {
    identical(cells, old cells)
  }

  (source, target) = (addresses_of(move.from), addresses_of(move.to))
  if goes_aside(move.from, move.to, move.width, move.height, :one(source, target), grain) {
    return false
  }

  split = max(source.low, target.low)
  if source.low < target.low {
    starts = Starts { target: split }
    copy_pieces(cells[..split], move.from, edit cells[split..], move.to, move.size(), grain, starts)
    proof copied_across(move, starts, split, cells.size - split, old cells, cells)
  } else {
    starts = Starts { source: split }
    copy_pieces(cells[split..], move.from, edit cells[..split], move.to, move.size(), grain, starts)
    proof copied_across(move, starts, cells.size - split, split, old cells, cells)
  }

  true
}
