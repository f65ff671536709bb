// Cuts a move within one buffer into parts, and puts those in an order.

import ../overlap/footprints { overlap, overwriters_of }
import ./grain { Grain }
import ./move { Bands, Move, any_pairs }
import ./nest { Pair }
import ./schedule { Step, is_safe, safe_order, stage_of }
import ./shapes { shape_of_parts }

// A move's parts, the others that may overwrite each one's source, and an order that's safe.
pub type Division {
  pub readonly parts: List<Move>,
  pub readonly overwriters: List<List<Int>>,
  pub readonly steps: List<Step>,
}
  claim lists_overlaps(@overwriters, @parts) and is_safe(@steps, @overwriters)
  claim every part in 0..@parts.size { stage_of(part, @steps) is :written }

pub spec fn lists_overlaps(overwriters: [List<Int>], parts: [Move]) -> Bool {
  overwriters.size == parts.size and every reader, source in parts {
    every writer, target in parts {
      if reader != writer and overlap(source.from, target.to) { overwriters[reader].has(writer) }
    }
  }
}

// Returns none if keeping track of the parts would cost more than it saved.
pub fn Division.of(move: Move, grain: Grain) -> Division? {
  proved require move.is_bounded()
  claim if result is some(division) { move.is_made_of(division.parts) }

  parts = try if move.to[0].runs_down() {
    parts_of(move.transposed(), grain)
  } else {
    parts_of(move, grain)
  }

  (sources, targets) = (parts.map(part => part.from[..]), parts.map(part => part.to[..]))
  overwriters =
    try overwriters_of(sources, targets, move.size() / grain.part_cells * grain.overlaps)
  division = Division { parts, steps: safe_order(overwriters), overwriters }
  if division.memory(grain) <= move.size() { division } else { none }
}

// Returns none if its pieces are too thin to be worth cutting.
fn parts_of(move: Move, grain: Grain) -> List<Move>? {
  proved require move.is_bounded()
  claim if result is some(parts) { move.is_made_of(parts) }

  var bands = Bands(move, try shape_of_parts(move, grain)), parts = List<Move>()
  while bands.next() is some(band) {
    invariant every pair: Pair { any_pairs(parts, pair) == bands.has_given(pair) }

    parts.append(band)
  }

  parts
}

// The most that it needs at once, in cells.
fn Division.memory(self, grain: Grain) -> Int {
  var aside = 0, most = 0
  for step in @steps {
    match step {
      :direct(index) => most = max(most, aside + @parts[index].size())
      :save(index) => aside += @parts[index].size()
      :restore(index) => (most, aside) = (max(most, aside), aside - @parts[index].size())
    }
  }

  most + @parts.sum(part => part.from.size + part.to.size) * grain.crop_cost
}
