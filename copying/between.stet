// Copies from one buffer to another, on several cores if there's enough to do.

import ../formula/piece { Piece, any_has_scale }
import ../formula/span { Span }
import ./channels { copy_split, splits_channels, with_channels_joined }
import ./effect { has_copied }
import ./kernels { copy_nest }
import ./grain { Grain }
import ./nest { Nest, Pair, all_go_forward, any_moves }
import ./plan { Plan, are_paired }
import ./scaling { are_unscaled_of, copy_scaled, scaled_or_not }
import ./zones { copy_by_zones, zone_size }

// If a slice is just the later part of a buffer, its start is the address of its first cell.
pub data Starts { source: Size = 0, target: Size = 0 }

pub spec fn Starts.added_to(self, pair: Pair) -> Pair { pair.less(-@source, -@target) }

// The views have `size` cells each and fit their buffers, and `to` has no shared cell.
pub fn copy_pieces<T: Plain>(
  source: [T],
  from: [Piece],
  edit target: [T],
  to: [Piece],
  size: Size,
  grain: Grain = Grain {},
  starts: Starts = Starts {},
) {
  claim has_copied(source, old target, target, pair => are_paired(from, to, starts.added_to(pair)))

  if not any_has_scale(from) and not any_has_scale(to) {
    return copy_by_nests(source, from, edit target, to, size, grain, starts)
  }

  (unscaled_from, unscaled_to) = (unscaled(from), unscaled(to))
  proof scaled_or_not(from, to, unscaled_from, unscaled_to)
  copy_scaled(source, from, edit target, to, grain, starts)
  copy_by_nests(source, unscaled_from, edit target, unscaled_to, size, grain, starts)
}

fn unscaled(pieces: [Piece]) -> List<Piece> {
  claim are_unscaled_of(result, pieces)

  pieces.filter(piece => not piece.has_scale())
}

fn copy_by_nests<T: Plain>(
  source: [T],
  from: [Piece],
  edit target: [T],
  to: [Piece],
  size: Size,
  grain: Grain,
  starts: Starts,
) {
  claim has_copied(source, old target, target, pair => are_paired(from, to, starts.added_to(pair)))

  var plan = Plan(from, to, grain.large_tile_side)
  if size <= grain.one_core {
    copy_in_turn(source, edit target, edit plan, starts)
  } else {
    copy_in_batches(source, edit target, edit plan, starts, grain)
  }
}

inline fn copy_in_turn<T: Plain>(source: [T], edit target: [T], edit plan: Plan, starts: Starts) {
  claim has_copied(source, old target, target, pair => (old plan).owes(starts.added_to(pair)))

  spec var done: [Nest] = []
  while starts.next_in(edit plan) is some(nest) {
    invariant starts.has_given(done, old plan, plan)
    invariant has_copied(source, old target, target, pair => any_moves(done, pair))

    copy_nest(source, edit target, nest)
    spec done = done + [nest]
  }
}

fn copy_in_batches<T: Plain>(
  source: [T],
  edit target: [T],
  edit plan: Plan,
  starts: Starts,
  grain: Grain,
) {
  claim has_copied(source, old target, target, pair => (old plan).owes(starts.added_to(pair)))

  spec var done: [Nest] = []
  var batch = List<Nest>()
  while starts.next_in(edit plan) is some(nest) {
    invariant starts.has_given(done + batch, old plan, plan) and all_go_forward(batch)
    invariant has_copied(source, old target, target, pair => any_moves(done, pair))

    if batch.size == grain.batch {
      copy_batch(source, edit target, batch, grain)
      spec done = done + batch
      batch.clear()
    }

    batch.push(nest)
  }

  copy_batch(source, edit target, batch, grain)
}

// The plan's next nest, with indexes into the slices in place of addresses.
inline fn Starts.next_in(self, edit plan: Plan) -> Nest? {
  claim if result is some(nest) { nest.goes_forward() }
  claim every pair: Pair {
    (old plan).owes(@added_to(pair))
      == (result is some(nest) and (nest.moves(pair) or plan.owes(@added_to(pair))))
  }

  (try plan.next()).moved(-@source, -@target)
}

spec fn Starts.has_given(self, nests: [Nest], before: Plan, after: Plan) -> Bool {
  every pair: Pair {
    before.owes(@added_to(pair)) == (any_moves(nests, pair) or after.owes(@added_to(pair)))
  }
}

fn copy_batch<T: Plain>(source: [T], edit target: [T], batch: [Nest], grain: Grain) {
  proved require all_go_forward(batch)
  claim has_copied(source, old target, target, pair => any_moves(batch, pair))

  if batch.is_empty() { return }

  nests = with_channels_joined(batch)
  if nests is [only] and splits_channels(only) {
    return copy_split(source, edit target, only, grain.pixels)
  }

  targets = nests.map(nest => nest.targets())
  span = Span.around(targets)
  size = zone_size(span, nests, grain.zone_count(nests.sum(nest => nest.size())))
  prove every pair: Pair {
    if any_moves(nests, pair) { span.has(pair.to) }
  }

  copy_by_zones(source, edit target[span.low..=span.high], span.low, nests, targets, size)
}
