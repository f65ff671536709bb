// Copies from one buffer to another, on several cores if there's enough to do.

import ../formula/piece { Piece }
import ../formula/span { Span }
import ./channels { copy_split, splits_channels, with_channels_joined }
import ./kernels { copy_nest }
import ./grain { Grain }
import ./nest { Nest }
import ./plan { Plan }
import ./zones { each_part_in, zone_size }

// If a slice is just the later part of a buffer, its start is the address of its first cell.
pub data Starts { source: Size = 0, target: Size = 0 }

// The views have `size` cells each and fit their buffers, and `to` has no shared cell.
pub fn copy_pieces<T: Plain>(
  source: [T],
  from: [Piece],
  edit target: [T],
  to: [Piece],
  size: Size,
  grain: Grain = Grain {},
  starts: Starts = Starts {},
) {
  var plan = Plan(from, to, grain.tile_side)
  if size <= grain.one_core {
    while plan.next() is some(nest) {
      copy_nest(source, edit target, nest.moved(-starts.source, -starts.target))
    }

    return
  }

  var batch = List<Nest>()
  while plan.next() is some(nest) {
    if batch.size == grain.batch {
      copy_batch(source, edit target, batch, grain)
      batch.clear()
    }

    batch.push(nest.moved(-starts.source, -starts.target))
  }

  copy_batch(source, edit target, batch, grain)
}

fn copy_batch<T: Plain>(source: [T], edit target: [T], batch: [Nest], grain: Grain) {
  nests = with_channels_joined(batch)
  if nests is [only] and splits_channels(only) {
    return copy_split(source, edit target, only, grain.pixels)
  }

  targets = nests.map(nest => nest.targets())
  span = Span.around(targets)
  size = zone_size(span, nests, grain.zone_count(nests.sum(nest => nest.size())))
  target[span.low..=span.high].parallel_chunks(size, (offset, edit cells) => {
    zone = Span { low: span.low + offset, high: span.low + offset + cells.size - 1 }
    for index, nest in nests {
      if not zone.meets(targets[index]) { continue }
      each_part_in(zone, nest, part => copy_nest(source, edit cells, part.moved(0, -zone.low)))
    }
  })
}
