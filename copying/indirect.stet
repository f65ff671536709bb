// Copies from one buffer to another by setting each part aside in turn, where a direct copy would
// be slow. The parts can't overwrite each other's sources, so they need no order.

import ./aside { relay }
import ./effect { has_copied }
import ./grain { Grain }
import ./move { Bands, Move, any_pairs }
import ./shapes { shape_between_buffers }

pub fn copy_indirectly<T: Plain>(
  source: [T],
  edit target: [T],
  move: Move,
  grain: Grain = Grain {},
) {
  proved require move.fits(source.size)
  claim has_copied(source, old target, target, pair => move.pairs(pair))

  var bands = Bands(move, shape_between_buffers(move, grain)), spare = List<List<T>>()
  while bands.next() is some(parts) {
    invariant has_copied(source, old target, target, pair => bands.has_given(pair))

    relay_parts(source, edit target, parts, edit spare, grain)
  }
}

fn relay_parts<T: Plain>(
  source: [T],
  edit target: [T],
  parts: [Move],
  edit spare: List<List<T>>,
  grain: Grain,
) {
  proved require every part in parts { part.fits(source.size) }
  claim has_copied(source, old target, target, pair => any_pairs(parts, pair))

  for part in parts { relay(part, source, edit target, edit spare, grain) }
}
