// Decides whether coordinates share cells.
//
// The formulas usually settle that, whatever the view's size. The cells are only visited if its
// rasters are interleaved other than as channels or as parts of a plain raster, one of them
// overlaps itself, or a scaled part of one lies over another part.

part places, extents, windows, proofs/sharing, proofs/windows

import ../formula/axis { Axis, offsets_go_one_way }
import ../formula/layout { Layout, is_small }
import ../formula/piece { Piece, addresses_of, any_shows, is_unshared, same_cell_same_place }
import ../formula/reach { Reach }
import ../formula/span { Span }
import ../formula/steps { divides, divides_in_turn }
import ./areas { Area, any_meeting }
import ./visiting { visits_an_address_twice }

type Verdict = distinct | shared | unclear

// A layout, and the pieces that show parts of it.
type Raster = MapEntry<Layout, List<Piece>>

// Whether two coordinates of a view share a cell. The answer is exact, though only a false one is
// proved to be.
pub fn has_shared_cell(pieces: [Piece]) -> Bool {
  claim result or is_unshared(pieces)

  if pieces is [only] and is_plainly_unshared(only) { return false }

  match compare_formulas(pieces) {
    :distinct => false
    :shared => true
    :unclear => visits_an_address_twice(pieces)
  }
}

// The usual target: a part of a raster, with no repeats.
fn is_plainly_unshared(piece: Piece) -> Bool {
  claim if result { is_unshared([piece]) }

  proof unrepeated_piece_is_unshared(piece)
  piece.x.stride != 0 and piece.y.stride != 0 and piece.layout.has_independent_axes()
}

// Looks within each raster first. Then it looks between them, roughly and then more closely.
fn compare_formulas(pieces: [Piece]) -> Verdict {
  claim if result is :distinct { is_unshared(pieces) }

  rasters = pieces.group_by(piece => piece.layout).entry_list()
  spec groups = rasters.map(raster => raster.value)

  within = compare_within(rasters)
  if within is not :distinct { return within }

  spacing = common_spacing(pieces)
  extents = rasters.map(raster => extent_of(raster.value, raster.key, spacing))
  if not any_meeting(extents) {
    proof rasters_are_apart(pieces, groups, extents, spacing)
    return :distinct
  }

  between = compare_windows(pieces)
  proof if between is :distinct { pieces_are_apart(pieces, groups) }
  between
}

// Between them, the areas cover all of the pieces' cells, and perhaps some that scaling skips.
fn compare_areas(areas: [Area], pieces: [Piece]) -> Verdict {
  claim if result is :distinct { none_meet(areas) }

  if not any_meeting(areas) { return :distinct }

  // One piece may have just the cells that another skips. But the areas of a single piece all skip
  // the same columns and rows, so they can't meet without sharing a cell.
  if pieces.size > 1 and pieces.any(piece => piece.may_skip()) { :unclear } else { :shared }
}
