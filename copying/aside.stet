// Sets a move's source cells aside, and later restores them to its target.
//
// Each call here is given `spare`, which has the lists that earlier cells were saved in. They're
// used again because they're still in the cache.

part proofs/aside

import ../formula/layout { Layout }
import ../formula/piece { Piece, any_shows, is_unshared }
import ../overlap/sharing { unrepeated_piece_is_unshared }
import ./between { copy_pieces }
import ./effect { has_copied, is_moved_to }
import ./grain { Grain }
import ./move { Move }
import ./nest { Pair }
import ./plan { are_paired }

// Saves the whole move and then restores it. With no `source`, the move is within `target`.
pub fn relay<T: Plain>(
  move: Move,
  source: [T]?,
  edit target: [T],
  edit spare: List<List<T>>,
  grain: Grain,
) {
  proved require move.fits((source else target).size)
  claim has_copied(source else old target, old target, target, pair => move.pairs(pair))

  var saved = save(move, source else target, edit spare, grain)
  restore(move, edit saved, edit target, edit spare, grain)
}

// A move's source cells, while they're kept aside, and the view that says where each one is.
pub type Saved<T: Plain> { cells: List<T>, pieces: List<Piece> }

pub fn Saved.nothing() -> Saved<T> { Saved { cells: [], pieces: [] } }

pub fn save<T: Plain>(move: Move, cells: [T], edit spare: List<List<T>>, grain: Grain) -> Saved<T> {
  proved require move.fits(cells.size)
  claim result.holds(move, cells)

  slots = slots_for(move, grain)
  var aside = spare.pop() else List<T>()
  aside.grow_to(slots.layout.end, cells[0])
  spec before = aside
  copy_pieces(cells, move.from, edit aside, [slots], move.size(), grain)
  saved = Saved { cells: aside, pieces: [slots] }
  proof copied_aside(move, cells, before, saved)
  saved
}

pub fn restore<T: Plain>(
  move: Move,
  edit saved: Saved<T>,
  edit cells: [T],
  edit spare: List<List<T>>,
  grain: Grain,
) {
  claim every source: List<T> {
    if move.fits(source.size) and (old saved).holds(move, source) {
      has_copied(source, old cells, cells, pair => move.pairs(pair))
    }
  } by {
    copied_back(move, source, old saved, old cells, cells)
  }

  copy_pieces(saved.cells, saved.pieces, edit cells, move.to, move.size(), grain)
  spare.push(saved.cells.take())
}

// Where each cell is kept while it's aside.
fn slots_for(move: Move, grain: Grain) -> Piece {
  claim is_unshared([result]) and has_slots(move, [result], result.layout.end)

  tile_width = slot_tile_width(move, grain)
  layout = Layout.tiled(move.width, move.height, tile_width, move.height, 0) catch _ {
    panic("a writable view has more cells than its buffer")
  }

  slots = Piece.whole(layout)
  prove layout.has_independent_axes()
  proof unrepeated_piece_is_unshared(slots)
  prove every x: Int, y: Int {
    if move.has(x, y) {
      any_shows([slots], x, y, slots.column_at(x, y) + slots.row_at(x, y))
    }
  }

  slots
}

// Cells are saved in about the target's order, so that each core restores those that it saved.
fn slot_tile_width(move: Move, grain: Grain) -> Int {
  period = move.to[0].x.period()

  // Small tiles would make short runs. With under four across, there's little order to gain, and
  // the last one's padding could add more than a quarter to the cells that are aside.
  if not (grain.large_tile_side <= period <= move.width / 4) { return move.width }
  if move.from.size == 1 and move.to.size == 1 { return period }

  // All of a mosaic may be aside at once. A sixteenth more is the most padding that's accepted for
  // the sake of speed, so that its memory stays at about the view's size. And each piece with tiles
  // or repeats of another size would be cut into many runs.
  is_padded = move.width.round_up(period) - move.width > move.width / 16
  if is_padded or not are_in_step(move.from, period) or not are_in_step(move.to, period) {
    return move.width
  }

  period
}

fn are_in_step(pieces: [Piece], period: Int) -> Bool {
  pieces.all(piece => piece.x.period() == 1 or piece.x.period() == period)
}
