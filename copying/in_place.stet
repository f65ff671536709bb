// Copies between two views of one buffer, as if the source had been read first.
//
// Really reading it all first could double the memory that a huge raster takes. So a copy is halved
// for as long as one half can go first without overwriting the other's source.

import ../formula/layout { Layout }
import ../formula/piece { Piece, addresses_of }
import ../overlap/sharing { may_overlap }
import ./between { Starts, copy_pieces }
import ./grain { Grain }

// Two views of this size. Both fit the buffer, and `to` has no shared cell.
pub data Move { width: Size, height: Size, from: List<Piece>, to: List<Piece> }

pub fn copy_in_place<T: Plain>(edit cells: [T], move: Move, grain: Grain = Grain {}) {
  piece = move.to.first() else return
  var staging = List<T>()
  var pending: List<Move> = [if piece.runs_down() { move.transposed() } else { move }]
  while pending.pop() is some(part) {
    size = part.width * part.height
    (source, target) = (addresses_of(part.from), addresses_of(part.to))
    if source.high < target.low {
      split = target.low
      copy_pieces(cells[..split], part.from, edit cells[split..], part.to, size, grain, Starts {
        target: split,
      })
    } else if target.high < source.low {
      split = source.low
      copy_pieces(cells[split..], part.from, edit cells[..split], part.to, size, grain, Starts {
        source: split,
      })
    } else if part.halves(grain) is some((earlier, later)) {
      pending.push(later)
      pending.push(earlier)
    } else {
      copy_staged(edit cells, part, edit staging)
    }
  }
}

fn copy_staged<T: Plain>(edit cells: [T], move: Move, edit staging: List<T>) {
  layout = Layout.strided(move.width, move.height, 1, move.width, 0) catch _ {
    panic("a writable view has more cells than its buffer")
  }

  rows = [Piece.whole(layout)]
  staging.grow_to(move.width * move.height, cells[0])
  copy_pieces(cells, move.from, edit staging, rows, layout.end)
  copy_pieces(staging, rows, edit cells, move.to, layout.end)
}

// Two halves in an order that's safe, if the move is worth halving and has such an order.
fn Move.halves(self, grain: Grain) -> (Move, Move)? {
  if @width * @height <= grain.cells { return none }

  (left, top) = (@width / 2, @height / 2)
  if top > 0 {
    halves = in_safe_order(@part(0, 0, @width, top), @part(0, top, @width, @height - top))
    if halves is not none { return halves }
  }

  if @width <= grain.width { return none }
  in_safe_order(@part(0, 0, left, @height), @part(left, 0, @width - left, @height))
}

fn in_safe_order(take one: Move, take other: Move) -> (Move, Move)? {
  if not may_overlap(one.to, other.from) { return (one, other) }
  if not may_overlap(other.to, one.from) { return (other, one) }
  none
}

fn Move.part(self, left: Size, top: Size, width: Size, height: Size) -> Move {
  from = @from.filter_map(piece => piece.cropped(left, top, width, height))
  to = @to.filter_map(piece => piece.cropped(left, top, width, height))
  Move { width, height, from, to }
}

fn Move.transposed(self) -> Move {
  (from, to) = (@from.map(piece => piece.transposed()), @to.map(piece => piece.transposed()))
  Move { width: @height, height: @width, from, to }
}
