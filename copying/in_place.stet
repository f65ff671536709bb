// Copies between two views of one buffer, as if the source had been read first.
//
// Really reading it all first could double the memory that a huge raster takes. So a copy is cut
// into parts that fit in the cache, and a part is only kept aside while another needs the place it
// came from.

import ../formula/layout { Layout }
import ../formula/piece { Piece, addresses_of }
import ../overlap/footprints { overwriters_of }
import ./between { Starts, copy_pieces }
import ./grain { Grain }
import ./schedule { safe_order }

// Every part might overlap every other, so a huge copy gets larger parts and not more of them.
const most_parts = 4096

// Two views of this size. Both fit the buffer, and `to` has no shared cell.
pub data Move { width: Size, height: Size, from: List<Piece>, to: List<Piece> }

pub fn copy_in_place<T: Plain>(edit cells: [T], move: Move, grain: Grain = Grain {}) {
  piece = move.to.first() else return
  var spare = List<List<T>>()
  if move.size() <= grain.part or move.is_apart() { return move.run(edit cells, edit spare, grain) }

  parts = (if piece.runs_down() { move.transposed() } else { move }).parts(grain)
  var saved = List.filled(parts.size, List<T>())
  overwriters = overwriters_of(parts.map(part => part.from[..]), parts.map(part => part.to[..]))
  for step in safe_order(overwriters) {
    match step {
      :direct(index) => parts[index].run(edit cells, edit spare, grain)
      :save(index) => saved[index] = parts[index].save(cells, edit spare, grain)
      :restore(index) => parts[index].restore(saved[index].take(), edit cells, edit spare, grain)
    }
  }
}

// Does a whole move at once. `spare` has lists to save cells in, which are still in the cache.
fn Move.run<T: Plain>(self, edit cells: [T], edit spare: List<List<T>>, grain: Grain) {
  (source, target) = (addresses_of(@from), addresses_of(@to))
  split = max(source.low, target.low)
  if source.meets(target) {
    saved = @save(cells, edit spare, grain)
    @restore(saved, edit cells, edit spare, grain)
  } else if source.low < target.low {
    starts = Starts { target: split }
    copy_pieces(cells[..split], @from, edit cells[split..], @to, @size(), grain, starts)
  } else {
    starts = Starts { source: split }
    copy_pieces(cells[split..], @from, edit cells[..split], @to, @size(), grain, starts)
  }
}

fn Move.save<T: Plain>(self, cells: [T], edit spare: List<List<T>>, grain: Grain) -> List<T> {
  layout = @saved_layout(grain)
  var saved = spare.pop() else List<T>()
  saved.grow_to(layout.end, cells[0])
  copy_pieces(cells, @from, edit saved, [Piece.whole(layout)], @size(), grain)
  saved
}

fn Move.restore<T: Plain>(
  self,
  take saved: List<T>,
  edit cells: [T],
  edit spare: List<List<T>>,
  grain: Grain,
) {
  copy_pieces(saved, [Piece.whole(@saved_layout(grain))], edit cells, @to, @size(), grain)
  spare.push(saved)
}

// Cells are saved in about the target's order, so that each core restores those that it saved.
fn Move.saved_layout(self, grain: Grain) -> Layout {
  period = @to[0].x.period()
  panel = if grain.tile_side <= period <= @width / 4 { period } else { @width }
  Layout.tiled(@width, @height, panel, @height, 0) catch _ {
    panic("a writable view has more cells than its buffer")
  }
}

fn Move.size(self) -> Size { @width * @height }

fn Move.is_apart(self) -> Bool { not addresses_of(@from).meets(addresses_of(@to)) }

// Strips of whole rows, or squares if the source runs the other way.
fn Move.parts(self, grain: Grain) -> List<Move> {
  size = max(grain.part, @size() / most_parts)
  side = max(power_of_two_within(size.isqrt()), size / @height)
  width = min(@width, if @from[0].runs_down() { side } else { size })
  height = power_of_two_within(size / width)

  var parts = List<Move>()
  for top in 0..@height by height {
    strip = @part(0, top, @width, min(height, @height - top))
    for left in 0..@width by width {
      parts.push(strip.part(left, 0, min(width, @width - left), strip.height))
    }
  }

  parts
}

// Parts with such sides tend to line up with tiles.
fn power_of_two_within(limit: Size) -> Int {
  require limit >= 1

  1 << (u64(limit).bit_width() - 1)
}

fn Move.part(self, left: Size, top: Size, width: Size, height: Size) -> Move {
  from = @from.filter_map(piece => piece.cropped(left, top, width, height))
  to = @to.filter_map(piece => piece.cropped(left, top, width, height))
  Move { width, height, from, to }
}

fn Move.transposed(self) -> Move {
  (from, to) = (@from.map(piece => piece.transposed()), @to.map(piece => piece.transposed()))
  Move { width: @height, height: @width, from, to }
}
