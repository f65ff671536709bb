// The two views of a copy, and how they're cut into parts that are copies too.

part proofs/move

import ../formula/piece { Piece, all_cropped, any_shows }
import ./nest { Pair }
import ./plan { are_paired }

// Two views of this size. Both fit the buffer, and `to` has no shared cell.
pub data Move { width: Size, height: Size, from: List<Piece>, to: List<Piece> }

pub spec fn Move.pairs(self, pair: Pair) -> Bool { are_paired(@from, @to, pair) }

// Whether the source has a cell in the buffer at each coordinate, and the target has none outside
// them.
pub spec fn Move.fits(self, size: Int) -> Bool {
  opaque

  claim if result { @is_bounded() }

  (every x: Int, y: Int {
    if @has(x, y) {
      any cell in 0..size { any_shows(@from, x, y, cell) }
    }
  })
    and every x: Int, y: Int, cell: Int {
      if any_shows(@to, x, y, cell) { @has(x, y) }
    }
}

pub spec fn Move.has(self, x: Int, y: Int) -> Bool { 0 <= x < @width and 0 <= y < @height }

pub fn Move.size(self) -> Size { @width * @height }

// The size of a move's parts. Those at its right and bottom edges may be smaller.
pub data Shape { width: Size, height: Size }

// Cuts a move into parts, and gives them a row at a time, from the top down. Each part has its own
// crops of the pieces, so a caller that drops each row before the next saves memory.
pub type Bands { move: read Move, shape: Shape, top: Size = 0 }
  claim @top <= @move.height

pub fn Bands.new(move: Move, shape: Shape) -> Bands {
  claim result.is_of(move) and every pair: Pair { not result.has_given(pair) }

  Bands { move, shape }
}

pub fn Bands.next(edit self) -> List<Move>? {
  claim @is_of(old @move)
  claim if result is some(parts) {
    (every part in parts { part.fits_like(@move) }) and every pair: Pair {
      @has_given(pair) == ((old self).has_given(pair) or any_pairs(parts, pair))
    }
  } else {
    every pair: Pair {
      @has_given(pair) == (old self).has_given(pair)
        and @has_given(pair) == @move.pairs_in(0, 0, @move.width, @move.height, pair)
    }
  }

  if @top == @move.height { return none }

  band = @move.part(0, @top, @move.width, min(@shape.height, @move.height - @top))
  @top += band.height
  band.columns(@shape.width)
}

fn Move.columns(self, width: Size) -> List<Move> {
  claim every part in result { part.fits_like(self) }
  claim every pair: Pair {
    any_pairs(result, pair) == @pairs_in(0, 0, @width, @height, pair)
  }

  var parts = List<Move>()
  for left in 0..@width by width {
    parts.push(@part(left, 0, min(width, @width - left), @height))
  }

  parts
}

fn Move.part(self, left: Size, top: Size, width: Size, height: Size) -> Move {
  proved require left + width <= @width, top + height <= @height
  claim result.width == width and result.height == height and result.fits_like(self)
  claim every pair: Pair {
    result.pairs(pair) == @pairs_in(left, top, width, height, pair)
  }

  claim every pair: Pair {
    result.pairs(pair) == result.pairs_in(0, 0, width, height, pair)
  }

  from = all_cropped(@from, left, top, width, height)
  to = all_cropped(@to, left, top, width, height)
  part = Move { width, height, from, to }
  proof part_is_cropped(self, part, left, top)
  part
}

pub fn Move.transposed(self) -> Move {
  claim result.fits_like(self) and every pair: Pair { result.pairs(pair) == @pairs(pair) }

  (from, to) = (@from.map(piece => piece.transposed()), @to.map(piece => piece.transposed()))
  prove every x: Int, y: Int, cell: Int {
    any_shows(from, x, y, cell) == any_shows(@from, y, x, cell)
      and any_shows(to, x, y, cell) == any_shows(@to, y, x, cell)
  }

  Move { width: @height, height: @width, from, to }
}
