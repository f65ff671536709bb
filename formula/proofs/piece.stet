// Lemmas about pieces.

part of piece

// If each new piece covers (x, y) just when the old one covered (from_x, from_y), as many of them
// do.
pub proof fn cover_is_kept(
  new: [Piece],
  x: Int,
  y: Int,
  pieces: [Piece],
  from_x: Int,
  from_y: Int,
) {
  require new.size == pieces.size
  require every at, piece in pieces { new[at].covers(x, y) == piece.covers(from_x, from_y) }
  claim cover_count(new, x, y) == cover_count(pieces, from_x, from_y)

  if new.size > 0 {
    cover_is_kept(new[..new.size - 1], x, y, pieces[..new.size - 1], from_x, from_y)
  }
}

proof fn none_covers_outside(pieces: [Piece], width: Int, height: Int, x: Int, y: Int) {
  about all_lie_in(pieces, width, height), cover_count(pieces, x, y)

  require all_lie_in(pieces, width, height)

  claim (0 <= x < width and 0 <= y < height) or cover_count(pieces, x, y) == 0
}

pub proof fn one_piece_covers(pieces: [Piece], x: Int, y: Int) {
  require cover_count(pieces, x, y) <= 1
  claim every one in 0..pieces.size {
    every other in 0..pieces.size {
      if pieces[one].covers(x, y) and pieces[other].covers(x, y) { one == other }
    }
  }

  if pieces.size > 0 { one_piece_covers(pieces[..pieces.size - 1], x, y) }
}

// In an untangled raster, a cell has only one place.
pub proof fn same_cell_same_place(
  piece: Piece,
  x: Int,
  y: Int,
  other: Piece,
  other_x: Int,
  other_y: Int,
  cell: Int,
) {
  require piece.layout == other.layout, piece.layout.is_untangled()
  require piece.shows(x, y, cell), other.shows(other_x, other_y, cell)

  spec column = piece.column_at(x, y)
  spec row = piece.row_at(x, y)
  claim is_small(column) and is_small(row)
  claim piece.picks(x, y, column, row) and other.picks(other_x, other_y, column, row)
}
