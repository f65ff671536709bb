// Why a call was refused.
pub type Problem =
  | negative_size
  | empty_tile
  | too_large
  | negative_address
  | outside_view
  | mismatched_sizes
  | buffer_too_small(Int)  // Holds the number of cells that the view needs.
  | shared_cell
  | zero_step

Problem is Shown {
  fn text(self) -> Text {
    match self {
      :negative_size => "a size or a count is negative"
      :empty_tile => "a tile needs a width and a height of at least 1"
      :too_large => "a size, a stride or an address is beyond 2^56, the most that a buffer holds"
      :negative_address => "the raster reaches before the start of its buffer"
      :outside_view => "what was asked for reaches outside the view"
      :mismatched_sizes => "the views' sizes don't match"
      :buffer_too_small(needed) => "the view needs a buffer of at least {needed} cells"
      :shared_cell => "the view can't be written to, because two of its coordinates share a cell"
      :zero_step => "thinning needs steps of at least 1"
    }
  }
}

// Checks a size that came from a caller, or was worked out from theirs.
pub fn checked_size(size: i128) -> Size fails Problem {
  if size < 0 { fail :negative_size }
  Size.of(size) else fail :too_large
}
