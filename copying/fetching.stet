// Asks for cells before they're needed. The processor does that by itself for a long run, but short
// ones would each wait for memory in turn.

import ./nest { Stride }

// A package can't ask how large a cell is. This many of 4 bytes fill a cache line.
const line_cells = 16

// Runs of `length` contiguous cells that haven't been asked for yet. The first begins at `next`.
pub data Unfetched { next: Int, length: Size, stride: Stride, count: Size }

// Asks for that many more runs, if there are any left.
pub inline fn Unfetched.fetch<T: Plain>(edit self, cells: [T], runs: Size) {
  taken = min(runs, @count)
  for _ in 0..taken {
    start = Size(@next)
    if @length <= 2 * line_cells {
      cells.prefetch(start)
      cells.prefetch(start + @length / 2)
    } else {
      for at in start..start + @length by line_cells { cells.prefetch(at) }
    }

    cells.prefetch(start + @length - 1)
    @next = start + @stride
  }

  @count -= taken
}
