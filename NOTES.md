# Notes

## Rules that must always hold
1. A composed view shows exactly the cells that I'd get by applying its steps one at a time. That goes for
   scaling too, wherever it comes in the chain.
2. I can't write to a view in which two coordinates share a cell, and I can write to any other, scaled or not.
3. A copy puts each source cell at the same coordinates of the target, and changes no other cell, such as one
   that a scaled target skips.
4. Copying between overlapping views, as when a map is scaled in place, gives what I'd get if the source had
   been read first.
5. A view never reaches outside its buffer, and a call that's refused changes nothing.
6. Composing views touches no pixels, and costs no more for a huge raster than for a small one.
7. Drawing a keyline gives its value to every coordinate on the line, and changes no other cell.
8. However thin a mosaic's parts, a copy's extra memory is at most about the size of its view's cells, plus
   a little for each part.
9. I never have to know when to read first. A copy from or to thin strips, or from a repeated mosaic to
   another mosaic, takes at most five times as long as reading the source and then copying those cells.
10. Two kinds of view are judged writable or not at a cost that doesn't go by their size. The memory goes by
    their number of parts, and the time may go by the square of that number. One kind is a mosaic of strided
    rasters that have the same strides, and could have been cropped from one plain raster. The other is a
    crop of a plain or tiled raster whose last step enlarges it.

## Other rules
- A view may have a width or a height of 0. It needs no buffer, and copying it does nothing, but its size
  still has to match in a copy or a mosaic. A mosaic of no views is 0 by 0.
- Resizing W by H to w by h shows, at (x, y), the old column `floor((2x+1)*W / (2w))` and the old row
  `floor((2y+1)*H / (2h))`.
- Thinning rounds a view's size up. A negative step is `:negative_size`, and otherwise a step of 0 is
  `:zero_step`, even for an empty view.
- Resizing to the same size, or thinning by 1, gives the same formula. A thinned plain or strided raster
  prints as the strided raster with the same cells.
- A part of a repeated mosaic that scaling skips may still be printed, with conditions that no coordinate
  meets.
- In a view of W by H, (x, y) is on a keyline of thickness t when `x < t`, `y < t`, `x >= W - t` or
  `y >= H - t`. No thickness is too large.
