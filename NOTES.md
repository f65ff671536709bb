# Notes

## Open questions
None.

## Rules that must always hold
1. A composed view shows exactly the cells that I'd get by applying its steps one at a time.
2. I can't write to a view in which two coordinates share a cell, and I can write to any other.
3. A copy puts each source cell at the same coordinates of the target, and changes no other cell.
4. Copying between overlapping views gives what I'd get if the source had been read first.
5. A view never reaches outside its buffer, and a call that's refused changes nothing.
6. Composing views touches no pixels, and costs no more for a huge raster than for a small one.
7. A scaled view shows exactly the cell that its rule picks, wherever it comes in a chain of steps. Two
   resizes round twice.
8. I can write to a scaled view exactly when it shares no cell, and the cells that it skips never change.
9. Scaling a map in place gives what I'd get if the source had been read first.
10. Once a keyline is drawn, every coordinate on the line shows its value.
11. The map inside a keyline, and the rest of the buffer, look just as they did.
12. However thin a mosaic's parts, a copy's extra memory is at most about the size of its view's cells, plus
    a little for each part.
13. I never have to know when to read first. A copy from or to thin strips, or from a repeated mosaic to
    another mosaic, takes at most five times as long as reading the source and then copying those cells.
14. Two kinds of view are judged writable or not in time and memory that go by their number of parts, and
    not by their size. One is a mosaic of strided rasters that have the same strides, and could have been
    cropped from one plain raster. The other is a crop of a plain or tiled raster whose last step enlarges it.

## Other rules
- A view may have a width or a height of 0. It needs no buffer, and copying it does nothing. A mosaic
  of no views is 0 by 0.
- A crop that reaches outside its view is refused, and never clipped. A ragged mosaic is refused, and
  never padded.
- A buffer only has to reach the view's highest address, so it may lack the last tile's padding.
- If a copy has several problems, a difference in size is reported first, then a short source, then a
  short target, and then a shared cell.
- "Tile" means both repeating a view and storing a raster in tiles.
- A mosaic has one buffer. To combine separate buffers, copy each into a crop of the target.
- A read that's too large for memory stops the program.
- A copy between buffers may set cells aside where it would otherwise be slow. Listing a copy's runs may
  take time for each run.
- A run needn't cross a seam, where a view wraps around or a mosaic's parts meet.
- Resizing W by H to w by h shows, at (x, y), the old column `floor((2x+1)*W / (2w))` and the old row
  `floor((2y+1)*H / (2h))`. It's refused for the first of a negative size, a size over 2^56, and asking
  an empty view for cells, which is `:outside_view`.
- Thinning by a and d shows the old `(x*a, y*d)`, and rounds its size up. A negative step is a negative
  size. Otherwise a step of 0 is `:zero_step`, even for an empty view.
- Resizing to the same size, or thinning by 1, leaves the formula as it was. A thinned plain or strided
  raster prints as the strided raster with the same cells.
- A scaled view's buffer size counts only the cells that it shows.
- A part of a repeated mosaic that scaling skips may still be printed, with conditions that no
  coordinate meets.
- In a view of W by H, (x, y) is on a keyline of thickness t when `x < t`, `y < t`, `x >= W - t` or
  `y >= H - t`. Those are the view's own coordinates, so a seam gets no line. No thickness is too large.
- A keyline is refused for the first of a negative thickness, which is a negative size, a short buffer and
  a shared cell. The last two go by the whole view, and not just the cells on the line, so it's refused
  wherever a fill is, even at a thickness of 0.
- On a crop of a plain or tiled raster, a keyline's time goes by its own cells, and not by the map's area.
