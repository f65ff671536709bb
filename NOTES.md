# Notes

## Open questions
- **Does "tile" mean repeating a view, or storing a raster in tiles?** The package does both:
  `repeat` and `View.tiled`.
- **May a mosaic draw on several buffers?** SPEC.md puts each view over "a plain or tiled buffer",
  so here it may not. Its parts can be any number of rasters that lie in one buffer. To combine
  separate buffers, copy each into a crop of the target.
- **Do "the longest runs available" cross seams?** Here a run ends where a view wraps around, and
  between parts of a mosaic that have different formulas, even if its cells carry on in both buffers.
  Joining those would mean keeping runs and sorting them, where `each_run` now gives each at once.
- **Does every mosaic have to copy at about the speed of memory?** Here three kinds don't, and README.md
  gives their costs: a repeated mosaic of thousands of parts that's copied to another, a target whose
  rasters interleave unevenly, and a copy in place whose parts are shuffled or turned different ways.
  Each would need a finer way to find which parts meet, and a new proof of it.

## Rules that must always hold
1. A composed view shows exactly the cells that I'd get by applying its steps one at a time.
2. I can't write to a view in which two coordinates share a cell, and I can write to any other.
3. A copy puts each source cell at the same coordinates of the target, and changes no other cell.
4. Copying between overlapping views gives what I'd get if the source had been read first.
5. A view never reaches outside its buffer, and a call that's refused changes nothing.
6. Composing views touches no pixels, and costs no more for a huge raster than for a small one.

## Other rules
- A view may have a width or a height of 0. It needs no buffer, and copying it does nothing. A mosaic
  of no views is 0 by 0.
- A crop that reaches outside its view is refused, and never clipped. A ragged mosaic is refused, and
  never padded.
- A buffer only has to reach the view's highest address, so it may lack the last tile's padding.
- If a copy has several problems, a difference in size is reported first, then a short source, then a
  short target, and then a shared cell.
