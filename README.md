# rasterview
rasterview is a Stet package for cutting maps from rasters that are too large to keep copying. You keep the
cells in a buffer of your own, and a view is a formula that says where each (x, y) is in that buffer.
Cropping, flipping, transposing, repeating, scaling and joining views only rewrites the formula. When you
need the pixels, one copy moves them, in runs that are as long as it can find.

## Cutting a map
First describe how your raster is stored, with `View.plain`, `View.strided` or `View.tiled`. Then compose the
map that you want from that view. Last, `read` it into a new list, or copy it to a view of your page.

To try this example, run `stet new maps tool empty`. In the new folder, run `stet add PATH desk/rasterview`,
where PATH is this package's folder. Put the example in src/main.stet, and run `stet run src/main.stet`. The
comment after each `Console.print` shows what it prints.

```stet
import desk/rasterview { View, copy_between, copy_within }

fn main() {
  // The world is stored in tiles of 256 by 256, and has one white rectangle.
  world = View.tiled(4096, 2048, 256, 256)
  var cells = List.filled(world.buffer_size(), u8(0))
  world.crop(1000, 500, 40, 30).fill(edit cells, 255)

  // These touch no cells. The inset is turned a quarter clockwise.
  inset = world.crop(1000, 500, 300, 200).transpose().flip_x()
  figure = View.side_by_side([world.crop(0, 0, 600, 300), inset])

  // This is the one copy, from the world's buffer to the page's.
  var page = List.filled(800 * 300, u8(0))
  copy_between(cells, figure, edit page, View.plain(800, 300))
  Console.print("{page[799]}")  // 255

  // Move the map's center 1,024 cells east, wrapping around, in place.
  copy_within(edit cells, world.repeat(2, 1).crop(1024, 0, 4096, 2048), world)

  // A view prints as its size and its formula.
  Console.print("{world.crop(300, 0, 8, 4).flip_x()}")  // 8 by 4: 65587 - x + y*256

  // Fit the whole world into a corner of the page, as a locator map with a keyline round it.
  corner = View.plain(800, 300).crop(10, 10, 150, 75)
  copy_between(cells, world.resize(150, 75), edit page, corner)
  corner.draw_keyline(edit page, 2, 128)
  Console.print("{page[10 * 800 + 10]}")  // 128

  Console.print("{View.plain(5, 4).resize(7, 8)}")  // 7 by 8: 0 + (x*5 + 2)/7 + y/2*5
  Console.print("{View.plain(10, 10).thin(3, 2)}")  // 4 by 5: 0 + x*3 + y*20
}
```

In a formula, `*`, `/` and `%` go from left to right, and `/` rounds down.
To see several maps beside their formulas, run `stet build demo/main.stet -o tmp/demo && tmp/demo` here.

## Calls
(0, 0) is the top left. Addresses and strides count cells, and a cell is any plain value, such as a
`u8`, an `F32` or a `[u8; 3]`.

| Call | What it does |
|-|-|
| `View.plain(width, height, start = 0)` | A raster that's stored row by row |
| `View.strided(width, height, x_stride, y_stride, start = 0)` | Padded rows, bottom-up rows, columns, or one channel |
| `View.tiled(width, height, tile_width, tile_height, start = 0)` | A raster that's stored in padded tiles, as in TIFF |
| `view.crop(left, top, width, height)` | A rectangle inside the view |
| `view.flip_x()`, `flip_y()`, `transpose()` | Swaps left and right, top and bottom, or x and y |
| `view.repeat(across, down)` | Tiles the view like wallpaper |
| `view.resize(width, height)` | Stretches or shrinks it. Each new cell shows the old one under its center, or the later one on a boundary |
| `view.thin(across, down)` | Keeps every `across`th column and `down`th row, beginning with the first |
| `View.side_by_side(views)`, `View.stacked(views)` | A mosaic of views over one buffer. Nest them for a grid |
| `view.width`, `height`, `address(x, y)`, `buffer_size()`, `"{view}"` | Its size, a cell's index, the buffer that it needs, and its formula |
| `view.is_writable()` | False exactly when two coordinates share a cell |
| `view.read(cells)`, `view.fill(edit cells, value)` | Returns its cells row by row, or sets them all |
| `view.draw_keyline(edit cells, thickness, value)` | Sets a border just inside its four edges, and leaves the rest |
| `copy_between(source, from, edit target, to)` | Copies from one buffer to another |
| `copy_within(edit cells, from, to)` | Copies in one buffer, as if the source had been read first |
| `each_run(from, to, visit)` | Lists a copy's runs, for cells that are elsewhere, as in a file. A run's step in the source may be 0 |

A call that's refused fails with a `Problem`, such as `:shared_cell`, `:outside_view` or
`:buffer_too_small(needed)`, and writes nothing. Sizes and addresses go up to 2^56.

A crop that reaches outside its view is refused and never clipped, and a ragged mosaic is refused and never
padded. A mosaic has one buffer, so to combine separate buffers, copy each into a crop of the target. A buffer
only has to reach the highest address that its view shows, so it may lack the last tile's padding.

A run is some cells that are evenly spaced in both buffers, so that a copy can move them together. It may end
at a seam, where a view wraps around or a mosaic's parts meet, even if the cells carry on.

Scaling picks cells and never blends them, and two resizes round twice. Enlarging makes cells shared, so
the view can't be written to unless a crop or thinning ends that. Thinning by 0 fails with `:zero_step`,
and resizing an empty view to one that has cells fails with `:outside_view`.

A keyline's thickness counts the view's own coordinates, so it follows the map as it's shown, and a seam
gets no line. A thickness of 0 draws nothing, one that reaches the middle covers the view, and a negative
one fails with `:negative_size`. After that, it's refused just as `fill` is, at any thickness: for a buffer
that's too short for the whole view, and then for a shared cell anywhere in it. So to frame an enlarged or
repeated map, copy it to the page and draw the line there.

## What's proved
Stet's prover has checked these rules for every call that returns or is refused. The claims are in
rasterview.stet, their terms are in meanings.stet, and the lemmas are in the folders named proofs/.
- A plain, strided or tiled raster shows the cell that its layout gives at each coordinate. A plain or
  strided one is refused only for a negative size or address, or for a number beyond 2^56.
- A crop, flip, transpose, repeat or mosaic has the right size, and shows exactly the cells that it
  should of the views that it was made from. So any chain of them shows what its steps would one at
  a time. Those steps are refused only for a crop outside the view, a negative number, a ragged mosaic
  or a side over 2^56.
- A resized or thinned view has the right size, and shows exactly the cells that its rule picks, wherever
  it comes in a chain. `resize` is refused just for a negative size, a size over 2^56 or asking an empty
  view for cells, and `thin` just for a negative step or a step of 0. Each reports the first that applies.
- A view shows exactly one cell at each of its coordinates, and none outside them. `address` returns it.
- `buffer_size` is the smallest buffer that has all of a view's cells. A buffer is too small exactly
  when it's shorter than that.
- `read` returns the cells that the view shows, row by row. `fill` sets those cells and no others.
- Once a keyline is drawn, every coordinate on the line shows its value. The map inside the line, and the
  rest of the buffer, are as they were. It's refused just for a negative thickness, a short buffer or a
  view that `is_writable` rejects. It then reports the first of those, and changes nothing.
- `copy_between` and `copy_within` put each source cell at the same coordinates of the target, and
  change no other cell. In `copy_within` that's the cell as it was before the call, however the views
  overlap.
- A view in which two coordinates share a cell isn't writable, and `fill`, `draw_keyline`, both copies and
  `each_run` refuse it as a target. That `is_writable` accepts every other view is only tested.
- A copy is refused only for different sizes, a short source, a short target or a target that
  `is_writable` rejects, and reports the first of those. A refused copy or fill changes nothing.
- Each run from `each_run` pairs only cells that have the same coordinates, and if the call succeeds,
  every coordinate was in a run. It fails only for different sizes, for a target that `is_writable`
  rejects, or because `visit` failed. This assumes that `visit` doesn't itself call `each_run`.

The rules about cells are proved for particular cell types, and not for every type, though all types share
the same source code. The proofs assume that Stet's threads and vector instructions do what that code says.

Your program's `stet release` doesn't prove these rules again, for your cell type or any other. It only
proves some inner steps of the copying code, which can take two minutes. To check the package's own proofs
from your project, run `stet prove deps`.

## What's only tested
- **A view with no shared cell is writable.** The proofs would still pass if `is_writable` rejected too much,
  and so refused a good fill, keyline or copy. Tests compare it with a plain table of addresses, on random
  chains of steps and on every small choice of strides.
- `each_run` lists no cell twice, makes its runs long, hands each one to `visit`, and stops if that fails.
- `copy_within` keeps little aside. test/memory.sh measures the peak for scrolls, flips, a half turn, a
  square's transpose, scaling and untiling, and a generated test counts the parts for scrolls that wrap.
- A copy between mosaics takes at most about its view's cells and a little for each part, and at most five
  times as long as reading first. test/mosaics.sh measures the copies in PERFORMANCE.md's table of mosaics
  and 50 drawn ones, and checks every cell.
- A program can import the package and be released. slow/importer.sh does that with the example above, and
  with `F32` cells.
- The compiled threads and vector code give the right cells. test/optimized.sh runs 800 generated copies with
  cells of 1 to 4 bytes, 200 of them scaled, a raster of 64 million cells and a mosaic of 65,536 parts, and
  checks every cell.
- A keyline's time doesn't go by the map's area. test/optimized.sh times a huge map's against a fill.
- A printed formula is true. A test reads those of random views back, and works out every cell.
- The right tiled rasters are accepted, formulas are simplified, and each problem prints the right words.
- Composing a huge view is cheap, and so is judging a scaled one or a mosaic of strided rasters.
- Nothing panics or loops forever. Every index and sum that the compiler can't prove safe is checked at run
  time.

## What's quick, and what can be costly
Composing a view costs no more for a huge raster than for a small one. A large copy uses the idle cores. On
one core, a crop, a flip or a change to or from large tiles takes about as long as a plain memory copy, and
small tiles or a transpose take up to about seven times as long. `copy_within` keeps only a few million cells
aside for a plain scroll, a flip or a half turn. On a crop of a plain or tiled raster, a keyline's time goes
by its own cells, and not by the map's area.

These can be costly:
- **Reading a huge view.** `read` stops the program if its result doesn't fit in memory, and `catch` doesn't
  help, so limit any size that comes from your users. For many maps, keep one page and use `copy_between`.
- **Other copies in place.** A turn, a wrap or a shuffled mosaic keeps more aside, up to the whole view.
- **Mosaics of thin parts.** Either copy may set about the view's cells aside, plus a little for each part.
  You never need to `read` first. But `each_run` can't set cells aside, and may list a run for every cell.
- **Writing to a tangled view.** Each write first checks for shared cells, usually from the formulas alone.
  For a mosaic with many thin parts both ways, that time goes by the square of their number. It can take
  many seconds, or gigabytes, for rasters that are oddly interleaved or overlap themselves, for a scaled part
  that lies over another part, and for a long view that's both scaled and wrapped, or enlarged and scaled again.
- **Scaling again and again, or scaling wallpaper.** Each resize can make the formula deeper, so resize the
  original view. If a view is repeated and then scaled, `buffer_size` and the copies may visit each repeat.
- **Using a mosaic a little at a time.** Give it all of its parts in one call, and use `read` in place of
  many calls of `address`.

[PERFORMANCE.md](PERFORMANCE.md) has the measurements, and says more about each of these.

## Working on the package
A change has to pass `stet prove --thorough`, and then `stet test --thorough --scripts`. Those don't run
slow/importer.sh, so run it yourself after changing a proof. NOTES.md lists the rules that must always hold.

| Where | What's there |
|-|-|
| rasterview.stet | The calls and their claims |
| formula/ | A view's pieces, and how each step rewrites them |
| overlap/ | Which cells are shared. Begin at sharing.stet |
| copying/ | The copies. route.stet says when cells go aside, and between.stet, indirect.stet and in_place.stet do the copying |
| test/calls/ | Tests of the public calls, and the slow model that they're compared with |
| rasterview.tests | Tests that divide small copies as finely as huge ones. A few modules have tests of their own too |
| test/ | Scripts that check built programs. They share test/helpers/ |
| test/memory/, test/mosaics/ | Programs that test/memory.sh and test/mosaics.sh run. `stet test` lists them as not tested, since they aren't scripts themselves |
| bench/ | The benchmarks behind PERFORMANCE.md |
