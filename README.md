# rasterview
A Stet package for cutting maps from rasters that are too large to keep copying. A view is a formula
of nested sizes and strides, which takes (x, y) to an index in a buffer that you keep. Crops, flips,
transposes, repeats, scaling and mosaics only rewrite that formula. When you need the pixels, one copy
moves them, with its loops ordered and merged into long runs.

Add it with `stet add PATH desk/rasterview`, where PATH is this folder.

```stet
import desk/rasterview { View, copy_between, copy_within }

fn main() {
  world = View.tiled(4096, 2048, 256, 256)
  var cells = List.filled(world.buffer_size(), u8(0))
  world.crop(1000, 500, 40, 30).fill(edit cells, 255)

  // These touch no cells. The inset is turned a quarter clockwise.
  inset = world.crop(1000, 500, 300, 200).transpose().flip_x()
  figure = View.side_by_side([world.crop(0, 0, 600, 300), inset])

  var page = List.filled(800 * 300, u8(0))
  copy_between(cells, figure, edit page, View.plain(800, 300))
  Console.print("{page[799]}")  // 255

  // Move the map's center 1,024 cells east, wrapping around, in place.
  copy_within(edit cells, world.repeat(2, 1).crop(1024, 0, 4096, 2048), world)

  Console.print("{world.crop(300, 0, 8, 4).flip_x()}")  // 8 by 4: 65587 - x + y*256

  // Fit the whole world into a corner of the page, as a locator map with a keyline round it.
  corner = View.plain(800, 300).crop(10, 10, 150, 75)
  copy_between(cells, world.resize(150, 75), edit page, corner)
  corner.draw_keyline(edit page, 2, 128)
  Console.print("{page[10 * 800 + 10]}")  // 128

  Console.print("{View.plain(5, 4).resize(7, 8)}")  // 7 by 8: 0 + (x*5 + 2)/7 + y/2*5
  Console.print("{View.plain(10, 10).thin(3, 2)}")  // 4 by 5: 0 + x*3 + y*20
}
```

In a formula, `*`, `/` and `%` go from left to right, and `/` rounds down.
demo/main.stet prints several maps beside their formulas: `stet build demo/main.stet -o tmp/demo && tmp/demo`.

## Calls
(0, 0) is the top left. Addresses and strides count cells, and a cell is any plain value, such as a
`u8`, an `F32` or a `[u8; 3]`.

| Call | What it does |
|-|-|
| `View.plain(width, height, start = 0)` | A raster that's stored row by row |
| `View.strided(width, height, x_stride, y_stride, start = 0)` | Padded rows, bottom-up rows, columns, or one channel |
| `View.tiled(width, height, tile_width, tile_height, start = 0)` | A raster that's stored in padded tiles, as in TIFF |
| `view.crop(left, top, width, height)` | A rectangle inside the view |
| `view.flip_x()`, `flip_y()`, `transpose()` | Swaps left and right, top and bottom, or x and y |
| `view.repeat(across, down)` | Tiles the view like wallpaper |
| `view.resize(width, height)` | Stretches or shrinks it. Each new cell shows the old one under its center, or the later one on a boundary |
| `view.thin(across, down)` | Keeps every `across`th column and `down`th row, beginning with the first |
| `View.side_by_side(views)`, `View.stacked(views)` | A mosaic of views over one buffer. Nest them for a grid |
| `view.width`, `height`, `address(x, y)`, `buffer_size()`, `"{view}"` | Its size, a cell's index, the buffer that it needs, and its formula |
| `view.is_writable()` | False exactly when two coordinates share a cell |
| `view.read(cells)`, `view.fill(edit cells, value)` | Returns its cells row by row, or sets them all |
| `view.draw_keyline(edit cells, thickness, value)` | Sets a border just inside its four edges, and leaves the rest |
| `copy_between(source, from, edit target, to)` | Copies from one buffer to another |
| `copy_within(edit cells, from, to)` | Copies in one buffer, as if the source had been read first |
| `each_run(from, to, visit)` | Lists a copy's runs, for cells that are elsewhere, as in a file. A run's step in the source may be 0 |

A call that's refused fails with a `Problem`, such as `:shared_cell`, `:outside_view` or
`:buffer_too_small(needed)`, and writes nothing. Sizes and addresses go up to 2^56.

A crop that reaches outside its view is refused and never clipped, and a ragged mosaic is refused and never
padded. A mosaic has one buffer, so to combine separate buffers, copy each into a crop of the target. A buffer
only has to reach the highest address that its view shows, so it may lack the last tile's padding. A run may
end at a seam, where a view wraps around or a mosaic's parts meet, even if the cells carry on.

Scaling picks cells and never blends them, and two resizes round twice. Enlarging makes cells shared, so
the view can't be written to unless a crop or thinning ends that. Thinning by 0 fails with `:zero_step`,
and resizing an empty view to one that has cells fails with `:outside_view`.

A keyline's thickness counts the view's own coordinates, so it follows the map as it's shown, and a seam
gets no line. A thickness of 0 draws nothing, one that reaches the middle covers the view, and a negative
one fails with `:negative_size`. After that, it's refused just as `fill` is, at any thickness: for a buffer
that's too short for the whole view, and then for a shared cell anywhere in it. So to frame an enlarged or
repeated map, copy it to the page and draw the line there.

## Speed and memory
A copy of more than 32,768 cells uses the cores that are idle, and its result doesn't depend on how
many there are. Set `STET_CORES=1` to keep a program on one.

bench/desk.stet times a graphics desk's work with a tiled world of 21,600 by 10,800 cells. On a shared
machine with four cores it takes about 12 s, or about twice that on one of them:
`stet build bench/desk.stet -o tmp/desk && tmp/desk`.

| Job | 1-byte cells | 3-byte cells | 4-byte cells |
|-|-:|-:|-:|
| Compose and read a swatch of 24 by 24 | 1.2 us | 1.7 us | 1.6 us |
| The same for an inset of 300 by 200 | 16 us | 42 us | 49 us |
| That inset, copied to a page that's reused | 10 us | 20 us | 18 us |
| Compose and read a map of 2,400 by 1,600 | 0.5 ms | 1.1 ms | 1.3 ms |
| Copy the world to tiles of 512 by 512 | 17 ms | 55 ms | 72 ms |
| Copy it to rows with a quarter turn | 24 ms | 96 ms | 54 ms |
| Give it a half turn in place | 39 ms | 83 ms | 89 ms |
| Merge four plates of 7,200 by 10,800 into a page | 14 ms | | |

Those times are from before the copies were proved. Swatches now take about 15% longer, and the other
jobs about the same.

bench/main.stet copies a raster of 1 GiB. These are multiples of a plain memory copy on one core, which
took about 190 ms. The first figure is for four cores, and the second for one.

| Copy | 1-byte cells | 4-byte cells |
|-|-:|-:|
| The same layout, a crop or a flip | 0.3, 1.1 | 0.3, 1.0 |
| A small repeated pattern | 0.2, 0.6 | 0.1, 0.5 |
| Between rows and tiles of 256 by 256 | 0.4, 1.3 | 0.3, 1.0 |
| Between such tiles that don't line up | 0.4, 1.7 | 0.4, 1.2 |
| Tiles of 16 by 16 to rows | 0.6, 2.3 | 0.4, 1.2 |
| Between such tiles that don't line up | 1.6, 5.5 | 1.7, 4.7 |
| A mosaic of 1,024 parts | 0.5, 1.8 | 0.4, 1.3 |
| A transpose or a quarter turn | 1.5, 6.5 | 0.8, 2.6 |
| A scroll in place | 0.6, 1.2 | 0.6, 1.7 |
| A transpose in place | 1.6, 4.2 | 0.7, 2.1 |

- `read` has to fill its new list before it copies to it. For many maps, it's quicker to keep one page
  and use `copy_between`. Reading a view that doesn't fit in memory stops the program.
- `copy_within` usually works in parts of about a million cells. Between views of one raster, it
  keeps only a few of them aside for a scroll, a flip, a half turn or a square's transpose. Untiling keeps
  a row of tiles. In a world of 230 million cells, a scroll that wraps from top to bottom or a square's
  quarter turn keeps about 7%, and an oblong's transpose a third. A mosaic whose parts are shuffled, or
  turned different ways, can need up to the whole view.
- On a crop of a plain or tiled raster, a keyline's time goes by its own cells. With 1-byte cells, a
  thickness of 3 round the world takes 0.2 ms, where filling it takes 5 ms. A view that needs the bitmap
  below pays for its whole area.
- `address` searches a mosaic's parts in turn, so use `read` for more than a few cells.
- Give a mosaic all of its parts in one call. Adding 10,000 of them one at a time takes 4 s.

### Mosaics of thin parts
There's no need to `read` the source first. Where planning a direct copy would be slow, both copies set cells
aside by themselves. However thin the parts, that takes at most about the view's cells, and up to about
1 KB for each part. test/mosaics.sh measures these copies of the world, with 1-byte cells on four cores.

| Copy | In place | Between buffers | Reading first |
|-|-:|-:|-:|
| Move every other column up by a cell | 66 MB, 0.5 s | | 234 MB, 0.3 s |
| The same in 43,200 by 21,600 | 185 MB, 2 s | | 934 MB, 1 s |
| Reverse its strips of two columns | 43 MB, 0.4 s | | 234 MB, 0.3 s |
| Reverse its strips of 240 columns | 4 MB, 0.07 s | | 234 MB, 0.06 s |
| Its columns to its rows | 117 MB, 0.4 s | 22 MB, 0.4 s | 234 MB, 0.2 s |
| The same with each one wrapped | 237 MB, 0.4 s | 24 MB, 0.6 s | 234 MB, 0.3 s |
| A repeated motif of 100 parts to strips of two columns | 43 MB, 0.9 s | 10 MB, 0.7 s | 234 MB, 0.5 s |

- A package can't ask how large a cell is, so a copy weighs its choices as if cells were bytes. In place, a
  mosaic whose parts have under about 800 cells each is kept aside whole.
- `each_run` has nowhere to set cells aside. From columns to rows, it lists a run for each cell.

### The check for shared cells
Each write and `each_run` first asks `is_writable`. That takes only the formulas, whatever the size, for:
- crops, turns, wraps and mosaics of one raster, or of rasters that lie one after another
- a mosaic of a pixel's channels
- a mosaic of strided rasters that have the same strides, and could have been cropped from one plain raster
- a crop of a plain or tiled raster that's then shrunk, thinned or enlarged.

For a mosaic, it takes about 2 us and 400 bytes a part, so 40 ms and 8 MB for the world's columns. If there
are many thin parts both ways, the time goes by the square of their number: 21,600 columns beside as many
rows take 1.3 s.

Other views can be costly. If a mosaic's rasters are interleaved in any other way, a raster's strides make it
overlap itself, or a scaled part spans some of the same raster as another part, the check marks every cell in
a bitmap. That takes up to about 1.2 KB for each block of 4,096 addresses that has any of the view's cells.
If a view is enlarged and then wrapped or scaled again, or is scaled and goes round more than once, the check
may list its columns and rows until one comes twice.

| View | Time | Memory |
|-|-:|-:|
| RGB channels in rows whose padding isn't whole pixels, with as many cells as the world | 0.6 s, or 3 ns a cell | 33 MB |
| The world's even columns beside its odd ones | 0.7 s, or 3 ns a cell | 33 MB |
| Its columns as rasters of their own, beside a raster with other strides | 25 s, or 105 ns a cell | 32 MB |
| The swapped halves of 200,000 by 100,000, beside a raster with other strides | 2.7 s | 2.9 GB |
| Two million cells that are at least 5,000 apart, in rasters with different strides | 0.8 s, or 400 ns a cell | 1.2 GB |
| A row of 100,000,000 that's enlarged by one and then wrapped | 7 s | 1.3 GB |
| A row of 50,000,001 that's repeated twice and thinned by two | 10 s | 1.3 GB |

### Scaled views
bench/scaling.stet resizes maps of 4-byte cells in tiles of 256 onto a page, beside a hand-written loop
over tables of column and row offsets. These are medians of five runs, on a machine whose load could
halve or double them.

| Copy | One core | By hand, on one core | Four cores |
|-|-:|-:|-:|
| 21,600 by 10,800 to 2,400 by 1,200 | 17 ms | 17 ms | 7.7 ms |
| 3,300 by 2,200 to 2,411 by 1,607 | 6.7 ms | 6.3 ms | 1.8 ms |
| The same with a quarter turn | 14 ms | 14 ms | 3.6 ms |
| 500 by 333 to 2,411 by 1,607 | 3.0 ms | 3.2 ms | 1.3 ms |

- A copy first lists the result's columns and rows, at about 25 ns each, which only shows in a result
  that's a few cells wide or high. A mosaic's scaled parts are copied in turn, so only those of more than
  32,768 cells use several cores.
- Scaling in place keeps aside cells of the result, and never those that it skips. A result of up to a
  million cells may be kept whole. In the world of 230 million, shrinking or enlarging a crop kept 1 to 2
  million aside, turning it too kept 3 to 7 million, and wrapping it both ways kept 28 million. With
  1-byte cells, each took under 0.2 s.
- `buffer_size` takes only the formula for a scaled crop, turn or wrap. Otherwise it visits each repeat that
  a scale picks from. That never costs more than width plus height, but it's too long for a side near 2^56.
- Each part of a mosaic that's repeated and then scaled can cost that much, in a copy too. For 65,536
  parts resized to 2,400 by 1,600, a copy takes 0.14 s with 3 repeats each way, and 9 s with 1,000.
- Each resize can add a level to the formula. To zoom again and again, resize the original view each time.

## What's proved
These hold for every call that returns or is refused. The claims are in rasterview.stet, their terms in
meanings.stet, and the lemmas in the folders named proofs/.
- A plain, strided or tiled raster shows the cell that its layout gives at each coordinate. A plain or
  strided one is refused only for a negative size or address, or for a number beyond 2^56.
- A crop, flip, transpose, repeat or mosaic has the right size, and shows exactly the cells that it
  should of the views that it was made from. So any chain of them shows what its steps would one at
  a time. Those steps are refused only for a crop outside the view, a negative number, a ragged mosaic
  or a side over 2^56.
- A resized or thinned view has the right size, and shows exactly the cells that its rule picks, wherever
  it comes in a chain. `resize` is refused just for a negative size, a size over 2^56 or asking an empty
  view for cells, and `thin` just for a negative step or a step of 0. Each reports the first that applies.
- A view shows exactly one cell at each of its coordinates, and none outside them. `address` returns it.
- `buffer_size` is the smallest buffer that has all of a view's cells. A buffer is too small exactly
  when it's shorter than that.
- `read` returns the cells that the view shows, row by row. `fill` sets those cells and no others.
- Once a keyline is drawn, every coordinate on the line shows its value. The map inside the line, and the
  rest of the buffer, are as they were. It's refused just for a negative thickness, a short buffer or a
  view that `is_writable` rejects. It then reports the first of those, and changes nothing.
- `copy_between` and `copy_within` put each source cell at the same coordinates of the target, and
  change no other cell. In `copy_within` that's the cell as it was before the call, however the views
  overlap.
- A view in which two coordinates share a cell isn't writable, and `fill`, `draw_keyline`, both copies and
  `each_run` refuse it as a target. That `is_writable` accepts every other view is only tested.
- A copy is refused only for different sizes, a short source, a short target or a target that
  `is_writable` rejects, and reports the first of those. A refused copy or fill changes nothing.
- Each run from `each_run` pairs only cells that have the same coordinates, and if the call succeeds,
  every coordinate was in a run. It fails only for different sizes, for a target that `is_writable`
  rejects, or because `visit` failed. This assumes that `visit` doesn't itself call `each_run`.

The rules about cells are proved for particular cell types, and not for every type, though all types share
the same source code. The proofs assume that Stet's threads and vector instructions do what that code says.

Your program's `stet release` doesn't prove these rules again, for your cell type or any other. It only
proves some inner steps of the copying code, which can take two minutes. To check the package's own proofs
from your project, run `stet prove deps`.

## What's only tested
- **That a view with no shared cell is writable.** The proofs would still pass if `is_writable` rejected
  too much, and so refused a good fill, keyline or copy. It's compared with a plain table of addresses, on
  random chains of steps and on every small choice of strides.
- That `each_run` lists no cell twice, how long its runs are, and the one line that hands each to `visit`.
- How much `copy_within` keeps aside. test/memory.sh measures the peak for scrolls, flips, a half turn,
  a square's transpose, scaling and untiling, and a generated test counts the parts for scrolls that wrap.
- That a copy between mosaics keeps to the memory above, and to five times as long as reading first.
  test/mosaics.sh measures the table's copies and 50 drawn ones, and checks every cell.
- That a program can import the package and be released. slow/importer.sh does that with the example
  above, and with `F32` cells. The gate doesn't run it, so run it after changing a proof.
- The compiled threads and vector code. test/optimized.sh runs 800 generated copies with cells of 1 to 4
  bytes, 200 of them scaled, a raster of 64 million cells and a mosaic of 65,536 parts, and checks every
  cell.
- That a keyline's time doesn't go by the map's area. test/optimized.sh times the world's against a fill.
- That a printed formula is true. A test reads those of random views back, and works out every cell.
- Which tiled rasters are accepted, how far formulas are simplified, and that composing a huge view is
  cheap, as is judging a scaled one or a mosaic of strided rasters.
- That nothing panics or loops forever. Every index and sum that the compiler can't prove safe is
  checked at run time.
