# Reviews

## 2027-01-08, at d4ceff0
**No bug found:** no wrong cell, wrong refusal or panic. Everything ran in built programs that import the
package.

### What I tried
- About 900,000 views from chains of up to 40 steps, against the table of addresses in tests/model.tests.
  The steps favored wraps, scaled repeats, and mosaics that are cut and rejoined or interleaved. I compared
  `is_writable`, `buffer_size`, `read` and the printed formula. For the 180,000 writable ones, I also
  compared both copies and a keyline, and checked that `each_run` lists each cell once.
- 2.5 million small views that were cut or scaled from ones with sizes, strides and steps up to 2^56 or
  beyond, against `address`.
- Cells that are a `Bool`, an `F64`, an `i128`, a record, a variant, an optional, a tuple, or an array of
  3 or 224 floats. All gave the right cells, and a program with all of them was released.
- The times of about 400 pairs of layouts at 6,000 by 6,000, and the times and memory of 26 more, most at
  the world's size. A keyline took under 10 ms on each of the writable layouts at 6,000 by 6,000.
- A view that's resized 100,000 times, and a `visit` that calls `each_run`.

### Known gaps, for the owner to decide
README.md or NOTES.md names each of these, but they could hurt a user.
1. **A copy from a repeated mosaic to another mosaic can take minutes, with far fewer parts than README.md
   warns of.** It gives 17 s for 16,384 parts and 65,536. But a motif of 2,500 parts of 2 by 2, repeated to
   6,000 by 6,000, took 90 s in `copy_between` and 111 s in `copy_within`. The target was the 6,000 columns
   of a raster in tiles of 256, shuffled. Calling `read` first took 0.07 s in all. A motif of 100 parts,
   copied to the world's 10,800 strips of two columns in reverse, took 18 s, or 32 s and 627 MB in place,
   where the whole view is 233 MB. I don't count it as a bug, since a desk is unlikely to have such a
   target. Ordinary grids of sheets took about a second at most.
2. **The check for shared cells can use up memory on a raster that's only in a file.** With s = 200,000,
   `View.side_by_side([View.strided(s, s, 1, 2 * s, s), View.strided(s, s, 1, 2 * s, 0)])` swaps a raster's
   halves. `is_writable`, which `each_run` also calls, took 6 s and 11 GB. README.md gives the bitmap's
   time, but not its memory. Likewise `View.plain(100_000_000, 1).resize(100_000_001, 1).is_writable()` took
   4 s and 1.3 GB.
3. **A `read` that's too large ends the program, and `catch` doesn't help.** One example is
   `View.plain(1, 1).repeat(1 << 20, 1 << 20).read(cells)`. A caller has to limit sizes that come from its
   users.
4. **An enlarged map can't have a keyline,** even at a thickness of 0, though the ticket says that scaled
   views work. `View.plain(5, 4).resize(10, 8)` fails with `:shared_cell`. That follows SPEC.md, and it's
   the open question in NOTES.md.

### What's called proved
README.md said that an importer's `stet release` proves the copying code again for its own cell type. It
only proves some inner steps. In a scratch copy, I made `copy_between` mirror its source and left out most
of a keyline's bottom edge. An importer's release passed, and printed the wrong cells. `stet prove deps`
caught the wrong copy. The other sentences agree with their claims.

## 2027-01-08, second review, at 7d5957d
**One bug, in memory use.** I saw no wrong cell, wrong refusal or panic. Everything ran in built programs
that import the package.

### The bug
**`copy_within` can take many times the whole view's memory when its source is a mosaic of thin strips.**
This moves every other column of a tiled raster up by a cell, as when a scanner's stagger is corrected:

```stet
(w, h) = (43_200, 21_600)
world = View.tiled(w, h, 256, 256)
var cells = List.filled(world.buffer_size(), u8(1))
columns = View.side_by_side(List.filled_by(w, x => world.crop(x, x % 2, 1, h - 1)))
copy_within(edit cells, columns, world.crop(0, 0, w, h - 1))
```

It should need about 933 MB more at most, since README.md's worst case for a mosaic is "up to the whole
view". It took 11.1 GB, so a machine that was sized by README.md would run out. The 5,000 cells that I
sampled were right. The table gives the rise in peak memory, and the time.

| Raster, of bytes | Strips | The view | `copy_within` | `read`, then `copy_between` |
|-|-|-:|-:|-:|
| 21,600 by 10,800 | 1 wide, as above | 233 MB | 1,294 MB, 2.8 s | 234 MB, 0.1 s |
| 43,200 by 21,600 | 1 wide, as above | 933 MB | 11,097 MB, 23 s | 934 MB, 0.3 s |
| 43,200 by 21,600 | 2 wide, in reverse order | 933 MB | 5,183 MB, 8.8 s | 934 MB, 0.4 s |
| 86,400 by 43,200 | 16 wide, in reverse order | 3,732 MB | 5,508 MB, 11 s | 3,733 MB, 0.6 s |

Strips of 240 columns took only 393 MB on the largest of these. The last review's first gap saw such an
excess with an unusual target. Here nothing is repeated, and the target is an ordinary crop.

### What else I tried
- 2,400 random pairs of views of 1 to 3 million cells, enough to be cut into parts in place, against
  `address`, with `read`, both copies and a keyline. They had negative, sheared and overlapping strides,
  shuffled channels of tiled pixels, and shapes from one column to a few very long rows.
- Up to 500,000 chains of steps with sizes up to 2^56, in which scaled views were cut and joined as mosaics.
  For those and a million small views, resizing to the same size or thinning by 1 kept the formula.
- Copies in place in buffers of up to 5 GB, so past 2^32 cells, and transposes of cells of up to 64 KB.
- 200 large copies from a caller's own threads and 50 from its tasks, one list as both buffers of
  `copy_between`, and a `Problem` that's printed by an importer.
- The peak memory of 15 moves in place, on each of ten layouts of the world. Apart from mosaics of thin
  strips, it was about what README.md says. A square's transpose about its other diagonal kept 14 to 27 MB.
- 300 rounds of panning, cutting out a row and a column, or pasting in an inset. No call took over 3.3 s.
- Keylines up to 20 thick on a crop of the world, in 100 shapes of tile. The slowest took 0.4 ms.
- The runs of 200,000 pairs of plain or tiled crops, against the fewest contiguous runs there could be.
  About 4% had more, and at worst 5 for every 3, with tiles that are two rows high.
  `View.tiled(19, 6, 8, 2)` copied to itself has 9 runs where 6 would do. I don't count that as a bug.

### Known gaps, for the owner to decide
The last review's four still stand. These two are slower than README.md would lead a user to expect.
1. **The bitmap can take 28 ns a cell, where README.md says up to about 2.** For the world's columns as
   rasters of their own, `View.strided(1, 10_800, 1, 21_600, 21_599 - x)`, put side by side, `is_writable`
   took 6.6 s, and every write pays that. For the same columns as crops of one raster, it took 5 ms.
2. **A copy from a mosaic of columns to a mosaic of rows is slow, though neither is repeated.** README.md
   only warns of repeated ones. `copy_between` from the plain world's columns, in reverse order, to its rows,
   in reverse order, took 11 s. Calling `read` first took 0.2 s in all. With each column and row wrapped by
   its own index instead, the copy took 40 s.
