# Reviews

## 2027-01-08, at d4ceff0
**No bug found:** no wrong cell, wrong refusal or panic. Everything ran in built programs that import the
package.

### What I tried
- About 900,000 views from chains of up to 40 steps, against the table of addresses in tests/model.tests.
  The steps favored wraps, scaled repeats, and mosaics that are cut and rejoined or interleaved. I compared
  `is_writable`, `buffer_size`, `read` and the printed formula. For the 180,000 writable ones, I also
  compared both copies and a keyline, and checked that `each_run` lists each cell once.
- 2.5 million small views that were cut or scaled from ones with sizes, strides and steps up to 2^56 or
  beyond, against `address`.
- Cells that are a `Bool`, an `F64`, an `i128`, a record, a variant, an optional, a tuple, or an array of
  3 or 224 floats. All gave the right cells, and a program with all of them was released.
- The times of about 400 pairs of layouts at 6,000 by 6,000, and the times and memory of 26 more, most at
  the world's size. A keyline took under 10 ms on each of the writable layouts at 6,000 by 6,000.
- A view that's resized 100,000 times, and a `visit` that calls `each_run`.

### Known gaps, for the owner to decide
README.md or NOTES.md names each of these, but they could hurt a user.
1. **A copy from a repeated mosaic to another mosaic can take minutes, with far fewer parts than README.md
   warns of.** It gives 17 s for 16,384 parts and 65,536. But a motif of 2,500 parts of 2 by 2, repeated to
   6,000 by 6,000, took 90 s in `copy_between` and 111 s in `copy_within`. The target was the 6,000 columns
   of a raster in tiles of 256, shuffled. Calling `read` first took 0.07 s in all. A motif of 100 parts,
   copied to the world's 10,800 strips of two columns in reverse, took 18 s, or 32 s and 627 MB in place,
   where the whole view is 233 MB. I don't count it as a bug, since a desk is unlikely to have such a
   target. Ordinary grids of sheets took about a second at most.
2. **The check for shared cells can use up memory on a raster that's only in a file.** With s = 200,000,
   `View.side_by_side([View.strided(s, s, 1, 2 * s, s), View.strided(s, s, 1, 2 * s, 0)])` swaps a raster's
   halves. `is_writable`, which `each_run` also calls, took 6 s and 11 GB. README.md gives the bitmap's
   time, but not its memory. Likewise `View.plain(100_000_000, 1).resize(100_000_001, 1).is_writable()` took
   4 s and 1.3 GB.
3. **A `read` that's too large ends the program, and `catch` doesn't help.** One example is
   `View.plain(1, 1).repeat(1 << 20, 1 << 20).read(cells)`. A caller has to limit sizes that come from its
   users.
4. **An enlarged map can't have a keyline,** even at a thickness of 0, though the ticket says that scaled
   views work. `View.plain(5, 4).resize(10, 8)` fails with `:shared_cell`. That follows SPEC.md, and it's
   the open question in NOTES.md.

### What's called proved
README.md said that an importer's `stet release` proves the copying code again for its own cell type. It
only proves some inner steps. In a scratch copy, I made `copy_between` mirror its source and left out most
of a keyline's bottom edge. An importer's release passed, and printed the wrong cells. `stet prove deps`
caught the wrong copy. The other sentences agree with their claims.
