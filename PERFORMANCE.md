# Speed and memory
README.md has a short account of what's quick and what can be costly. This page has the measurements, which
were made on a shared machine with four cores. "The world" is a raster of 21,600 by 10,800 cells, or about
230 million.

## Ordinary copies
A copy of more than 32,768 cells uses the cores that are idle, and its result doesn't depend on how
many there are. Set `STET_CORES=1` to keep a program on one.

bench/desk.stet times a graphics desk's work with the world in tiles of 256 by 256. It takes about 14 s, or
18 s on one core: `stet build bench/desk.stet -o tmp/desk && tmp/desk`. These are the medians
of five runs on 2027-01-08, and the reused page is from `tmp/desk --reuse`.

| Job | 1-byte cells | 3-byte cells | 4-byte cells |
|-|-:|-:|-:|
| Compose and read a swatch of 24 by 24 | 1.6 us | 2.0 us | 1.6 us |
| The same for an inset of 300 by 200 | 23 us | 50 us | 56 us |
| That inset, copied to a page that's reused | 12 us | 22 us | 20 us |
| Compose and read a map of 2,400 by 1,600 | 0.6 ms | 1.3 ms | 1.3 ms |
| Copy the world to tiles of 512 by 512 | 22 ms | 63 ms | 85 ms |
| Copy it to rows with a quarter turn | 47 ms | 124 ms | 86 ms |
| Give it a half turn in place | 30 ms | 88 ms | 125 ms |
| Merge four plates of 7,200 by 10,800 into a page | 19 ms | | |

bench/main.stet copies a raster of 1 GiB. These are multiples of a plain memory copy on one core, which
took about 190 ms. The first figure is for four cores, and the second for one.

| Copy | 1-byte cells | 4-byte cells |
|-|-:|-:|
| The same layout, a crop or a flip | 0.3, 1.1 | 0.3, 1.0 |
| A small repeated pattern | 0.2, 0.6 | 0.1, 0.5 |
| Between rows and tiles of 256 by 256 | 0.4, 1.3 | 0.3, 1.0 |
| Between such tiles that don't line up | 0.4, 1.7 | 0.4, 1.2 |
| Tiles of 16 by 16 to rows | 0.6, 2.3 | 0.4, 1.2 |
| Between such tiles that don't line up | 1.6, 5.5 | 1.7, 4.7 |
| A mosaic of 1,024 parts | 0.5, 1.8 | 0.4, 1.3 |
| A transpose or a quarter turn | 1.5, 6.5 | 0.8, 2.6 |
| A scroll in place | 0.6, 1.2 | 0.6, 1.7 |
| A transpose in place | 1.6, 4.2 | 0.7, 2.1 |

- `read` has to fill its new list before it copies to it. For many maps, it's quicker to keep one page
  and use `copy_between`. Reading a view that doesn't fit in memory stops the program, and `catch` doesn't
  help.
- `copy_within` usually works in parts of about a million cells. Between views of one raster, it
  keeps only a few of them aside for a scroll, a flip, a half turn or a square's transpose. Untiling keeps
  a row of tiles. In a world of 230 million cells, a scroll that wraps from top to bottom or a square's
  quarter turn keeps about 7%, and an oblong's transpose a third. A mosaic whose parts are shuffled, or
  turned different ways, can need up to the whole view.
- On a crop of a plain or tiled raster, a keyline's time goes by its own cells. With 1-byte cells, a
  thickness of 3 round the world takes 0.2 ms, where filling it takes 5 ms. A view that needs the bitmap
  below pays for its whole area.
- `address` searches a mosaic's parts in turn, so use `read` for more than a few cells.
- `each_run` doesn't always find the fewest runs. With tiles that are two rows high, it has been seen to
  list 5 where 3 would do.
- Give a mosaic all of its parts in one call. Adding 10,000 of them one at a time takes 4 s.

## Mosaics of thin parts
There's no need to `read` the source first. Where planning a direct copy would be slow, both copies set cells
aside by themselves. However thin the parts, that takes at most about the view's cells, and up to about
1 KB for each part. test/mosaics.sh measures these copies of the world, with 1-byte cells on four cores.

| Copy | In place | Between buffers | Reading first |
|-|-:|-:|-:|
| Move every other column up by a cell | 66 MB, 0.5 s | | 234 MB, 0.3 s |
| The same in 43,200 by 21,600 | 185 MB, 2 s | | 934 MB, 1 s |
| Reverse its strips of two columns | 43 MB, 0.4 s | | 234 MB, 0.3 s |
| Reverse its strips of 240 columns | 4 MB, 0.07 s | | 234 MB, 0.06 s |
| Its columns to its rows | 117 MB, 0.4 s | 22 MB, 0.4 s | 234 MB, 0.2 s |
| The same with each one wrapped | 237 MB, 0.4 s | 24 MB, 0.6 s | 234 MB, 0.3 s |
| A repeated motif of 100 parts to strips of two columns | 43 MB, 0.9 s | 10 MB, 0.7 s | 234 MB, 0.5 s |

- A package can't ask how large a cell is, so a copy weighs its choices as if cells were bytes. In place, a
  mosaic whose parts have under about 800 cells each is kept aside whole.
- `each_run` has nowhere to set cells aside. From columns to rows, it lists a run for each cell.

## The check for shared cells
Each write and `each_run` first asks `is_writable`. That takes only the formulas, whatever the size, for:
- crops, turns, wraps and mosaics of one raster, or of rasters that lie one after another
- a mosaic of a pixel's channels
- a mosaic of strided rasters that have the same strides, and could have been cropped from one plain raster
- a crop of a plain or tiled raster that's then shrunk, thinned or enlarged.

For a mosaic, it takes about 2 us and 400 bytes a part, so 40 ms and 8 MB for the world's columns. If there
are many thin parts both ways, the time goes by the square of their number: 21,600 columns beside as many
rows take 1.3 s.

Other views can be costly. If a mosaic's rasters are interleaved in any other way, a raster's strides make it
overlap itself, or a scaled part spans some of the same raster as another part, the check marks every cell in
a bitmap. That takes up to about 1.2 KB for each block of 4,096 addresses that has any of the view's cells.
If a view is enlarged and then wrapped or scaled again, or is scaled and goes round more than once, the check
may list its columns and rows until one comes twice.

| View | Time | Memory |
|-|-:|-:|
| RGB channels in rows whose padding isn't whole pixels, with as many cells as the world | 0.6 s, or 3 ns a cell | 33 MB |
| The world's even columns beside its odd ones | 0.7 s, or 3 ns a cell | 33 MB |
| Its columns as rasters of their own, beside a raster with other strides | 25 s, or 105 ns a cell | 32 MB |
| The swapped halves of 200,000 by 100,000, beside a raster with other strides | 2.7 s | 2.9 GB |
| Two million cells that are at least 5,000 apart, in rasters with different strides | 0.8 s, or 400 ns a cell | 1.2 GB |
| A row of 100,000,000 that's enlarged by one and then wrapped | 7 s | 1.3 GB |
| A row of 50,000,001 that's repeated twice and thinned by two | 10 s | 1.3 GB |

## Scaled views
bench/scaling.stet resizes maps of 4-byte cells in tiles of 256 onto a page, beside a hand-written loop
over tables of column and row offsets. These are medians of five runs, on a machine whose load could
halve or double them.

| Copy | One core | By hand, on one core | Four cores |
|-|-:|-:|-:|
| 21,600 by 10,800 to 2,400 by 1,200 | 17 ms | 17 ms | 7.7 ms |
| 3,300 by 2,200 to 2,411 by 1,607 | 6.7 ms | 6.3 ms | 1.8 ms |
| The same with a quarter turn | 14 ms | 14 ms | 3.6 ms |
| 500 by 333 to 2,411 by 1,607 | 3.0 ms | 3.2 ms | 1.3 ms |

- A copy first lists the result's columns and rows, at about 25 ns each, which only shows in a result
  that's a few cells wide or high. A mosaic's scaled parts are copied in turn, so only those of more than
  32,768 cells use several cores.
- Scaling in place keeps aside cells of the result, and never those that it skips. A result of up to a
  million cells may be kept whole. In the world of 230 million, shrinking or enlarging a crop kept 1 to 2
  million aside, turning it too kept 3 to 7 million, and wrapping it both ways kept 28 million. With
  1-byte cells, each took under 0.2 s.
- `buffer_size` takes only the formula for a scaled crop, turn or wrap. Otherwise it visits each repeat that
  a scale picks from. That never costs more than width plus height, but it's too long for a side near 2^56.
- Each part of a mosaic that's repeated and then scaled can cost that much, in a copy too. For 65,536
  parts resized to 2,400 by 1,600, a copy takes 0.14 s with 3 repeats each way, and 9 s with 1,000.
- Each resize can add a level to the formula. To zoom again and again, resize the original view each time.
