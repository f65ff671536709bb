// Copies between layouts that run in different directions. Going a cell at a time would fetch a
// whole cache line for each one, so this works in squares, and in bands that fit in the cache.

import ./fetching { Unfetched }
import ./nest { Loop, Nest, Stride }

// The side of a square that's transposed in vector registers.
pub const square = 16

// A strip of squares goes down this many of the target's rows. Their cache lines have to stay in
// the cache until the next strip has filled them.
pub const band_rows = 64

// The nest's first loop has the target's shortest stride, and its second goes forward by the
// source's shortest.
pub fn copy_transposed<T: Plain>(source: [T], edit target: [T], nest: Nest) {
  (columns, rows) = (nest.loops[0], nest.loops[1])
  is_dense = columns.to == 1 and rows.from == 1
  nest.each_sheet((from, to) => {
    if is_dense and columns.count >= square and rows.count >= square {
      copy_by_squares(source, from, edit target, to, columns, rows)
    } else {
      copy_by_cells(source, from, edit target, to, columns, rows)
    }
  })
}

fn copy_by_cells<T: Plain>(
  source: [T],
  from: Int,
  edit target: [T],
  to: Int,
  columns: Loop,
  rows: Loop,
) {
  rows.in_parts(band_rows, from, to, (band_from, band_to, band) => {
    columns.in_parts(square, band_from, band_to, (strip_from, strip_to, strip) => {
      band.walk(strip_from, strip_to, (row_from, row_to) => {
        strip.walk(row_from, row_to, (here, there) => { target[there] = source[here] })
      })
    })
  })
}

simd fn copy_by_squares<T: Plain>(
  source: [T],
  from: Int,
  edit target: [T],
  to: Int,
  columns: Loop,
  rows: Loop,
) {
  var lines = [[source[from]; square]; square]
  for top in 0..rows.count by band_rows {
    bottom = min(top + band_rows, rows.count)
    var ahead = Unfetched {
      next: from + top,
      length: bottom - top,
      stride: columns.from,
      count: columns.count,
    }

    ahead.fetch(source, square)
    for next_column in 0..columns.count by square {
      ahead.fetch(source, square)

      // At a ragged edge, the last square backs up over the one before it.
      column = min(next_column, columns.count - square)
      for next_row in top..bottom by square {
        row = min(next_row, rows.count - square)
        here = from + column * columns.from + row
        there = to + row * rows.to + column
        transpose_square(source, here, columns.from, edit target, there, rows.to, edit lines)
      }
    }
  }
}

// The compiler turns this into shuffles if a cell is a number. Other cells pass through `lines`.
inline fn transpose_square<T: Plain>(
  source: [T],
  from: Size,
  from_stride: Stride,
  edit target: [T],
  to: Size,
  to_stride: Stride,
  edit lines: [[T; square]; square],
) {
  require holds_square(source.size, from, from_stride), holds_square(target.size, to, to_stride)

  for index in 0..square {
    lines[index].copy_from(source[from + index * from_stride..][..square])
  }

  for index in 0..square {
    edit line = target[to + index * to_stride..][..square]
    for lane in 0..square { line[lane] = lines[lane][index] }
  }
}

// Testing the first and last lines saves a guard on each of the others.
inline fn holds_square(size: Size, corner: Size, stride: Stride) -> Bool {
  corner <= size - square and 0 <= corner + (square - 1) * stride <= size - square
}
