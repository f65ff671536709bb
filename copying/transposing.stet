// Copies between layouts that run in different directions. Going a cell at a time would fetch a
// whole cache line for each one, so this works in squares, and in bands that fit in the cache.

import ./effect { is_at }
import ./fetching { Unfetched }
import ./nest { Stride }
import ./sheet { Sheet, cell_is_filled, cells_make_sheet, copy_strip }

// The side of a square that's transposed in vector registers.
pub const square = 16

// A strip of squares goes down this many of the target's rows. Their cache lines have to stay in
// the cache until the next strip has filled them.
pub const band_rows = 64

// The sheet's run has the target's shortest stride, and its rows go forward by the
// source's shortest.
pub inline fn copy_transposed<T: Plain>(source: [T], edit target: [T], sheet: Sheet) {
  claim sheet.is_copied(source, old target, target)

  if has_squares(sheet) {
    copy_by_squares(source, edit target, sheet)
  } else {
    copy_by_cells(source, edit target, sheet)
  }

  proof cells_make_sheet(sheet, source, old target, target)
}

inline fn has_squares(sheet: Sheet) -> Bool {
  sheet.run.to == 1 and sheet.rows.from == 1 and min(sheet.run.count, sheet.rows.count) >= square
}

fn copy_by_cells<T: Plain>(source: [T], edit target: [T], sheet: Sheet) {
  claim sheet.has_begun(source, old target, target, (_, _) => true)

  (width, height) = (sheet.run.count, sheet.rows.count)
  for top in 0..height by band_rows {
    bottom = min(top + band_rows, height)
    for left in 0..width by square {
      invariant sheet.has_begun(
        source,
        old target,
        target,
        (x, y) => y < top or (y < bottom and x < left),
      )

      copy_strip(source, edit target, sheet, left, min(square, width - left), top, bottom)
    }
  }
}

simd fn copy_by_squares<T: Plain>(source: [T], edit target: [T], sheet: Sheet) {
  proved require has_squares(sheet)
  claim sheet.has_begun(source, old target, target, (_, _) => true)

  Sheet { from, to, run: columns, rows } = sheet
  var lines = [[source[from]; square]; square]
  for top in 0..rows.count by band_rows {
    invariant sheet.has_begun(source, old target, target, (_, y) => y < top)

    bottom = min(top + band_rows, rows.count)
    var ahead = Unfetched {
      next: from + top,
      length: bottom - top,
      stride: columns.from,
      count: columns.count,
    }

    ahead.fetch(source, square)
    for next_column in 0..columns.count by square {
      invariant sheet.has_begun(
        source,
        old target,
        target,
        (x, y) => y < top or (y < bottom and x < next_column),
      )

      ahead.fetch(source, square)

      // At a ragged edge, the last square backs up over the one before it.
      column = min(next_column, columns.count - square)
      spec strip = target
      for next_row in top..bottom by square {
        invariant sheet.has_begun(
          source,
          strip,
          target,
          (x, y) => column <= x < column + square and top <= y < next_row,
        )

        row = min(next_row, rows.count - square)
        here = from + column * columns.from + row
        there = to + row * rows.to + column
        transpose_square(
          source,
          here,
          columns.from,
          edit target,
          there,
          rows.to,
          edit lines,
          proof_only(Corner { sheet, column, row }),
        )
      }
    }
  }
}

// Where a square is in its sheet.
spec data Corner { sheet: Sheet, column: Int, row: Int }

// Whether that many of the square's rows have been copied.
spec fn Corner.has_rows<T: Exact>(self, count: Int, source: [T], before: [T], after: [T]) -> Bool {
  @sheet.has_begun(
    source,
    before,
    after,
    (x, y) => @column <= x < @column + square and @row <= y < @row + count,
  )
}

// The compiler turns this into shuffles if a cell is a number. Other cells pass through `lines`.
inline fn transpose_square<T: Plain>(
  source: [T],
  from: Size,
  from_stride: Stride,
  edit target: [T],
  to: Size,
  to_stride: Stride,
  edit lines: [[T; square]; square],
  corner: ProofOnly<Corner>,
) {
  spec sheet = corner.sheet
  spec column = corner.column
  spec row = corner.row
  require holds_square(source.size, from, from_stride), holds_square(target.size, to, to_stride)
  proved require has_squares(sheet), from_stride == sheet.run.from, to_stride == sheet.rows.to
  proved require 0 <= column <= sheet.run.count - square, 0 <= row <= sheet.rows.count - square
  proved require from == sheet.source_at(column, row), to == sheet.target_at(column, row)
  claim corner.has_rows(square, source, old target, target)

  for index in 0..square {
    invariant every lane in 0..index {
      every at in 0..square {
        is_at(lines[lane][at], source, sheet.source_at(column + lane, row + at))
      }
    }

    lines[index].copy_from(source[from + index * from_stride..][..square])
  }

  for index in 0..square {
    start = to + index * to_stride
    edit line = target[start..][..square]
    for lane in 0..square { line[lane] = lines[lane][index] }
    prove every at in start..start + square { sheet.has_filled(at, source, target) } by {
      cell_is_filled(sheet, column + at - start, row + index, source, target)
    }
  }
}

// Testing the first and last lines saves a guard on each of the others.
inline fn holds_square(size: Size, corner: Size, stride: Stride) -> Bool {
  corner <= size - square and 0 <= corner + (square - 1) * stride <= size - square
}
