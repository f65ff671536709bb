// Copies between layouts that run in different directions. Going a cell at a time would fetch a
// whole cache line for each one, so this works in blocks that fit in the cache.

import ./nest { Loop, Nest }

// The side of a square that's transposed in vector registers.
const square = 16
const half = square / 2

// The side of a block that's gathered in scratch space, and then written out as whole rows.
const block = 256

// Rows that are a power of two apart would compete for the same few places in the cache.
const scratch_stride = block + square

// The nest's first loop has the target's shortest stride, and its second goes forward by the
// source's shortest. `scratch` saves an allocation when there are many nests.
pub fn copy_transposed<T: Plain>(source: [T], edit target: [T], nest: Nest, edit scratch: List<T>) {
  (along, across) = (nest.loops[0], nest.loops[1])
  is_dense = along.to == 1 and across.from == 1
  nest.each_sheet((sheet_from, sheet_to) => {
    across.in_parts(block, sheet_from, sheet_to, (band_from, band_to, rows) => {
      along.in_parts(block, band_from, band_to, (from, to, columns) => {
        if is_dense and columns.count >= square and rows.count >= square {
          scratch.grow_to(rows.count * scratch_stride, source[from])
          copy_by_squares(source, from, edit target, to, columns, rows, edit scratch)
        } else {
          copy_by_cells(source, from, edit target, to, columns, rows)
        }
      })
    })
  })
}

fn copy_by_cells<T: Plain>(
  source: [T],
  from: Int,
  edit target: [T],
  to: Int,
  columns: Loop,
  rows: Loop,
) {
  columns.in_parts(square, from, to, (strip_from, strip_to, strip) => {
    rows.walk(strip_from, strip_to, (row_from, row_to) => {
      strip.walk(row_from, row_to, (here, there) => { target[there] = source[here] })
    })
  })
}

simd fn copy_by_squares<T: Plain>(
  source: [T],
  from: Int,
  edit target: [T],
  to: Int,
  columns: Loop,
  rows: Loop,
  edit scratch: [T],
) {
  for next_column in 0..columns.count by square {
    for next_row in 0..rows.count by square {
      // At a ragged edge, the last square backs up over the one before it.
      column = min(next_column, columns.count - square)
      row = min(next_row, rows.count - square)
      corner = from + column * columns.from + row
      transpose_square(source, corner, columns.from, edit scratch[row * scratch_stride + column..])
    }
  }

  for row in 0..rows.count {
    line = scratch[row * scratch_stride..][..columns.count]
    target[to + row * rows.to..][..columns.count].copy_from(line)
  }
}

inline fn transpose_square<T: Plain>(source: [T], corner: Int, stride: Int, edit scratch: [T]) {
  var lines = [[source[corner]; square]; square]
  for index in 0..square {
    line = source[corner + index * stride..][..square]
    for lane in 0..square { lines[index][lane] = line[lane] }
  }

  // Each round rotates the eight bits of a cell's position by one, so four swap its row and column.
  lines = interleaved(interleaved(interleaved(interleaved(lines))))
  for index in 0..square {
    edit line = scratch[index * scratch_stride..][..square]
    for lane in 0..square { line[lane] = lines[index][lane] }
  }
}

// Takes a cell from the square's upper half and one from its lower half in turn.
inline fn interleaved<T: Plain>(lines: [[T; square]; square]) -> [[T; square]; square] {
  var mixed = lines
  for index in 0..half {
    for side in 0..2 {
      for lane in 0..square {
        at = side * half + lane / 2
        mixed[2 * index + side][lane] = if lane % 2 == 0 {
          lines[index][at]
        } else {
          lines[index + half][at]
        }
      }
    }
  }

  mixed
}
