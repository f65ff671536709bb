// One trip through a nest's two inner loops, which is what a kernel copies at a time.

part proofs/sheet

import ./effect { has_copied, is_at, is_moved_to, is_same_outside }
import ./nest { Loop, Nest, Pair, sheet_passes, sheet_reaches }

// Each pass of `rows` copies one run. `from` and `to` are the first cell's addresses.
pub data Sheet { from: Int, to: Int, run: Loop, rows: Loop }

pub spec fn Sheet.moves(self, pair: Pair) -> Bool {
  sheet_reaches(@run, @rows, pair.less(@from, @to))
}

pub spec fn Sheet.row_moves(self, row: Int, pair: Pair) -> Bool {
  @run.reaches(pair.less(@from, @to).back(@rows, row))
}

pub spec fn Sheet.source_at(self, column: Int, row: Int) -> Int {
  @from + row * @rows.from + column * @run.from
}

pub spec fn Sheet.target_at(self, column: Int, row: Int) -> Int {
  @to + row * @rows.to + column * @run.to
}

pub spec fn Sheet.is_copied<T: Exact>(self, source: [T], before: [T], after: [T]) -> Bool {
  opaque
  has_copied(source, before, after, pair => @moves(pair))
}

pub spec fn Sheet.is_row_copied<T: Exact>(
  self,
  row: Int,
  source: [T],
  before: [T],
  after: [T],
) -> Bool {
  opaque
  has_copied(source, before, after, pair => @row_moves(row, pair))
}

// The same for the rows in 0..end.
pub spec fn Sheet.is_copied_to<T: Exact>(
  self,
  end: Int,
  source: [T],
  before: [T],
  after: [T],
) -> Bool {
  opaque

  claim if end == 0 and identical(before, after) { result }
  claim if end == @rows.count and result { @is_copied(source, before, after) }

  has_copied(source, before, after, pair => any row in 0..end { @row_moves(row, pair) })
}

pub inline fn Sheet.only(nest: Nest) -> Sheet {
  proved require nest.is_one_sheet()
  claim every pair: Pair { result.moves(pair) == nest.moves(pair) }

  Sheet.of(nest, 0, 0)
}

// The sheet at these passes of the nest's third and fourth loops.
pub inline fn Sheet.of(nest: Nest, index: Int, layer: Int) -> Sheet {
  claim every pair: Pair { result.moves(pair) == nest.sheet_moves(index, layer, pair) }

  [run, rows, sheets, layers] = nest.loops
  from = nest.from + layer * layers.from + index * sheets.from
  Sheet { from, to: nest.to + layer * layers.to + index * sheets.to, run, rows }
}

// Copies a rectangle of the sheet, a cell at a time.
pub inline fn copy_strip<T: Plain>(
  source: [T],
  edit target: [T],
  sheet: Sheet,
  left: Size,
  width: Size,
  top: Size,
  bottom: Size,
) {
  proved require left + width <= sheet.run.count, bottom <= sheet.rows.count
  claim sheet.has_begun(
    source,
    old target,
    target,
    (x, y) => 0 <= x - left < width and top <= y < bottom,
  )

  Sheet { run, rows, .. } = sheet
  (left_from, left_to) = (sheet.from + left * run.from, sheet.to + left * run.to)
  for row in top..bottom {
    (from, to) = (left_from + row * rows.from, left_to + row * rows.to)
    for pass in 0..width {
      target[to + pass * run.to] = source[from + pass * run.from]
      proof cell_is_filled(sheet, left + pass, row, source, target)
    }
  }
}
