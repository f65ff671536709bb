// Lemmas that turn what a kernel has written into what its sheet means.

part of sheet

// For a row that's contiguous in the target.
pub proof fn line_is_row<T: Exact>(sheet: Sheet, row: Int, source: [T], before: [T], after: [T]) {
  spec start = sheet.target_at(0, row)

  require sheet.run.to == 1, is_same_outside(before, after, start, sheet.run.count)
  require every at in start..start + sheet.run.count {
    is_at(after[at], source, sheet.source_at(at - start, row))
  }

  claim sheet.is_row_copied(row, source, before, after)

  prove every pair: Pair {
    sheet.row_moves(row, pair)
      == sheet.run.lands(pair.to - start, pair.less(sheet.from, sheet.to).back(sheet.rows, row))
  }
}

// For rows that lie end to end in the target.
pub proof fn line_is_sheet<T: Exact>(sheet: Sheet, source: [T], before: [T], after: [T]) {
  spec width = sheet.run.count
  spec size = width * sheet.rows.count

  require sheet.run.to == 1, sheet.rows.to == width, is_same_outside(before, after, sheet.to, size)
  require every at in 0..size {
    is_at(after[sheet.to + at], source, sheet.source_at(at % width, at / width))
  }

  claim sheet.is_copied(source, before, after)

  prove every to in sheet.to..sheet.to + size { sheet.has_filled(to, source, after) } by {
    at = to - sheet.to
    cell_is_filled(sheet, at % width, at / width, source, after)
  }
}

// Whether the target's cell has a value that the sheet moves there.
pub spec fn Sheet.has_filled<T: Exact>(self, to: Int, source: [T], target: [T]) -> Bool {
  0 <= to < target.size and @brings(target[to], to, source)
}

pub spec fn Sheet.brings<T: Exact>(self, value: T, to: Int, source: [T]) -> Bool {
  opaque
  is_moved_to(value, source, to, pair => @moves(pair))
}

// Whether every change to the target is one that the sheet makes.
pub spec fn Sheet.explains<T: Exact>(self, source: [T], before: [T], after: [T]) -> Bool {
  after.size == before.size and every to in 0..after.size {
    identical(after[to], before[to]) or @has_filled(to, source, after)
  }
}

pub spec fn Sheet.has_done<T: Exact>(
  self,
  column: Int,
  row: Int,
  source: [T],
  target: [T],
) -> Bool {
  @has_filled(@target_at(column, row), source, target)
}

// Whether it explains the changes, and has copied at least the columns and rows that `is_done`
// picks.
pub spec fn Sheet.has_begun<T: Exact>(
  self,
  source: [T],
  before: [T],
  after: [T],
  is_done: fn(Int, Int) -> Bool,
) -> Bool {
  @explains(source, before, after) and every column: Size, row: Size {
    if column < @run.count and row < @rows.count and is_done(column, row) {
      @has_done(column, row, source, after)
    }
  }
}

pub proof fn cell_is_filled<T: Exact>(
  sheet: Sheet,
  column: Int,
  row: Int,
  source: [T],
  target: [T],
) {
  spec pair = Pair { from: sheet.source_at(column, row), to: sheet.target_at(column, row) }

  require 0 <= column < sheet.run.count, 0 <= row < sheet.rows.count
  require 0 <= pair.to < target.size, is_at(target[pair.to], source, pair.from)

  claim sheet.has_done(column, row, source, target)
}

pub proof fn cells_make_sheet<T: Exact>(sheet: Sheet, source: [T], before: [T], after: [T]) {
  require sheet.has_begun(source, before, after, (_, _) => true)
  claim sheet.is_copied(source, before, after)

  prove every pair: Pair {
    if sheet.moves(pair) { sheet.has_filled(pair.to, source, after) }
  } by {
    (column, row) = sheet_passes(sheet.run, sheet.rows, pair.less(sheet.from, sheet.to))
    prove sheet.has_done(column, row, source, after)
  }

  unfold sheet.is_copied(source, before, after)
}
