// Copies between pieces of which at least one has a scale. Their runs may be only a cell or two
// long, so this goes by tables of column and row offsets, and not by nests.

part proofs/scaling

import ../formula/piece { Piece }
import ../formula/span { Span }
import ./between { Starts }
import ./effect { has_copied, is_at, is_moved_to, is_same_outside }
import ./grain { Grain }
import ./nest { Pair, Stride }
import ./plan { Matches, are_paired, is_sum, paired_by_pieces, pieces_meet, pieces_pair }
import ./runs { Axes }
import ./tables { Entry, Table, any_entry_lists, any_table_lists, entries_of, tables_of }

// Copies just the coordinates at which either view's piece has a scale.
pub fn copy_scaled<T: Plain>(
  source: [T],
  from: [Piece],
  edit target: [T],
  to: [Piece],
  grain: Grain,
  starts: Starts,
) {
  claim has_copied(
    source,
    old target,
    target,
    pair => are_paired_by_scale(from, to, starts.added_to(pair)),
  )

  spec var done: [(Int, Int)] = []
  var matches = Matches(from, to)
  while matches.next() is some((here, there)) {
    invariant every one in 0..from.size {
      every other in 0..to.size {
        if pieces_meet(from[one], to[other]) { matches.has(one, other) or done.has((one, other)) }
      }
    }

    invariant has_copied(
      source,
      old target,
      target,
      pair => any_match_pairs(done, from, to, starts.added_to(pair)),
    )

    (this, that) = (from[here], to[there])
    if this.has_scale() or that.has_scale() {
      copy_crossing(source, edit target, Crossing(this, that, starts), grain)
    }

    proof one_more_match(done, here, there, from, to)
    spec done = done + [(here, there)]
  }

  prove every pair: Pair {
    any_match_pairs(done, from, to, pair) == are_paired_by_scale(from, to, pair)
  }
}

// The coordinates that two pieces both cover. `from` and `to` are the indexes of their rasters'
// starts. If neither piece has a scale, plan.stet's CrossingPlan deals with them instead.
type Crossing { from: Int, to: Int, columns: Axes, rows: Axes }

// Its rows go along the target's shorter stride.
fn Crossing.new(source: Piece, target: Piece, starts: Starts) -> Crossing {
  claim every pair: Pair {
    result.pairs(pair) == pieces_pair(source, target, starts.added_to(pair))
  }

  (from, to) = (source.layout.start - starts.source, target.layout.start - starts.target)
  (x, y) = (Axes { from: source.x, to: target.x }, Axes { from: source.y, to: target.y })
  if target.runs_down() {
    Crossing { from, to, columns: y, rows: x }
  } else {
    Crossing { from, to, columns: x, rows: y }
  }
}

fn copy_crossing<T: Plain>(source: [T], edit target: [T], crossing: Crossing, grain: Grain) {
  claim has_copied(source, old target, target, pair => crossing.pairs(pair))

  (first, end) = (crossing.columns.first(), crossing.columns.end())
  for left in first..end by grain.panel_side {
    invariant has_copied(
      source,
      old target,
      target,
      pair => crossing.pairs_between(first, min(left, end), pair),
    )

    copy_columns(source, edit target, crossing, left, min(left + grain.panel_side, end), grain)
  }
}

// Each of some columns in each of some rows. Their offsets count from `from` and `to`.
type Panel { from: Int, to: Int, columns: [Table], rows: [Entry] }

fn copy_columns<T: Plain>(
  source: [T],
  edit target: [T],
  crossing: Crossing,
  left: Int,
  right: Int,
  grain: Grain,
) {
  claim has_copied(source, old target, target, pair => crossing.pairs_between(left, right, pair))

  columns = tables_of(entries_of(crossing.columns, left, right), grain.table_reach)
  (first, end) = (crossing.rows.first(), crossing.rows.end())
  for top in first..end by grain.panel_side {
    invariant has_copied(
      source,
      old target,
      target,
      pair => crossing.pairs_in(left, right, first, min(top, end), pair),
    )

    bottom = min(top + grain.panel_side, end)
    rows = entries_of(crossing.rows, top, bottom)
    panel = Panel { from: crossing.from, to: crossing.to, columns, rows }
    proof panel_is_rectangle(panel, crossing, left, right, top, bottom)

    // Every importer proves this function again, which is much quicker with this step.
    proof rows_add_up(crossing, left, right, first, top, bottom)
    copy_panel(source, edit target, panel, grain)
  }
}

fn copy_panel<T: Plain>(source: [T], edit target: [T], panel: Panel, grain: Grain) {
  claim has_copied(source, old target, target, pair => panel.moves(pair))

  if panel.columns.is_empty() or panel.rows.is_empty() { return }

  across = panel.across()
  size = panel.columns.sum(each => each.targets.size) * panel.rows.size
  if size <= grain.one_core {
    copy_panel_in_zone(source, edit target, 0, panel, across)
  } else {
    span = panel.targets(across)
    zone_size = span.size().ceil_div(grain.zone_count(size))
    copy_panel_by_zones(
      source,
      edit target[span.low..=span.high],
      span.low,
      panel,
      across,
      zone_size,
    )

    // The panel moves nothing to the cells outside its span.
    proof settled_is_copied(panel, span.low, span.high + 1, source, old target, target)
  }
}

// `start` is the index of the target's first cell, and each zone has `size` cells.
fn copy_panel_by_zones<T: Plain>(
  source: [T],
  edit target: [T],
  start: Int,
  panel: Panel,
  across: Span,
  size: Int,
) {
  proved require panel.lies_across(across)
  claim every at, cell in target { panel.settles(cell, (old target)[at], start + at, source) }

  target.parallel_chunks(size, (offset, edit zone) => {
    copy_panel_in_zone(source, edit zone, start + offset, panel, across)
  })
}

// The lowest and highest offsets that its columns have in the target.
fn Panel.across(self) -> Span {
  claim @lies_across(result)

  Span.around(@columns.map(each => each.span))
}

fn Panel.targets(self, across: Span) -> Span {
  proved require @lies_across(across)
  claim every pair: Pair {
    if @moves(pair) { result.has(pair.to) }
  }

  down = Span.around(@rows.map(row => Span.between(row.to, row.to)))
  Span { low: @to + across.low + down.low, high: @to + across.high + down.high }
}

// Copies just the cells whose targets are inside the zone, which begins at the index `start`.
fn copy_panel_in_zone<T: Plain>(
  source: [T],
  edit zone: [T],
  start: Int,
  panel: Panel,
  across: Span,
) {
  proved require panel.lies_across(across)
  claim every at, cell in zone { panel.settles(cell, (old zone)[at], start + at, source) }

  for done, row in panel.rows {
    invariant has_copied(source, old zone, zone, pair => any earlier in 0..done {
      panel.row_moves(panel.rows[earlier], pair.less(0, -start))
    })

    (from, to) = (panel.from + row.from, panel.to + row.to - start)
    if to + across.high >= 0 and to + across.low < zone.size {
      copy_row(source, from, edit zone, to, panel.columns)
    }
  }
}

fn copy_row<T: Plain>(source: [T], from: Stride, edit zone: [T], to: Stride, tables: [Table]) {
  claim has_copied(source, old zone, zone, pair => any_table_lists(tables, pair.less(from, to)))

  for columns in tables { copy_table(source, from, edit zone, to, columns) }
}

inline fn copy_table<T: Plain>(
  source: [T],
  from: Stride,
  edit zone: [T],
  to: Stride,
  columns: Table,
) {
  claim has_copied(source, old zone, zone, pair => columns.lists(pair.less(from, to)))

  (low, high) = (to + columns.span.low, to + columns.span.high)
  if columns.is_contiguous and low >= 0 and high < zone.size {
    gather_listed(source, from, columns.sources, edit zone[low..][..columns.sources.size])
  } else if high >= 0 and low < zone.size {
    scatter_listed(source, from, edit zone, to, columns)
  }
}

inline fn gather_listed<T: Plain>(source: [T], from: Stride, offsets: [Stride], edit line: [T]) {
  require line.size == offsets.size
  claim every at, cell in line { is_at(cell, source, from + offsets[at]) }

  for at, offset in offsets { line[at] = source[from + offset] }
}

inline fn scatter_listed<T: Plain>(
  source: [T],
  from: Stride,
  edit zone: [T],
  to: Stride,
  columns: Table,
) {
  claim has_copied(source, old zone, zone, pair => columns.lists(pair.less(from, to)))

  for at, offset in columns.targets {
    if 0 <= to + offset < zone.size { zone[to + offset] = source[from + columns.sources[at]] }
  }
}
