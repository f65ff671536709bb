// Copies between pieces of which at least one has a scale. Their runs may be only a cell or two
// long, so this goes by tables of column and row offsets, and not by nests.

import ../formula/span { Span }
import ./effect { has_copied }
import ./grain { Grain }
import ./nest { Stride }
import ./runs { Axes }
import ./tables { Entry, Table, entries_of, tables_of }

// Each of the columns in each of the rows. Their offsets count from `from` and `to`.
type Panel { from: Int, to: Int, columns: [Table], rows: [Entry] }

// `from` and `to` are the indexes of the two rasters' starts. The inner loop goes `along`.
pub fn copy_by_tables<T: Plain>(
  source: [T],
  from: Int,
  edit target: [T],
  to: Int,
  along: Axes,
  lines: Axes,
  grain: Grain,
) {
  for left in along.first()..along.end() by grain.panel_side {
    columns = tables_of(
      entries_of(along, left, min(left + grain.panel_side, along.end())),
      grain.table_reach,
    )
    for top in lines.first()..lines.end() by grain.panel_side {
      rows = entries_of(lines, top, min(top + grain.panel_side, lines.end()))
      copy_panel(source, edit target, Panel { from, to, columns, rows }, grain)
    }
  }
}

fn copy_panel<T: Plain>(source: [T], edit target: [T], panel: Panel, grain: Grain) {
  size = panel.columns.sum(each => each.targets.size) * panel.rows.size
  if size == 0 { return }

  across = Span.around(panel.columns.map(each => each.span))
  if size <= grain.one_core { return copy_zone(source, edit target, panel, across) }

  down = Span.around(panel.rows.map(row => Span.between(row.to, row.to)))
  span = Span { low: panel.to + across.low + down.low, high: panel.to + across.high + down.high }
  target[span.low..=span.high].parallel_chunks(
    span.size().ceil_div(grain.zone_count(size)),
    (offset, edit zone) => {
      copy_zone(source, edit zone, Panel { ..panel, to: panel.to - span.low - offset }, across)
    },
  )
}

// This and those below copy just the cells whose targets are inside the zone.
fn copy_zone<T: Plain>(source: [T], edit zone: [T], panel: Panel, across: Span) {
  for row in panel.rows {
    (from, to) = (panel.from + row.from, panel.to + row.to)
    if to + across.high < 0 or to + across.low >= zone.size { continue }
    for columns in panel.columns { copy_line(source, from, edit zone, to, columns) }
  }
}

fn copy_line<T: Plain>(source: [T], from: Stride, edit zone: [T], to: Stride, columns: Table) {
  (sources, low, high) = (columns.sources[..], to + columns.span.low, to + columns.span.high)
  if high < 0 or low >= zone.size { return }

  if columns.is_contiguous and low >= 0 and high < zone.size {
    edit line = zone[low..][..sources.size]
    for at, offset in sources { line[at] = source[from + offset] }
  } else {
    for at, offset in columns.targets {
      if 0 <= to + offset < zone.size { zone[to + offset] = source[from + sources[at]] }
    }
  }
}
