// Lists the offsets that two axes pair up, a coordinate at a time.

import ../formula/span { Span }
import ./grain { Count }
import ./nest { Pair, Stride }
import ./runs { Axes }

// One coordinate's offsets in the source and the target.
pub data Entry { from: Stride, to: Stride }

pub spec fn Entry.lists(self, offsets: Pair) -> Bool { @from == offsets.from and @to == offsets.to }

pub spec fn any_entry_lists(entries: [Entry], offsets: Pair) -> Bool {
  any entry in entries { entry.lists(offsets) }
}

// An entry for each coordinate in first..end that both axes cover.
pub fn entries_of(axes: Axes, first: Int, end: Int) -> List<Entry> {
  claim every offsets: Pair {
    any_entry_lists(result, offsets) == axes.pairs_in(first, end, offsets)
  }

  var entries = List<Entry>(), at = first
  while at < end {
    if axes.from.offset(at) is some(from) and axes.to.offset(at) is some(to) {
      entries.push(Entry { from, to })
      at += 1
    } else {
      at = axes.gap_end(at, end)
    }
  }

  entries
}

// Some entries. The sources are kept apart, since a contiguous table's copy reads nothing else.
pub type Table {
  pub readonly sources: List<Stride>,
  pub readonly targets: List<Stride>,
  pub readonly span: Span,
  pub readonly is_contiguous: Bool = true,
}
  claim @sources.size == @targets.size and @targets.size > 0
  claim every to in @targets { @span.has(to) }
  claim if @is_contiguous {
    every at, to in @targets { to == @span.low + at }
  }

pub spec fn Table.lists(self, offsets: Pair) -> Bool {
  any at in 0..@targets.size { @sources[at] == offsets.from and @targets[at] == offsets.to }
}

pub spec fn any_table_lists(tables: [Table], offsets: Pair) -> Bool {
  any each in tables { each.lists(offsets) }
}

// Begins a new table whenever a target is `distance` from the table's first, so that a table
// usually ends with the target's tile, and seldom crosses zones.
pub fn tables_of(entries: [Entry], distance: Count) -> List<Table> {
  claim every offsets: Pair {
    any_table_lists(result, offsets) == any_entry_lists(entries, offsets)
  }

  var tables = List<Table>()
  for entry in entries {
    if edit tables.last() is some(last) and (entry.to - last.targets[0]).abs() < distance {
      last.push(entry)
    } else {
      tables.push(Table(entry))
    }
  }

  tables
}

fn Table.new(entry: Entry) -> Table {
  claim every offsets: Pair { result.lists(offsets) == entry.lists(offsets) }

  Table { sources: [entry.from], targets: [entry.to], span: Span.between(entry.to, entry.to) }
}

fn Table.push(edit self, entry: Entry) {
  claim every offsets: Pair {
    @lists(offsets) == ((old self).lists(offsets) or entry.lists(offsets))
  }

  if entry.to != @span.low + @targets.size { @is_contiguous = false }
  @span = Span { low: min(@span.low, entry.to), high: max(@span.high, entry.to) }
  @sources.push(entry.from)
  @targets.push(entry.to)
}
