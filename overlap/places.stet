// Compares the pieces of one raster by their places in it, which are its own columns and rows.

part of sharing

// Whether any of the rasters has a cell that its own pieces show twice.
fn compare_within(rasters: [Raster]) -> Verdict {
  // As a `proved require`, the first condition would add to what an importer's release must prove.
  claim if are_grouped(rasters) and result is :distinct {
    every raster in rasters { is_unshared(raster.value) }
  }

  var is_tangled = false
  for raster in rasters {
    (layout, parts) = (raster.key, raster.value)
    places = compare_places(parts)
    if places is :shared { return :shared }

    // It carries on past an unclear one, since a later one may still settle the answer.
    if places is :unclear or not layout.has_independent_axes() { is_tangled = true }
    proof if are_grouped(rasters) and not is_tangled { places_decide_sharing(parts, layout) }
  }

  if is_tangled { :unclear } else { :distinct }
}

// Whether pieces of one raster use the same column and row of it twice.
fn compare_places(pieces: [Piece]) -> Verdict {
  claim if result is :distinct {
    every column: Int, row: Int { not picks_twice(pieces, column, row) }
  }

  var areas = List<Area>()
  for done, piece in pieces {
    // A place is in at least as many areas as there are coordinates that have it, up to two.
    invariant lists_places(areas, pieces[..done])

    spec before = areas
    if not add_places(edit areas, piece) { return :shared }
    proof places_add_up(before, areas, pieces, done)
  }

  verdict = compare_areas(areas, pieces)
  proof if verdict is :distinct {
    prove every column: Int, row: Int { times_covered(areas, column, row) <= 1 } by {
      covered_at_most_once(areas, column, row)
    }
  }

  verdict
}

// Returns false instead if the piece repeats a column or a row.
fn add_places(edit areas: List<Area>, piece: Piece) -> Bool {
  claim every column: Int, row: Int {
    if result {
      times_covered(areas, column, row)
        >= times_covered(old areas, column, row) + times_picked([piece], column, row)
    }
  }

  if piece.is_empty() { return true }

  (columns, rows) = piece.columns_and_rows()
  if columns.repeats or rows.repeats { return false }
  prove every column: Int, row: Int {
    times_in(columns.spans, column) * times_in(rows.spans, row)
      >= times_picked([piece], column, row)
  } by {
    (across, down) = (times_in(columns.spans, column), times_in(rows.spans, row))
    prove if times_picked([piece], column, row) >= 1 { across >= 1 and down >= 1 }
    prove if picks_twice([piece], column, row) { across >= 2 or down >= 2 }
  }

  add_areas(edit areas, columns.spans, rows.spans)
  true
}

fn add_areas(edit areas: List<Area>, columns: [Span], rows: [Span]) {
  claim every x: Int, y: Int {
    times_covered(areas, x, y)
      == times_covered(old areas, x, y) + times_in(columns, x) * times_in(rows, y)
  }

  for column in columns {
    spec before = areas
    for down, row in rows {
      invariant every x: Int, y: Int {
        times_covered(areas, x, y)
          == times_covered(before, x, y) + if column.has(x) { times_in(rows[..down], y) } else { 0 }
      }

      areas.push(Area { x: column, y: row })
    }
  }
}
