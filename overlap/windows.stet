// Compares strided rasters that could have been cropped from one plain raster.
//
// If the buffer is cut into rows of that raster's width, which is the pitch, each of them is a
// rectangle. The plain raster may begin anywhere, as after a header, so a rectangle may run off the
// end of these rows and carry on at the start of the next.

part of sharing

// Whether two of the pieces have a cell in common.
fn compare_windows(pieces: [Piece]) -> Verdict {
  require not pieces.is_empty()
  claim if result is :distinct { are_apart(pieces) }

  (x_stride, y_stride) = pieces[0].layout.strides() else return :unclear
  pitch = max(x_stride, y_stride)
  if pitch == 0 { return :unclear }

  var areas = List<Area>()
  for done, piece in pieces {
    // Each cell so far is in one of the areas.
    invariant every earlier in pieces[..done] { hold_piece(areas, earlier, pitch) }

    // So two of them meet if two pieces have the same cell.
    invariant are_apart(pieces[..done]) or have_meeting(areas)

    windows = windows_of(piece, pitch) else return :unclear
    proof one_more_window(areas, windows, pieces[..done + 1], pitch)
    areas.extend(windows)
  }

  compare_areas(areas, pieces)
}

// The piece's rectangles, or none if its raster isn't part of a plain one with this pitch.
fn windows_of(piece: Piece, pitch: Size) -> List<Area>? {
  require pitch >= 1
  claim if result is some(windows) { hold_piece(windows, piece, pitch) }

  layout = piece.layout
  (x_stride, y_stride) = try layout.strides()
  is_upright = y_stride == pitch and (x_stride == 1 or layout.width == 1)
  is_turned = x_stride == pitch and (y_stride == 1 or layout.height == 1)
  if not is_upright and not is_turned { return none }

  (columns, rows) = piece.columns_and_rows()
  proof cells_are_listed(piece, columns, rows)
  if is_upright {
    windows_at(layout.start, columns.spans, rows.spans, pitch)
  } else {
    windows_at(layout.start, rows.spans, columns.spans, pitch)
  }
}

// The spans are offsets from `start`. Returns none if one of those across is longer than a row.
fn windows_at(start: Int, across: [Span], down: [Span], pitch: Size) -> List<Area>? {
  require pitch >= 1
  claim if result is some(windows) {
    every columns in across {
      every rows in down { hold_spans(windows, start, columns, rows, pitch) }
    }
  }

  var windows = List<Area>()
  for columns in across {
    if columns.size() > pitch { return none }
    for rows in down { windows.extend(window_at(start, columns, rows, pitch)) }
  }

  windows
}

// One rectangle. If it runs off the end of the rows, it's listed again where it carries on.
fn window_at(start: Int, columns: Span, rows: Span, pitch: Size) -> List<Area> {
  require pitch >= 1, columns.high - columns.low < pitch
  claim hold_spans(result, start, columns, rows, pitch)

  first = start + columns.low
  (left, top) = (first.floor_mod(pitch), first.floor_div(pitch))
  x = Span { low: left, high: left + columns.size() - 1 }
  y = Span { low: top + rows.low.floor_div(pitch), high: top + rows.high.floor_div(pitch) }

  var windows: List<Area> = [Area { x, y }]
  if x.high >= pitch { windows.push(Area { x: x.shifted(-pitch), y: y.shifted(1) }) }
  prove every column: Int, row: Int {
    if columns.has(column) and rows.has(row) and divides(pitch, row) {
      hold_cell(windows, start + column + row, pitch)
    }
  } by {
    place_in_rows(first, column - columns.low, row, rows, pitch)
  }

  windows
}
