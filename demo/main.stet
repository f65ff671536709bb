// Cuts several maps from one tiled chart. Each cell is a character, so that the maps can be
// printed.

import rasterview { View, copy_between, copy_within }

const survey = [
  "~~~~~~~~~~~~~~~~~~~~~~~~",
  "~~~~~......~~~~~~~~~~~~~",
  "~~~...^^^.....~~~~~..~~~",
  "~~...^^A^^......~~~~~~~~",
  "~~....^^....##~~~~~~~~~~",
  "~~~~.......###~~~~~~~~~~",
  "~~~~~~~..........!~~~~~~",
  "~~~~~~~~~~~~~~~~~~~~~~~~",
]

fn show(title: Str, view: View, cells: [u8]) {
  Console.print("{title}, {view}")
  for row in view.read(cells).chunks(view.width) { Console.print("  {row.utf8_lossy()}") }
  Console.print("")
}

fn main() {
  chart = View.tiled(24, 8, 8, 4)
  var cells = List.filled(chart.buffer_size(), u8(0))
  copy_between(survey.join("").bytes, View.plain(24, 8), edit cells, chart)
  show("The chart", chart, cells)

  // These only make formulas. No cell moves until `show` reads them.
  harbor = chart.crop(10, 3, 9, 4)
  show("The harbor", harbor, cells)
  show("With west at the top", harbor.transpose().flip_x(), cells)
  show("The harbor, enlarged", harbor.resize(24, 6), cells)
  show("Every other column and row", chart.thin(2, 2), cells)
  show("Wrapped around the date line", chart.repeat(2, 1).crop(8, 1, 24, 3), cells)

  peak = chart.crop(2, 1, 6, 3)
  border = View.side_by_side([peak, peak.flip_x()]).repeat(3, 1)
  show("A border", border, cells)
  border.fill(edit cells, ' ') catch problem { Console.print("Erasing it fails: {problem}.\n") }

  copy_within(edit cells, chart.crop(0, 0, 22, 8), chart.crop(2, 0, 22, 8))
  show("Moved east in place", chart, cells)
}
