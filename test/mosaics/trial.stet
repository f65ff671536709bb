// Checks one copy of bytes: its cells, its extra memory, and its time beside reading first.

import rasterview { View, copy_between, copy_within }
import ../helpers/cells { noise }
import ../helpers/peak { peak_bytes }
import ../helpers/timing { time_of }

pub data Trial {
  from: View,
  to: View,
  most_megabytes: Int,
  is_timed: Bool = true,
  // Some addresses in the source, each with the one in the target that should get its cell.
  moves: List<(Int, Int)> = [],
}

pub type Place = within | between
pub type Fault = wrong_cells | too_much_memory | too_slow

// A busy machine can spoil a timing, so a slow copy is tried again for this long, and the best
// times are compared.
const patience = 20s

// A process only has one peak of memory, so it can only run one trial.
pub fn Trial.run(self, place: Place) {
  at_start = peak_bytes()
  source = List.filled_by(max(@from.buffer_size(), @to.buffer_size()), at => u8(noise(at) >> 24))
  var cells = copy source
  before = peak_bytes()
  if before - at_start < cells.size { panic("the peak memory doesn't show the rasters") }

  var copying = @time_copy(source, edit cells, place)
  extra = (peak_bytes() - before) / 1_000_000
  var expected = copy source
  var reading = @time_reading_first(source, edit expected)
  if cells != expected or @moves.any(((from, to)) => cells[to] != source[from]) {
    fail Fault.wrong_cells
  }

  deadline = Clock.monotonic() + patience
  while @is_slow(copying, reading) and Clock.monotonic() < deadline {
    copying = min(copying, @time_copy(source, edit cells, place))
    reading = min(reading, @time_reading_first(source, edit expected))
  }

  Console.print("  {extra} MB extra and {copying.ms()} ms. Reading first took {reading.ms()} ms.")
  if extra > @most_megabytes { fail Fault.too_much_memory }
  if @is_slow(copying, reading) { fail Fault.too_slow }
}

fn Trial.is_slow(self, copying: Duration, reading_first: Duration) -> Bool {
  @is_timed and copying > reading_first * 5
}

fn Trial.time_copy(self, source: [u8], edit cells: [u8], place: Place) -> Duration {
  match place {
    :within => time_of(() => copy_within(edit cells, @from, @to))
    :between => time_of(() => copy_between(source, @from, edit cells, @to))
  }
}

fn Trial.time_reading_first(self, source: [u8], edit cells: [u8]) -> Duration {
  time_of(
    () => copy_between(@from.read(source), View.plain(@to.width, @to.height), edit cells, @to)
  )
}
