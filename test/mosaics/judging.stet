// Measures how much it takes to ask whether some huge views are writable.

import rasterview { View }
import ../helpers/peak { peak_bytes }
import ./trial { Fault }

pub fn judge_huge_views() {
  halves = [200_000, 0].map(start => View.strided(200_000, 200_000, 1, 400_000, start))
  columns = List.filled_by(21_601, x => View.strided(1, 10_800, 1, 21_600, 21_600 - x))
  views = [
    View.side_by_side(halves),
    View.side_by_side(columns[1..]),
    View.side_by_side(columns),
    View.plain(100_000_000, 1).resize(100_000_001, 1),
  ]

  before = peak_bytes()
  for view in views {
    start = Clock.monotonic()
    is_writable = view.is_writable()
    (time, extra) = (Clock.monotonic() - start, (peak_bytes() - before) / 1_000_000)
    Console.print("  {is_writable}, with at most {extra} MB extra and {time.ms()} ms.")
    if extra >= 64 { fail Fault.too_much_memory }
    if time >= 1s { fail Fault.too_slow }
  }
}
