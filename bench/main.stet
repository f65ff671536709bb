// Times copies of a 1 GiB raster against a plain memory copy, and spot-checks what each one wrote.

import random
import rasterview { View, copy_between, copy_within }
import ../test/helpers/cells { noise }
import ../test/helpers/shuffling { shuffled }
import ../test/helpers/timing { best_time }

const tries = 3

data Case { name: Text, from: View, to: View }

fn cases(side: Int) -> List<Case> {
  plain = View.plain(side, side)
  tiled = View.tiled(side, side, 256, 256)
  fine = View.tiled(side, side, 16, 16)
  most = side - 101
  [
    Case { name: "tiled to tiled", from: tiled, to: tiled },
    Case { name: "crop", from: plain.crop(37, 59, most, most), to: View.plain(most, most) },
    Case { name: "flip_y", from: plain.flip_y(), to: plain },
    Case { name: "flip_x", from: plain.flip_x(), to: plain },
    Case { name: "tiled to plain", from: tiled, to: plain },
    Case { name: "plain to tiled", from: plain, to: tiled },
    Case {
      name: "tiles out of line",
      from: tiled.crop(37, 59, most, most),
      to: tiled.crop(0, 0, most, most),
    },
    Case { name: "small tiles to plain", from: fine, to: plain },
    Case {
      name: "small tiles out of line",
      from: fine.crop(37, 59, most, most),
      to: fine.crop(0, 0, most, most),
    },
    Case { name: "transpose", from: plain.transpose(), to: plain },
    Case {
      name: "quarter turn of a crop",
      from: plain.crop(37, 59, most, most).transpose().flip_y(),
      to: View.plain(most, most),
    },
    Case { name: "transpose from tiles", from: tiled.transpose(), to: plain },
    Case {
      name: "repeat of 8 by 8",
      from: plain.crop(0, 0, 8, 8).repeat(side / 8, side / 8),
      to: plain,
    },
    Case { name: "mosaic of 1,024", from: plain, to: shuffled(plain, 32) },
  ]
}

fn cases_in_place(side: Int) -> List<Case> {
  plain = View.plain(side, side)
  most = side - 3
  [
    Case {
      name: "scroll in place",
      from: plain.crop(0, 0, most, most),
      to: plain.crop(3, 3, most, most),
    },
    Case { name: "flip_x in place", from: plain.flip_x(), to: plain },
    Case { name: "flip_y in place", from: plain.flip_y(), to: plain },
    Case { name: "untile in place", from: View.tiled(side, side, 256, 256), to: plain },
    Case { name: "transpose in place", from: plain.transpose(), to: plain },
  ]
}

fn report(name: Str, time: Duration, baseline: Duration) {
  ratio = (time.float_seconds() / baseline.float_seconds()).to_fixed(2)
  Console.print("  {name.pad_end(26)}{"{time.ms()}".pad_start(5)} ms{ratio.pad_start(8)}x")
}

fn spot_check<T: Plain + Equal>(source: [T], target: [T], case: Case) {
  var rng = random.new(1)
  for _ in 0..10_000 {
    (x, y) = (rng.below(case.to.width), rng.below(case.to.height))
    from = case.from.address(x, y) else panic("the source has a hole")
    to = case.to.address(x, y) else panic("the target has a hole")
    if source[from] != target[to] { panic("a cell was copied wrongly") }
  }
}

fn measure<T: Plain + Equal>(title: Str, side: Int, cell: fn(u32) -> T) {
  Console.print("{side} by {side} cells of {title}")
  source = List.filled_by(side * side, at => cell(noise(at)))
  var target = copy source
  baseline = best_time(tries, () => target.copy_from(source))
  report("memory copy", baseline, baseline)
  for case in cases(side) {
    time = best_time(tries, () => copy_between(source, case.from, edit target, case.to))
    spot_check(source, target, case)
    report(case.name, time, baseline)
  }

  for case in cases_in_place(side) {
    target.copy_from(source)
    copy_within(edit target, case.from, case.to)
    spot_check(source, target, case)
    report(
      case.name,
      best_time(tries, () => copy_within(edit target, case.from, case.to)),
      baseline,
    )
  }
}

fn main() {
  measure("1 byte", 32_768, n => u8.wrap(n))
  measure("4 bytes", 16_384, n => n)
}
