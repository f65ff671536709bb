// The proofs cover calls that return, so these tests look for overflows and other panics.

import random { Rng }
import rasterview { View, each_run }

const numbers = [
  Int.min_value(),
  -(1 << 28),
  -1,
  0,
  1,
  1,
  1,
  2,
  2,
  3,
  255,
  1 << 27,
  1 << 28,
  (1 << 55) - 1,
  1 << 56,
  Int.max_value(),
]

fn extreme(edit rng: Rng) -> Int { numbers[rng.below(numbers.size)] }

fn extreme_raster(edit rng: Rng) -> View {
  (width, height, start) = (extreme(edit rng), extreme(edit rng), extreme(edit rng))
  (a, b) = (extreme(edit rng), extreme(edit rng))
  match rng.below(3) {
    0 => View.plain(width, height, start)
    1 => View.strided(width, height, a, b, start)
    else => View.tiled(width, height, a, b, start)
  }
}

fn extreme_step(edit rng: Rng, view: View) -> View {
  (a, b) = (extreme(edit rng), extreme(edit rng))
  match rng.below(5) {
    0 => view.flip_x()
    1 => view.transpose()
    2 => view.repeat(a, b)
    3 => View.stacked([view, view.flip_y()])
    else => {
      left = rng.below(view.width + 1)
      view.crop(left, 0, rng.below(view.width - left + 1), view.height)
    }
  }
}

data Enough {}

test "any numbers give a refusal or a working view" (seed: u64) {
  var rng = random.new(seed)
  for _ in 0..40 {
    var view = extreme_raster(edit rng) catch _ { continue }
    for _ in 0..8 {
      view = extreme_step(edit rng, view) catch _ { continue }
      expect "{view}".starts_with("{view.width} by {view.height}: ")
      if view.width == 0 or view.height == 0 { break }

      expect view.address(view.width - 1, view.height - 1) is some(last)
        and 0 <= last < view.buffer_size()
      rows = View.plain(view.width, view.height) catch _ { continue }
      expect each_run(view, rows, _ => fail Enough {}) fails Enough {}
    }
  }
}
