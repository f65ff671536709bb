// The proofs cover calls that return, so these tests look for overflows and other panics.

import random { Rng }
import rasterview { View, each_run }
import ./model { grid_of }

const numbers = [
  Int.min_value(),
  -(1 << 28),
  -1,
  0,
  1,
  1,
  1,
  2,
  2,
  3,
  255,
  1 << 27,
  1 << 28,
  (1 << 55) - 1,
  1 << 56,
  Int.max_value(),
]

fn extreme(edit rng: Rng) -> Int { numbers[rng.below(numbers.size)] }

fn extreme_raster(edit rng: Rng) -> View {
  (width, height, start) = (extreme(edit rng), extreme(edit rng), extreme(edit rng))
  (a, b) = (extreme(edit rng), extreme(edit rng))
  match rng.below(3) {
    0 => View.plain(width, height, start)
    1 => View.strided(width, height, a, b, start)
    else => View.tiled(width, height, a, b, start)
  }
}

fn extreme_step(edit rng: Rng, view: View) -> View {
  (a, b) = (extreme(edit rng), extreme(edit rng))
  match rng.below(5) {
    0 => view.flip_x()
    1 => view.transpose()
    2 => view.repeat(a, b)
    3 => View.stacked([view, view.flip_y()])
    else => {
      left = rng.below(view.width + 1)
      view.crop(left, 0, rng.below(view.width - left + 1), view.height)
    }
  }
}

data Enough {}

test "any numbers give a refusal or a working view" (seed: u64) {
  var rng = random.new(seed)
  for _ in 0..40 {
    var view = extreme_raster(edit rng) catch _ { continue }
    for _ in 0..8 {
      view = extreme_step(edit rng, view) catch _ { continue }
      expect "{view}".starts_with("{view.width} by {view.height}: ")
      if view.width == 0 or view.height == 0 { break }

      expect view.address(view.width - 1, view.height - 1) is some(last)
        and 0 <= last < view.buffer_size()
      rows = View.plain(view.width, view.height) catch _ { continue }
      expect each_run(view, rows, _ => fail Enough {}) fails Enough {}
    }
  }
}

fn center(at: Int, old_size: Int, size: Int) -> Int {
  Int(i128(2 * at + 1) * old_size / (2 * size))
}

// Scales the view, and checks one of its cells against the rule.
fn extreme_scaling(edit rng: Rng, view: View) -> View {
  (a, b, is_thinned) = (extreme(edit rng), extreme(edit rng), rng.below(2) == 0)
  scaled = if is_thinned { view.thin(a, b) } else { view.resize(a, b) }
  if scaled.width == 0 or scaled.height == 0 { return scaled }

  (x, y) = (rng.below(scaled.width), rng.below(scaled.height))
  (column, row) = if is_thinned {
    (x * a, y * b)
  } else {
    (center(x, view.width, a), center(y, view.height, b))
  }

  expect scaled.address(x, y) == view.address(column, row)
  scaled
}

test "scaling by any numbers gives a refusal or a working view" (seed: u64) {
  var rng = random.new(seed)
  for _ in 0..40 {
    var view = extreme_raster(edit rng) catch _ { continue }
    for _ in 0..12 {
      is_scaled = rng.below(3) == 0
      view = (if is_scaled {
        extreme_scaling(edit rng, view)
      } else {
        extreme_step(edit rng, view)
      }) catch _ {
        continue
      }

      expect "{view}".starts_with("{view.width} by {view.height}: ")
      if view.width == 0 or view.height == 0 { break }

      // The other calls may cost as much as the width plus the height.
      small = view.resize(1 + rng.below(5), 1 + rng.below(5))
      grid = grid_of(small)
      expect small.buffer_size() == grid.buffer_size()
      expect small.is_writable() == not grid.has_shared_cell()

      var listed = 0
      each_run(small, View.plain(small.width, small.height), run => { listed += run.length })
      expect listed == grid.addresses.size
    }
  }
}

// Whether `count` neighbors, from `first` on, are resized from as many different ones.
fn are_distinct(first: Int, count: Int, old_size: Int, size: Int) -> Bool {
  center(first + count - 1, old_size, size) - center(first, old_size, size) >= count - 1
}

test "an enlarged crop of any length is judged exactly, and so is any part of it" (seed: u64) {
  var rng = random.new(seed)
  for _ in 0..20 {
    length = 2 + rng.below(1 << rng.below(51))
    raster = if rng.below(2) == 0 { View.plain(length, 9) } else { View.tiled(length, 9, 256, 4) }
    margin = rng.below(length / 2)
    map = raster.crop(margin, 1, length - 2 * margin, 7)
    (width, height) = (map.width + 1 + rng.below(1 << rng.below(54)), 5 + rng.below(5))
    enlarged = (if rng.below(2) == 0 { map } else { map.flip_x() }).resize(width, height)
    expect not enlarged.is_writable()
    expect not map.transpose().resize(height, width).is_writable()

    // This is about as long as the stretch between two columns that are shown twice.
    count = 1 + rng.below(min(width, 2 * width / (width - map.width)))
    left = rng.below(width - count + 1)
    part = enlarged.crop(left, 0, count, height)
    is_writable = height <= 7 and are_distinct(left, count, map.width, width)
    expect part.is_writable() == is_writable and part.flip_x().is_writable() == is_writable
  }
}

test "a step times a stride may be too large for an Int" {
  far = 1 << 55
  view = View.strided(2, 1, far, 0).repeat(1 << 40, 1).thin((1 << 40) + 1, 1)
  var sources = List<Int>()
  each_run(view, view, run => sources.push(run.from))
  expect sources == [0, far]
  expect View.side_by_side([view, View.plain(1, 1, start: 9)]).is_writable()
}
