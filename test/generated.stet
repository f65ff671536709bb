// Copies between random views that are large enough for the threads and the vector code, with cells
// of 1 to 4 bytes, and compares each result with a copy that goes a cell at a time.
//
// The seeds are fixed. To try others, pass the first one and how many there are. With --scaled, at
// least one view of each pair is resized or thinned.

import random { Rng }
import rasterview { View }
import ./helpers/cells { three_bytes }
import ./helpers/comparing { wrong_call }

// These lie around the sizes at which a copy changes its kernel or its plan.
const tile_sides = [1, 2, 3, 7, 15, 16, 17, 32, 33, 64, 100, 128, 256]

fn any_tile_side(edit rng: Rng) -> Int { tile_sides[rng.below(tile_sides.size)] }

fn any_raster(edit rng: Rng, width: Int, height: Int, start: Int) -> View {
  match rng.below(5) {
    0 | 1 => View.plain(width, height, start)
    2 => {
      step = 1 + rng.below(5)
      View.strided(width, height, step, step * width + rng.below(4), start)
    }
    else => View.tiled(width, height, any_tile_side(edit rng), any_tile_side(edit rng), start)
  }
}

fn any_crop(edit rng: Rng, view: View, width: Int, height: Int) -> View {
  (left, top) = (rng.below(view.width - width + 1), rng.below(view.height - height + 1))
  view.crop(left, top, width, height)
}

// A turned crop, which may wrap around its raster.
fn any_map(edit rng: Rng, width: Int, height: Int, start: Int) -> View {
  is_turned = rng.below(3) == 0
  (across, down) = if is_turned { (height, width) } else { (width, height) }
  (wider, taller) = (across + rng.below(2) * rng.below(40), down + rng.below(2) * rng.below(4))
  world = any_raster(edit rng, wider, taller, start).repeat(1 + rng.below(2), 1 + rng.below(2))

  var map = any_crop(edit rng, world, across, down)
  if rng.below(2) == 0 { map = map.flip_x() }
  if rng.below(2) == 0 { map = map.flip_y() }
  if is_turned { map.transpose() } else { map }
}

// A map, or a mosaic of two that lie one after the other in the buffer.
fn any_target(edit rng: Rng, width: Int, height: Int) -> View {
  start = rng.below(2) * rng.below(2 * width * height)
  if rng.below(4) > 0 { return any_map(edit rng, width, height, start) }

  seam = 1 + rng.below(width - 1)
  left = any_map(edit rng, seam, height, start)
  View.side_by_side([left, any_map(edit rng, width - seam, height, left.buffer_size())])
}

fn any_source(edit rng: Rng, width: Int, height: Int) -> View {
  if rng.below(6) > 0 { return any_target(edit rng, width, height) }

  (across, down) = (1 + rng.below(40), 1 + rng.below(40))
  pattern = any_map(edit rng, across, down, 0)
  any_crop(edit rng, pattern.repeat(width, height), width, height)
}

// Most are divided among the cores, and some are also cut into parts when they're copied in place.
fn any_pair(edit rng: Rng) -> (View, View) {
  size = if rng.below(16) == 0 {
    1_100_000 + rng.below(1 << 20)
  } else {
    20_000 + rng.below(1 << 17)
  }

  width = 2 + rng.below(16 << rng.below(10))
  height = size.ceil_div(width)
  if rng.below(5) > 0 {
    return (any_source(edit rng, width, height), any_target(edit rng, width, height))
  }

  count = 2 + rng.below(4)
  row_stride = count * width + rng.below(2) * rng.below(4)
  inks = View.stacked(List.filled_by(count, ink => {
    View.strided(width, height.ceil_div(count), count, row_stride, ink)
  }))

  plates = View.plain(inks.width, inks.height, rng.below(9))
  if rng.below(2) == 0 { (inks, plates) } else { (plates, inks) }
}

// A view that's thinned or shrunk to this size, so that it can still be written to.
fn any_shrunk(edit rng: Rng, width: Int, height: Int) -> View {
  (across, down) = (1 + rng.below(3), 1 + rng.below(2))
  if rng.below(2) == 0 {
    return any_target(edit rng, width * across, height * down).thin(across, down)
  }

  (wider, taller) = (width + rng.below(width), height + rng.below(height))
  any_target(edit rng, wider, taller).resize(width, height)
}

fn any_scaled_pair(edit rng: Rng) -> (View, View) {
  (from, to) = any_pair(edit rng)
  (across, down) = (2 + rng.below(2 * to.width), 1 + rng.below(2 * to.height))
  resized = any_source(edit rng, across, down).resize(to.width, to.height)
  match rng.below(4) {
    0 => (from, any_shrunk(edit rng, to.width, to.height))
    1 => (resized, any_shrunk(edit rng, to.width, to.height))
    else => (resized, to)
  }
}

fn main() -> u8 {
  numbers = Env.args().filter_map(arg => arg.to_int())
  (first, count) = (numbers.get(0) else 0, numbers.get(1) else 100)
  is_scaled = Env.args().any(arg => arg == "--scaled")
  for seed in first..first + count {
    var rng = random.new(u64(seed))
    (from, to) = if is_scaled { any_scaled_pair(edit rng) } else { any_pair(edit rng) }
    wrong = match seed % 4 {
      0 => wrong_call(from, to, n => u8.wrap(n))
      1 => wrong_call(from, to, n => u16.wrap(n))
      2 => wrong_call(from, to, three_bytes)
      else => wrong_call(from, to, n => n)
    }

    if wrong is some(call) {
      Console.print("With seed {seed}, {call} is wrong.\nFrom {from}\nTo {to}")
      return 1
    }
  }

  Console.print("{count} generated copies: passed")
  0
}
