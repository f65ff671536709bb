// Makes random views, each beside the model's answer for the same steps.

import random { Rng }
import rasterview { View }
import ./model { Grid }

pub data Sample { view: View, grid: Grid }

// A buffer in which each cell holds its own address.
pub fn numbered(size: Int) -> List<Int> { List.filled_by(size, address => address) }

pub fn plain(width: Int, height: Int, start: Int = 0) -> Sample {
  Sample {
    view: View.plain(width, height, start),
    grid: Grid(width, height, (x, y) => start + y * width + x),
  }
}

pub fn strided(width: Int, height: Int, x_stride: Int, y_stride: Int, start: Int = 0) -> Sample {
  Sample {
    view: View.strided(width, height, x_stride, y_stride, start),
    grid: Grid(width, height, (x, y) => start + x * x_stride + y * y_stride),
  }
}

pub fn tiled(width: Int, height: Int, tile_width: Int, tile_height: Int, start: Int = 0) -> Sample {
  Sample {
    view: View.tiled(width, height, tile_width, tile_height, start),
    grid: Grid.tiled(width, height, tile_width, tile_height, start),
  }
}

pub fn Sample.crop(self, left: Int, top: Int, width: Int, height: Int) -> Sample {
  Sample { view: @view.crop(left, top, width, height), grid: @grid.crop(left, top, width, height) }
}

pub fn Sample.flip_x(self) -> Sample { Sample { view: @view.flip_x(), grid: @grid.flip_x() } }
pub fn Sample.flip_y(self) -> Sample { Sample { view: @view.flip_y(), grid: @grid.flip_y() } }

pub fn Sample.transpose(self) -> Sample {
  Sample { view: @view.transpose(), grid: @grid.transpose() }
}

pub fn Sample.repeat(self, across: Int, down: Int) -> Sample {
  Sample { view: @view.repeat(across, down), grid: @grid.repeat(across, down) }
}

pub fn Sample.resize(self, width: Int, height: Int) -> Sample {
  Sample { view: @view.resize(width, height), grid: @grid.resize(width, height) }
}

pub fn Sample.thin(self, across: Int, down: Int) -> Sample {
  Sample { view: @view.thin(across, down), grid: @grid.thin(across, down) }
}

pub fn Sample.beside(self, right: Sample) -> Sample {
  Sample { view: View.side_by_side([@view, right.view]), grid: @grid.beside(right.grid) }
}

pub fn Sample.above(self, lower: Sample) -> Sample {
  Sample { view: View.stacked([@view, lower.view]), grid: @grid.above(lower.grid) }
}

// Rasters start near each other, so that they often overlap in the buffer.
pub fn any_raster(edit rng: Rng, width: Int, height: Int) -> Sample {
  start = rng.below(3) * rng.below(200)
  match rng.below(3) {
    0 => plain(width, height, start)
    1 => tiled(width, height, 1 + rng.below(5), 1 + rng.below(5), start)
    else => {
      (x_stride, y_stride) = (rng.below(7) - 3, rng.below(81) - 40)
      strided(
        width,
        height,
        x_stride,
        y_stride,
        start - min(x_stride, 0) * width - min(y_stride, 0) * height,
      )
    }
  }
}

pub fn any_small_raster(edit rng: Rng) -> Sample {
  (width, height) = (1 + rng.below(12), 1 + rng.below(12))
  any_raster(edit rng, width, height)
}

fn any_crop(edit rng: Rng, sample: Sample, width: Int, height: Int) -> Sample {
  left = rng.below(sample.grid.width - width + 1)
  top = rng.below(sample.grid.height - height + 1)
  sample.crop(left, top, width, height)
}

// A crop of the given size. If the sample is too small for that, it's repeated first.
pub fn any_part(edit rng: Rng, sample: Sample, width: Int, height: Int) -> Sample {
  enough = sample.repeat(width.ceil_div(sample.grid.width), height.ceil_div(sample.grid.height))
  any_crop(edit rng, enough, width, height)
}

// Something to put next to a view in a mosaic: more of the same raster, or another one.
fn any_neighbor(edit rng: Rng, raster: Sample, width: Int, height: Int) -> Sample {
  match rng.below(4) {
    0 => any_raster(edit rng, width, height)
    1 => any_part(edit rng, raster.transpose().flip_x(), width, height)
    else => any_part(edit rng, raster, width, height)
  }
}

// Takes one more step from a sample that began as `raster`. A large sample doesn't grow further.
pub fn any_step(edit rng: Rng, sample: Sample, raster: Sample) -> Sample {
  Grid { width, height, .. } = sample.grid
  match rng.below(if max(width, height) <= 16 { 11 } else { 7 }) {
    0 => sample.flip_x()
    1 => sample.flip_y()
    2 => sample.transpose()
    3 | 4 => {
      (narrower, shorter) = (1 + rng.below(width), 1 + rng.below(height))
      any_crop(edit rng, sample, narrower, shorter)
    }
    5 => sample.resize(1 + rng.below(16), 1 + rng.below(16))
    6 => sample.thin(1 + rng.below(3), 1 + rng.below(3))
    7 => sample.repeat(1 + rng.below(3), 1 + rng.below(3))
    8 => any_crop(edit rng, sample.repeat(2, 2), width, height)
    9 => {
      extra = 1 + rng.below(4)
      sample.beside(any_neighbor(edit rng, raster, extra, height))
    }
    else => {
      extra = 1 + rng.below(4)
      sample.above(any_neighbor(edit rng, raster, width, extra))
    }
  }
}

fn any_steps(edit rng: Rng, raster: Sample) -> Sample {
  var sample = raster
  for _ in 0..rng.below(6) { sample = any_step(edit rng, sample, raster) }
  sample
}

// A source and a target of the same size, which are often views of the same raster.
pub fn any_pair(edit rng: Rng) -> (Sample, Sample) {
  raster = any_small_raster(edit rng)
  to = any_steps(edit rng, raster)
  other = if rng.below(2) == 0 { raster } else { any_small_raster(edit rng) }
  from = any_steps(edit rng, other)
  (any_part(edit rng, from, to.grid.width, to.grid.height), to)
}

// A turned crop that's large enough for the vector kernels, and may wrap around its raster.
pub fn any_map(edit rng: Rng, width: Int, height: Int) -> Sample {
  is_turned = rng.below(2) == 0
  (across, down) = if is_turned { (height, width) } else { (width, height) }
  (wider, taller) = (across + rng.below(9), down + rng.below(9))
  raster = if rng.below(3) == 0 {
    plain(wider, taller)
  } else {
    tiled(wider, taller, any_tile_side(edit rng), any_tile_side(edit rng))
  }

  var map = any_crop(edit rng, raster.repeat(1 + rng.below(2), 1 + rng.below(2)), across, down)
  if rng.below(2) == 0 { map = map.flip_x() }
  if rng.below(2) == 0 { map = map.flip_y() }
  if is_turned { map.transpose() } else { map }
}

// A map that's resized from one of between `least` percent of its size and 100 more than that.
pub fn any_scaled_map(edit rng: Rng, width: Int, height: Int, least: Int) -> Sample {
  across = (width * (least + rng.below(100))).ceil_div(100)
  down = (height * (least + rng.below(100))).ceil_div(100)
  any_map(edit rng, across, down).resize(width, height)
}

fn any_tile_side(edit rng: Rng) -> Int { [2, 3, 8, 16, 20, 32, 48][rng.below(7)] }

// A mosaic of some interleaved pixels' channels, and a raster of the same size.
pub fn any_channels(edit rng: Rng) -> (Sample, Sample) {
  (width, height, count) = (1 + rng.below(12), 1 + rng.below(5), 2 + rng.below(4))
  (row_stride, start) = (count * width + rng.below(2) * rng.below(4), rng.below(5))
  var channels = List.filled_by(count, at => strided(width, height, count, row_stride, start + at))
  match rng.below(6) {
    0 => channels.reverse()
    1 => rng.shuffle(edit channels)
    2 => channels.truncate(count - 1)
    else => {}
  }

  is_stacked = rng.below(3) > 0
  var mosaic = channels[0]
  for channel in channels[1..] {
    mosaic = if is_stacked { mosaic.above(channel) } else { mosaic.beside(channel) }
  }

  (across, down) = (mosaic.grid.width, mosaic.grid.height)
  (
    mosaic,
    if rng.below(4) == 0 { any_map(edit rng, across, down) } else { plain(across, down, start) },
  )
}

// The sample's thin strips, in any order. They go down it or across it.
pub fn any_strips(edit rng: Rng, sample: Sample) -> Sample {
  is_turned = rng.below(2) == 0
  whole = if is_turned { sample.transpose() } else { sample }
  Grid { width, height, .. } = whole.grid
  thickness = 1 + rng.below(2)
  var strips = List.filled_by(width.ceil_div(thickness), index => {
    whole.crop(index * thickness, 0, min(thickness, width - index * thickness), height)
  })

  rng.shuffle(edit strips)
  var mosaic = strips[0]
  for strip in strips[1..] { mosaic = mosaic.beside(strip) }
  if is_turned { mosaic.transpose() } else { mosaic }
}
