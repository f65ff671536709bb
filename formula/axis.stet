// The address formula for one direction of a view. A cell's address is the sum of an offset for its
// x and an offset for its y, so each direction can be cropped, flipped and repeated by itself.

// Gives an offset to the coordinates in first..end. Without blocks, the offset starts at `base` and
// grows by `stride` for each coordinate. With them, it grows by `stride` for each block, and the
// blocks' inner axis adds the rest.
pub data Axis { first: Int, end: Int, base: Int, stride: Int, blocks: Blocks? = none }

// Divides an axis into blocks of `period` coordinates, such as tiles. The axis starts `phase`
// coordinates into its first block, which is what lets a crop begin in the middle of one.
pub data Blocks { period: Period, phase: Int, inner: Frozen<Axis> }

pub type Period = Int where it >= 1

pub fn Axis.even(size: Int, stride: Int) -> Axis { Axis { first: 0, end: size, base: 0, stride } }

// Neighbors in a tile are `step` apart, and tiles are `stride` apart. The axis only has blocks if
// one stride can't describe it.
pub fn Axis.tiled(size: Int, tile: Period, step: Int, stride: Int) -> Axis {
  if size <= tile or stride == tile * step { return Axis.even(size, step) }
  if tile == 1 { return Axis.even(size, stride) }

  blocks = Blocks { period: tile, phase: 0, inner: Frozen.of(Axis.even(tile, step)) }
  Axis { first: 0, end: size, base: 0, stride, blocks }
}

// Returns none for a coordinate that the axis doesn't cover.
pub fn Axis.offset(self, at: Int) -> Int? {
  if at < @first or at >= @end { return none }
  blocks = @blocks else return @base + (at - @first) * @stride

  position = at - @first + blocks.phase
  within = try blocks.inner.offset(position % blocks.period)
  @base + position / blocks.period * @stride + within
}

// Moves the axis along by `distance` coordinates.
pub fn Axis.shifted(self, distance: Int) -> Axis {
  Axis { ..self, first: @first + distance, end: @end + distance }
}

// Keeps the coordinates in low..high, or returns none if the axis covers none of them.
pub fn Axis.cropped(self, low: Int, high: Int) -> Axis? {
  (first, end) = (max(low, @first), min(high, @end))
  if first < end { @over(first, end) } else { none }
}

// The same formula over first..end. If that lies in one block, the blocks are dropped.
fn Axis.over(self, first: Int, end: Int) -> Axis {
  blocks = @blocks else return Axis { ..self, first, end, base: @base + (first - @first) * @stride }

  position = first - @first + blocks.phase
  base = @base + position / blocks.period * @stride
  phase = position % blocks.period
  if phase + end - first > blocks.period {
    return Axis { first, end, base, stride: @stride, blocks: Blocks { ..blocks, phase } }
  }

  inner = blocks.inner.over(phase, phase + end - first)
  Axis { ..inner, first, end, base: base + inner.base }
}

// Reverses the coordinates in 0..extent, by starting from the last block and negating each stride.
pub fn Axis.mirrored(self, extent: Int) -> Axis {
  (first, end, stride) = (extent - @end, extent - @first, -@stride)
  last = @end - 1 - @first
  Blocks { period, phase, inner } = @blocks
    else return Axis { first, end, base: @base + last * @stride, stride }

  blocks = Blocks {
    period,
    phase: period - 1 - (last + phase) % period,
    inner: Frozen.of(inner.mirrored(period)),
  }

  Axis { first, end, base: @base + (last + phase) / period * @stride, stride, blocks }
}
