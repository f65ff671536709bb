// The address formula for one direction of a view. A cell's address is the sum of an offset for its
// x and an offset for its y, so each direction can be cropped, flipped and repeated by itself.

// Gives an offset to the coordinates in first..end. Without blocks, the offset starts at `base` and
// grows by `stride` for each coordinate. With them, it grows by `stride` for each block, and the
// blocks' inner axis adds the rest.
pub data Axis { first: Int, end: Int, base: Int, stride: Int, blocks: Blocks? = none }

// Divides an axis into blocks of `period` coordinates, such as tiles. The axis starts `phase`
// coordinates into its first block, which is what lets a crop begin in the middle of one.
pub data Blocks { period: Period, phase: Int, inner: Frozen<Axis> }

pub type Period = Int where it >= 1

pub fn Axis.even(size: Int, stride: Int) -> Axis { Axis { first: 0, end: size, base: 0, stride } }

// Neighbors in a tile are `step` apart, and tiles are `stride` apart. The axis only has blocks if
// one stride can't describe it.
pub fn Axis.tiled(size: Int, tile: Period, step: Int, stride: Int) -> Axis {
  if size <= tile or stride == tile * step { return Axis.even(size, step) }
  if tile == 1 { return Axis.even(size, stride) }

  blocks = Blocks { period: tile, phase: 0, inner: Frozen.of(Axis.even(tile, step)) }
  Axis { first: 0, end: size, base: 0, stride, blocks }
}

// Returns none for a coordinate that the axis doesn't cover.
pub fn Axis.offset(self, at: Int) -> Int? {
  if at < @first or at >= @end { return none }
  blocks = @blocks else return @base + (at - @first) * @stride

  position = at - @first + blocks.phase
  within = try blocks.inner.offset(position % blocks.period)
  @base + position / blocks.period * @stride + within
}
