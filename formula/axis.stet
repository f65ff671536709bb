// The address formula for one direction of a view. A cell's address is the sum of an offset for its
// x and an offset for its y, so each direction can be cropped, flipped, repeated and scaled by
// itself.

part scaled, proofs/axis

import ./scale { Scale }

// Gives an offset to the coordinates in first..end. Without blocks, the offset starts at `base` and
// grows by `stride` for each coordinate. With them, it grows by `stride` for each block, and the
// blocks' inner axis adds the rest. If it's scaled, its inner axis gives the whole offset.
//
// The inner axis may cover just a part of its block, which leaves gaps. That's how one part of a
// mosaic appears in every repeat of that mosaic. An axis never begins or ends in a gap, unless a
// scale picked one. Finding those could take a search, so composing leaves them, and an axis with a
// scale may even cover nothing.
pub type Axis {
  pub readonly first: Int,
  pub readonly end: Int,
  pub readonly base: Int,
  pub readonly stride: Int,
  pub readonly form: Form = :even,
}
  // Blocks with a stride of 0 are repeats, whose inner axis gives the whole offset. Others are
  // tiles.
  claim if @form is :blocks(blocks) {
    if @stride == 0 { @base == 0 } else { blocks.are_tiles(@stride) }
  }
  claim if @form is :scaled(_) { @stride == 0 }

pub type Form = even | blocks(Blocks) | scaled(Frozen<Scaled>)

// Divides an axis into blocks of `period` coordinates, such as tiles or repeats. The axis starts
// `phase` coordinates into its first block, which lets a crop begin in the middle of one.
pub data Blocks { period: Period, phase: Int, inner: Frozen<Axis> }
  where 0 <= phase < period and 0 <= inner.first and inner.end <= period

// Whether each block is full, goes the same way as the stride, and ends before the next begins.
spec fn Blocks.are_tiles(self, stride: Int) -> Bool {
  @inner.form is :even
    and @inner.first == 0
    and @inner.end == @period
    and if stride > 0 {
      @inner.stride > 0 and @period * @inner.stride <= stride
    } else {
      @inner.stride < 0 and @period * @inner.stride >= stride
    }
}

pub type Period = Int where it >= 1

// What an axis means, in exact arithmetic. The claims below are in terms of this.
pub spec fn Axis.meaning(self, at: Int) -> Int? {
  if at < @first or at >= @end { return none }
  if @form is :scaled(scaled) {
    return scaled.inner.meaning(scaled.scale.meaning(at - @first))
  }

  :blocks(blocks) = @form else return @base + (at - @first) * @stride

  position = at - @first + blocks.phase
  within = try blocks.inner.meaning(position % blocks.period)
  @base + position / blocks.period * @stride + within
}

pub spec fn Axis.has_offset(self, offset: Int) -> Bool {
  any at in @first..@end { @meaning(at) == offset }
}

pub spec fn Axis.has_offset_twice(self, offset: Int) -> Bool {
  any at in @first..@end {
    any other in @first..@end {
      at != other and @meaning(at) == offset and @meaning(other) == offset
    }
  }
}

pub spec fn Axis.is_one_to_one(self) -> Bool {
  every later in @first..@end {
    every at in @first..later { @meaning(at) is none or @meaning(at) != @meaning(later) }
  }
}

pub spec fn Axis.is_seamless(self, first: Int, end: Int) -> Bool {
  every later in first..end {
    every at in first..later + 1 { go_one_way(@meaning(first), @meaning(at), @meaning(later)) }
  }
}

// Whether the middle offset is between the others, or else all three are gaps.
pub spec fn go_one_way(first: Int?, middle: Int?, last: Int?) -> Bool {
  one = first else return middle is none and last is none
  middle is some(offset) and last is some(other) and min(one, other) <= offset <= max(one, other)
}

pub fn Axis.even(size: Int, stride: Int) -> Axis { Axis { first: 0, end: size, base: 0, stride } }

// Neighbors in a tile are `step` apart, and tiles are `stride` apart. The axis only has blocks if
// one stride can't describe it.
pub fn Axis.tiled(size: Int, tile: Period, step: Int, stride: Int) -> Axis {
  proved require step > 0, stride == 0 or stride >= tile * step
  claim every at: Int {
    result.meaning(at)
      == if 0 <= at < size { some(at / tile * stride + at % tile * step) } else { none }
  }

  if size <= tile or stride == tile * step { return Axis.even(size, step) }
  if tile == 1 { return Axis.even(size, stride) }

  blocks = Blocks { period: tile, phase: 0, inner: Frozen.of(Axis.even(tile, step)) }
  Axis { first: 0, end: size, base: 0, stride, form: :blocks(blocks) }
}

// Returns none for a coordinate that the axis doesn't cover.
pub fn Axis.offset(self, at: Int) -> Int? {
  claim result == @meaning(at)

  if at < @first or at >= @end { return none }
  if @form is :scaled(scaled) { return scaled.inner.offset(scaled.scale.pick(at - @first)) }
  :blocks(blocks) = @form else return @base + (at - @first) * @stride

  position = at - @first + blocks.phase
  within = try blocks.inner.offset(position % blocks.period)
  @base + position / blocks.period * @stride + within
}

pub fn Axis.covered_offset(self, at: Int) -> Int {
  @offset(at) else panic("the axis doesn't cover this coordinate")
}

pub spec fn Axis.run_stride(self) -> Int {
  match @form {
    :even => @stride
    :blocks(blocks) => blocks.inner.run_stride()
    :scaled(scaled) => scaled.scale.step() * scaled.inner.run_stride()
  }
}

// The distance between neighbors in a run. If no run has two coordinates, it may not fit in an Int.
pub fn Axis.step(self) -> Int {
  claim result == @run_stride()

  match @form {
    :even => @stride
    :blocks(blocks) => blocks.inner.step()
    :scaled(scaled) if scaled.scale.step() == 0 => 0
    :scaled(scaled) => scaled.scale.step() * scaled.inner.step()
  }
}

// Where the run ends that has the covered coordinate `at`. Its offsets are evenly spaced.
pub fn Axis.run_end(self, at: Int) -> Int {
  claim if @meaning(at) is some(offset) {
    at < result <= @end
      and every later in at..result { @meaning(later) == offset + (later - at) * @run_stride() }
  }

  if @form is :scaled(scaled) { return @first + scaled.run_end(at - @first, @end - @first) }
  :blocks(Blocks { period, phase, inner }) = @form else return @end

  within = (at - @first + phase) % period
  proof if at >= @first { in_one_block(self, at, @end) }
  min(@end, at + inner.run_end(within) - within)
}

// Moves the axis along by `distance` coordinates.
pub fn Axis.shifted(self, distance: Int) -> Axis {
  claim every at: Int { result.meaning(at) == @meaning(at - distance) }

  Axis { ..self, first: @first + distance, end: @end + distance }
}

// Keeps the coordinates in low..high, or returns none if the axis covers none of them.
pub fn Axis.cropped(self, low: Int, high: Int) -> Axis? {
  claim if result is some(kept) {
    every at: Int {
      kept.meaning(at) == if low <= at < high { @meaning(at) } else { none }
    }
  } else {
    every at in low..high { @meaning(at) is none }
  }

  claim if result is some(kept) { max(low, @first) <= kept.first < kept.end <= min(high, @end) }

  var first = max(low, @first), end = min(high, @end)

  // Trim any gaps from the ends. Within one block that's left to the inner axis, since doing it at
  // every level would take time that's quadratic in their number.
  if @next_edge(first + 1) < end {
    first = try @after_gap(first)
    end = (try @before_gap(end - 1)) + 1
  }

  if first >= end { return none }
  if @form is :scaled(scaled) {
    if first == @first and end == @end { return self }
    return scaled.inner.scaled(scaled.scale, first - @first, end - @first)?.shifted(@first)
  }

  :blocks(blocks) = @form
    else return Axis { ..self, first, end, base: @base + (first - @first) * @stride }

  position = first - @first + blocks.phase
  base = @base + position / blocks.period * @stride
  phase = position % blocks.period

  if phase + end - first > blocks.period {
    kept = Axis { first, end, base, stride: @stride, form: :blocks(Blocks { ..blocks, phase }) }
    prove every at in first..end { kept.meaning(at) == @meaning(at) } by {
      counted_from(self, first, at)
    }

    return kept
  }

  // What's left lies in one block, so the blocks are dropped.
  proof in_one_block(self, first, end)
  inner = try blocks.inner.cropped(phase, phase + end - first)
  inner.raised(base).shifted(first - phase)
}

// Adds to every offset.
fn Axis.raised(take self, amount: Int) -> Axis {
  proved require amount == 0 or @form is :even
  claim result.first == @first and result.end == @end
  claim every at: Int { result.meaning(at) == plus(amount, @meaning(at)) }

  Axis { ..self, base: @base + amount }
}

// The first coordinate that's covered, from `start` on.
pub fn Axis.next_covered(self, start: Int) -> Int? {
  claim if result is some(found) {
    max(start, @first) <= found < @end and @meaning(found) is not none
  }

  claim every skipped in start..(result else @end) { @meaning(skipped) is none }

  var at = max(start, @first)
  while at < @end {
    if @offset(at) is not none { return at }
    at = @next_seam(at, @end)
  }

  none
}

// Where the next repeat or gap begins or ends after `at`, or else `limit`. Up to there, either
// nothing is covered or the offsets never turn back.
pub fn Axis.next_seam(self, at: Int, limit: Int) -> Int {
  require at < limit
  claim at < result <= limit and @is_seamless(at, result)

  if at < @first { return min(@first, limit) }
  if at >= @end { return limit }

  end = min(@end, limit)
  match @form {
    :blocks(Blocks { period, phase, inner }) if @stride == 0 => {
      within = (at - @first + phase) % period
      min(end, at + inner.next_seam(within, period) - within)
    }
    :scaled(scaled) => @first + scaled.next_seam(at - @first, end - @first)
    else => end
  }
}

// The first coordinate from `start` on that isn't in a gap, apart from any that a scale picked.
fn Axis.after_gap(self, start: Int) -> Int? {
  claim if result is some(found) { max(start, @first) <= found < @end }
  claim every skipped in start..(result else @end) { @meaning(skipped) is none }

  var at = max(start, @first)
  if at < @end and @form is :blocks(Blocks { period, phase, inner }) {
    within = (at - @first + phase) % period
    at += (inner.after_gap(within) else (period + inner.first)) - within
  }

  if at < @end { at } else { none }
}

// The last such coordinate, up to and including `start`.
fn Axis.before_gap(self, start: Int) -> Int? {
  claim if result is some(found) { @first <= found <= min(start, @end - 1) }
  claim every skipped in (result else (@first - 1)) + 1..=start { @meaning(skipped) is none }

  var at = min(start, @end - 1)
  if at >= @first and @form is :blocks(Blocks { period, phase, inner }) {
    within = (at - @first + phase) % period
    at += (inner.before_gap(within) else (inner.end - 1 - period)) - within
  }

  if at >= @first { at } else { none }
}

// Reverses the coordinates in 0..extent, by starting from the last block and negating each stride.
pub fn Axis.mirrored(self, extent: Int) -> Axis {
  require @first < @end
  claim result.first == extent - @end and result.end == extent - @first
  claim every at: Int { result.meaning(at) == @meaning(extent - 1 - at) }

  (first, end, stride) = (extent - @end, extent - @first, -@stride)
  last = @end - 1 - @first
  if @form is :scaled(scaled) {
    return Axis { ..self, first, end, form: :scaled(Frozen.of(scaled.backward_from(last))) }
  }

  :blocks(Blocks { period, phase, inner }) = @form
    else return Axis { first, end, base: @base + last * @stride, stride }

  blocks = Blocks {
    period,
    phase: period - 1 - (last + phase) % period,
    inner: Frozen.of(inner.mirrored(period)),
  }

  Axis {
    first,
    end,
    base: @base + (last + phase) / period * @stride,
    stride,
    form: :blocks(blocks),
  }
}

// Lays the coordinates in 0..extent end to end `times` times, as blocks with a stride of 0.
pub fn Axis.repeated(self, extent: Period, times: Int) -> Axis {
  require times >= 1, 0 <= @first < @end <= extent
  claim every at: Int {
    result.meaning(at) == if 0 <= at < times * extent { @meaning(at % extent) } else { none }
  }

  end = @end + (times - 1) * extent
  if times == 1 { return self }
  if @is_whole_repeats(extent) {
    longer = Axis { ..self, end }
    proof carries_on_as_copies(self, longer, extent, times)
    return longer
  }

  if extent == 1 and @form is :even { return Axis { ..self, end, stride: 0 } }

  blocks = Blocks { period: extent, phase: @first, inner: Frozen.of(self) }
  Axis { first: @first, end, base: 0, stride: 0, form: :blocks(blocks) }
}

// Whether the formula would start over by itself after `extent` coordinates. Without this test, a
// map that's panned by repeating and cropping would get one level deeper each time.
fn Axis.is_whole_repeats(self, extent: Int) -> Bool {
  proved require @first < @end
  claim if result { @starts_over_after(extent) }

  if @stride != 0 or @form is :scaled(_) or extent % @period() != 0 { return false }

  // Whatever lies between this copy's end and the next one's start has to be one of its gaps.
  Axis { ..self, end: @first + extent }.after_gap(@end) is none
}

// How many coordinates go by for each `stride`.
pub fn Axis.period(self) -> Period {
  if @form is :blocks(blocks) { blocks.period } else { 1 }
}

// One axis in place of this one and `next`, if either's formula carries on to describe the other.
pub fn Axis.joined(self, next: Axis) -> Axis? {
  claim if result is some(both) { both.is_union(self, next) }

  if @end != next.first { return none }
  if @extended_over(next) is some(both) { return both }

  extent = next.end
  next.mirrored(extent).extended_over(@mirrored(extent)).map(both => both.mirrored(extent))
}

spec fn Axis.is_union(self, one: Axis, other: Axis) -> Bool {
  every at: Int { @meaning(at) == (one.meaning(at) else other.meaning(at)) }
}

fn Axis.extended_over(self, next: Axis) -> Axis? {
  require @first < @end, @end == next.first, next.first < next.end
  claim if result is some(union) { union.is_union(self, next) }

  both = Axis { ..self, end: next.end }
  if both.cropped(next.first, next.end) == next { both } else { none }
}

// The first coordinate that begins a block, from `at` on.
pub fn Axis.next_edge(self, at: Int) -> Int {
  :blocks(blocks) = @form else return at
  at + (@first - blocks.phase - at).floor_mod(blocks.period)
}
