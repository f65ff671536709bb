// Which offsets an axis uses, worked out without visiting its coordinates.

import ./axis { Axis, Blocks }
import ./span { Span }

// Each span stands for neighboring columns (or rows) of the raster, from the offset at one of its
// ends to the offset at the other. Unless `repeats` is true, the spans list an offset once for each
// coordinate that has it. If it is true, some two coordinates have the same offset.
pub data Reach { spans: List<Span>, repeats: Bool }

pub fn Reach.new(axis: Axis) -> Reach {
  var reach = Reach { spans: [], repeats: false }
  reach.add(axis)
  reach
}

pub fn Reach.bounds(self) -> Span { Span.around(@spans) }

fn Reach.add(edit self, axis: Axis) {
  size = axis.end - axis.first
  if axis.stride == 0 and size > axis.period() { @repeats = true }

  // Blocks with a stride of 0 are repeats. Their base is 0, so the inner axis gives the whole
  // offset.
  if axis.stride == 0 and axis.blocks is some(Blocks { period, phase, inner }) {
    // allow(may-not-terminate): each call gets an axis with fewer levels of blocks.
    if size >= period { return @add(inner.value) }

    // This is the end of one repeat and the start of the next.
    if inner.cropped(phase, phase + size) is some(tail) { @add(tail) }
    if inner.cropped(0, phase + size - period) is some(head) { @add(head) }
  } else {
    // Repeats are always outside tiles, so from here on the offsets only go one way.
    @spans.push(Span.between(axis.covered_offset(axis.first), axis.covered_offset(axis.end - 1)))
  }
}
