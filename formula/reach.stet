// Which offsets an axis uses, worked out without visiting its coordinates.

part proofs/reach

import ./axis { Axis, Blocks, offsets_go_one_way, repeats_go_round }
import ./span { Span }

// Each span stands for neighboring columns (or rows) of the raster, from the offset at one of its
// ends to the offset at the other. Unless `repeats` is true, the spans list an offset once for each
// coordinate that has it. If it is true, some two coordinates have the same offset.
pub data Reach { spans: List<Span>, repeats: Bool }

pub spec fn Reach.times_listed(self, offset: Int) -> Int { @spans.count(span => span.has(offset)) }

pub fn Reach.new(axis: Axis) -> Reach {
  claim every offset: Int {
    if axis.has_offset(offset) { result.times_listed(offset) >= 1 }
  }

  claim every offset: Int {
    if axis.has_offset_twice(offset) { result.repeats or result.times_listed(offset) >= 2 }
  }

  var reach = Reach { spans: [], repeats: false }
  reach.add(axis)
  reach
}

fn Reach.add(edit self, axis: Axis) {
  claim if old @repeats { @repeats }
  claim every offset: Int {
    @times_listed(offset) >= (old self).times_listed(offset) + Int(axis.has_offset(offset))
  }

  claim every offset: Int {
    if axis.has_offset_twice(offset) and not @repeats {
      @times_listed(offset) >= (old self).times_listed(offset) + 2
    }
  }

  size = axis.end - axis.first
  if axis.stride == 0 and size > axis.period() { @repeats = true }

  if axis.stride == 0 and axis.form is :blocks(Blocks { period, phase, inner }) {
    proof repeats_go_round(axis)

    // allow(may-not-terminate): each call gets an axis with fewer levels of blocks.
    if size >= period { return @add(inner.value) }

    // This is the end of one repeat and the start of the next.
    if inner.cropped(phase, phase + size) is some(tail) { @add(tail) }
    if inner.cropped(0, phase + size - period) is some(head) { @add(head) }
  } else {
    // Repeats are always outside tiles, so from here on the offsets only go one way.
    proof ends_are_extreme(axis)
    @spans.push(Span.between(axis.covered_offset(axis.first), axis.covered_offset(axis.end - 1)))
  }
}
