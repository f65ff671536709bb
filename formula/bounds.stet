// The lowest and highest offsets that an axis has.

import ./axis { Axis, Blocks, repeats_go_round }
import ./span { Span }

// Returns none if the axis covers nothing. It never visits the coordinates, but a scale can skip
// any of them, so it does visit each seam that lies under one.
pub fn bounds_of(axis: Axis) -> Span? {
  claim every offset: Int {
    if axis.has_offset(offset) { result is some(span) and span.has(offset) }
  }

  claim if result is some(span) { axis.has_offset(span.high) }

  if axis.stride == 0 and axis.form is :blocks(Blocks { period, phase, inner }) {
    proof repeats_go_round(axis)
    size = axis.end - axis.first

    // allow(may-not-terminate): each call gets an axis with fewer levels of blocks.
    if size >= period { return bounds_of(inner.value) }

    // This is the end of one repeat and the start of the next.
    var bounds: Span? = none
    if inner.cropped(phase, phase + size) is some(tail) { bounds = bounds_of(tail) }
    head = inner.cropped(0, phase + size - period) else return bounds
    return around(bounds, bounds_of(head))
  }

  bounds_by_seams(axis)
}

fn bounds_by_seams(axis: Axis) -> Span? {
  claim every at in axis.first..axis.end {
    if axis.meaning(at) is some(offset) { result is some(span) and span.has(offset) }
  }

  claim if result is some(span) { axis.has_offset(span.high) }

  var bounds: Span? = none, at = axis.first
  while at < axis.end {
    seam = axis.next_seam(at, axis.end)
    if axis.offset(at) is some(offset) {
      bounds = around(bounds, Span.between(offset, axis.covered_offset(seam - 1)))
    }

    at = seam
  }

  bounds
}

fn around(one: Span?, other: Span?) -> Span? {
  if one is some(this) and other is some(that) { Span.around([this, that]) } else { one else other }
}
