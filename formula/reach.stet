// Which offsets an axis uses, worked out without visiting its coordinates, unless it has a scale.

part proofs/reach

import ./axis { Axis, Blocks, offsets_go_one_way, repeats_go_round }
import ./span { Span }

// Each span stands for neighboring columns (or rows) of the raster, from the offset at one of its
// ends to the offset at the other. Unless `repeats` is true, the spans list an offset once for each
// coordinate that has it. If it is true, some two coordinates have the same offset.
//
// Scaling can skip any of a span's columns, so then the spans may list more than the axis has.
pub data Reach { spans: List<Span>, repeats: Bool }

pub spec fn Reach.times_listed(self, offset: Int) -> Int { @spans.count(span => span.has(offset)) }

pub fn Reach.new(axis: Axis) -> Reach {
  claim every offset: Int {
    if axis.has_offset(offset) { result.times_listed(offset) >= 1 }
  }

  claim every offset: Int {
    if axis.has_offset_twice(offset) { result.repeats or result.times_listed(offset) >= 2 }
  }

  if axis.has_scale() {
    return Reach { spans: [between_ends(axis.underlying())], repeats: has_duplicate(axis) }
  }

  var reach = Reach { spans: [], repeats: false }
  reach.add(axis)
  reach
}

fn Reach.add(edit self, axis: Axis) {
  require axis.form is not :scaled(_)
  claim if old @repeats { @repeats }
  claim every offset: Int {
    @times_listed(offset) >= (old self).times_listed(offset) + Int(axis.has_offset(offset))
  }

  claim every offset: Int {
    if axis.has_offset_twice(offset) and not @repeats {
      @times_listed(offset) >= (old self).times_listed(offset) + 2
    }
  }

  size = axis.end - axis.first
  if axis.stride == 0 and size > axis.period() { @repeats = true }

  if axis.stride == 0 and axis.form is :blocks(Blocks { period, phase, inner }) {
    proof repeats_go_round(axis)

    // allow(may-not-terminate): each call gets an axis with fewer levels of blocks.
    if size >= period { return @add(inner.value) }

    // This is the end of one repeat and the start of the next.
    if inner.cropped(phase, phase + size) is some(tail) { @add(tail) }
    if inner.cropped(0, phase + size - period) is some(head) { @add(head) }
  } else {
    // Repeats are always outside tiles, so from here on the offsets only go one way.
    proof ends_are_extreme(axis)
    @spans.push(between_ends(axis))
  }
}

fn between_ends(axis: Axis) -> Span {
  proved require axis.stride != 0 or axis.form is :even
  claim every offset: Int {
    if axis.has_offset(offset) { result.has(offset) }
  }

  proof ends_are_extreme(axis)
  Span.between(axis.covered_offset(axis.first), axis.covered_offset(axis.end - 1))
}

// Whether two coordinates have the same offset.
fn has_duplicate(axis: Axis) -> Bool {
  claim result == not axis.is_one_to_one()

  if is_plainly_one_to_one(axis) { return false }
  if is_plainly_enlarged(axis) { return true }

  var seen = Set<Int>(), next = axis.first
  while axis.next_covered(next) is some(at) {
    invariant every earlier in axis.first..next {
      if axis.meaning(earlier) is some(offset) { seen.has(offset) }
    }

    invariant every offset: Int {
      if seen.has(offset) {
        any earlier in axis.first..next { axis.meaning(earlier) == offset }
      }
    }

    invariant every later in axis.first..next {
      every earlier in axis.first..later {
        axis.meaning(earlier) is none or axis.meaning(earlier) != axis.meaning(later)
      }
    }

    if not seen.add(axis.covered_offset(at)) { return true }
    next = at + 1
  }

  false
}

// Whether its last scale gives two neighbors the same offset.
fn is_plainly_enlarged(axis: Axis) -> Bool {
  claim if result { not axis.is_one_to_one() }

  :scaled(scaled) = axis.form else return false
  twin = axis.first + (scaled.scale.first_twin() else return false)
  axis.offset(twin) is some(offset) and axis.offset(twin + 1) == offset
}

// Whether nothing in it is enlarged, or goes round more than once.
fn is_plainly_one_to_one(axis: Axis) -> Bool {
  claim if result { axis.is_one_to_one() }

  axis.stride != 0 or match axis.form {
    :even => axis.end - axis.first == 1
    :blocks(blocks) =>
      axis.end - axis.first <= blocks.period and is_plainly_one_to_one(blocks.inner.value)
    :scaled(scaled) =>
      scaled.scale.rate >= scaled.scale.unit and is_plainly_one_to_one(scaled.inner)
  }
}
