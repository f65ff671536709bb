// Lemmas about the offsets that an axis has.

part of reach

proof fn ends_are_extreme(axis: Axis) {
  require axis.stride != 0 or axis.form is :even
  claim every at in axis.first..axis.end {
    axis.meaning(axis.first) is some(first)
      and axis.meaning(axis.end - 1) is some(last)
      and axis.meaning(at) is some(offset)
      and min(first, last) <= offset <= max(first, last)
  } by {
    if axis.stride != 0 and at > axis.first { offsets_go_one_way(axis, axis.first, at) }

    // The prover can find this half by itself, but the argument needs both ends.
    if axis.stride != 0 and at < axis.end - 1 { offsets_go_one_way(axis, at, axis.end - 1) }
  }

  claim every at: Int, later: Int {
    if axis.stride != 0 and axis.first <= at < later < axis.end {
      axis.meaning(at) != axis.meaning(later)
    }
  } by {
    offsets_go_one_way(axis, at, later)
  }
}
