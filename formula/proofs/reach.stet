// Lemmas about the offsets that an axis has.

part of reach

proof fn repeats_go_round(axis: Axis) {
  require axis.stride == 0
  claim if axis.form is :blocks(Blocks { period, phase, inner }) {
    every at in axis.first..min(axis.end, axis.first + period) {
      position = at - axis.first + phase
      axis.meaning(at)
        == inner.meaning(if position < period { position } else { position - period })
    }
  }

  claim if axis.form is :blocks(Blocks { period, phase, inner }) {
    every within in 0..period {
      at = axis.first + within - phase + if within < phase { period } else { 0 }
      at >= axis.end or inner.meaning(within) == axis.meaning(at)
    }
  }

  claim if axis.form is :blocks(blocks) {
    every offset: Int {
      if axis.has_offset(offset) { blocks.inner.has_offset(offset) }
    }
  }
}

proof fn ends_are_extreme(axis: Axis) {
  require axis.stride != 0 or axis.form is :even
  claim every at in axis.first..axis.end {
    axis.meaning(axis.first) is some(first)
      and axis.meaning(axis.end - 1) is some(last)
      and axis.meaning(at) is some(offset)
      and min(first, last) <= offset <= max(first, last)
  } by {
    if axis.stride != 0 and at > axis.first { offsets_go_one_way(axis, axis.first, at) }
    if axis.stride != 0 and at < axis.end - 1 { offsets_go_one_way(axis, at, axis.end - 1) }
  }

  claim every at: Int, later: Int {
    if axis.stride != 0 and axis.first <= at < later < axis.end {
      axis.meaning(at) != axis.meaning(later)
    }
  } by {
    offsets_go_one_way(axis, at, later)
  }
}
