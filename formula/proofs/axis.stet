// Lemmas about axes.

part of axis

// Unless an axis repeats, its offsets only go one way.
pub proof fn offsets_go_one_way(axis: Axis, at: Int, later: Int) {
  require axis.stride != 0, axis.first <= at < later < axis.end
  claim axis.meaning(at) is some(one)
    and axis.meaning(later) is some(other)
    and if axis.stride > 0 { one < other } else { one > other }
}

pub spec fn plus(amount: Int, offset: Int?) -> Int? { amount + try offset }

// Counting from the block that has `first` changes no coordinate's place in its block.
proof fn counted_from(axis: Axis, first: Int, at: Int) {
  require axis.first <= first <= at < axis.end
  claim if axis.blocks is some(Blocks { period, phase, inner }) {
    start = first - axis.first + phase
    position = at - first + start % period
    axis.meaning(at) == plus(
      axis.base + start / period * axis.stride + position / period * axis.stride,
      inner.meaning(position % period),
    )
  }
}

proof fn in_one_block(axis: Axis, first: Int, end: Int) {
  require axis.first <= first, end <= axis.end
  claim every at in first..end {
    if axis.blocks is some(Blocks { period, phase, inner }) {
      start = first - axis.first + phase
      if at - first + start % period < period {
        axis.meaning(at) == plus(
          axis.base + start / period * axis.stride,
          inner.meaning(at - first + start % period),
        )
      }
    }
  }
}
