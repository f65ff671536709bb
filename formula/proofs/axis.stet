// Lemmas about axes.

part of axis

// Unless an axis repeats, its offsets only go one way.
pub proof fn offsets_go_one_way(axis: Axis, at: Int, later: Int) {
  require axis.stride != 0, axis.first <= at < later < axis.end
  claim axis.meaning(at) is some(one)
    and axis.meaning(later) is some(other)
    and if axis.stride > 0 { one < other } else { one > other }

  if axis.blocks is some(blocks) {
    tiles_rise(
      at - axis.first + blocks.phase,
      later - axis.first + blocks.phase,
      blocks.period,
      max(blocks.inner.stride, -blocks.inner.stride),
      max(axis.stride, -axis.stride),
    )
  }
}

proof fn tiles_rise(at: Int, later: Int, tile: Int, step: Int, stride: Int) {
  require 0 <= at < later, tile > 0, step > 0, tile * step <= stride
  claim at / tile * stride + at % tile * step < later / tile * stride + later % tile * step by {
    cases at / tile == later / tile
  }
}

pub spec fn plus(amount: Int, offset: Int?) -> Int? { amount + try offset }

// Counting from the block that has `first` changes no coordinate's place in its block.
proof fn counted_from(axis: Axis, first: Int, at: Int) {
  require axis.first <= first <= at < axis.end
  claim if axis.blocks is some(Blocks { period, phase, inner }) {
    start = first - axis.first + phase
    position = at - first + start % period
    axis.meaning(at) == plus(
      axis.base + start / period * axis.stride + position / period * axis.stride,
      inner.meaning(position % period),
    )
  }

  if axis.blocks is some(blocks) {
    sum_is_divided(first - axis.first + blocks.phase, at - first, blocks.period)
  }
}

proof fn sum_is_divided(start: Int, past: Int, period: Int) {
  require start >= 0, past >= 0, period > 0
  claim (start + past) / period == start / period + (start % period + past) / period
  claim (start + past) % period == (start % period + past) % period

  rest = start % period + past
  division_is_unique(start + past, period, start / period + rest / period, rest % period)
}

proof fn in_one_block(axis: Axis, first: Int, end: Int) {
  require axis.first <= first, end <= axis.end
  claim every at in first..end {
    if axis.blocks is some(Blocks { period, phase, inner }) {
      start = first - axis.first + phase
      if at - first + start % period < period {
        axis.meaning(at) == plus(
          axis.base + start / period * axis.stride,
          inner.meaning(at - first + start % period),
        )
      }
    }
  } by {
    counted_from(axis, first, at)
  }
}
