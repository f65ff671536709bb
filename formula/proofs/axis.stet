// Lemmas about axes.

part of axis

// Unless an axis repeats, its offsets only go one way.
pub proof fn offsets_go_one_way(axis: Axis, at: Int, later: Int) {
  require axis.stride != 0, axis.first <= at < later < axis.end
  claim axis.meaning(at) is some(one)
    and axis.meaning(later) is some(other)
    and if axis.stride > 0 { one < other } else { one > other }
}

pub spec fn plus(amount: Int, offset: Int?) -> Int? { amount + try offset }

// Counting from the block that has `first` changes no coordinate's place in its block.
proof fn counted_from(axis: Axis, first: Int, at: Int) {
  require axis.first <= first <= at < axis.end
  claim if axis.form is :blocks(Blocks { period, phase, inner }) {
    start = first - axis.first + phase
    position = at - first + start % period
    axis.meaning(at) == plus(
      axis.base + start / period * axis.stride + position / period * axis.stride,
      inner.meaning(position % period),
    )
  }
}

proof fn in_one_block(axis: Axis, first: Int, end: Int) {
  require axis.first <= first, end <= axis.end
  claim every at in first..end {
    if axis.form is :blocks(Blocks { period, phase, inner }) {
      start = first - axis.first + phase
      if at - first + start % period < period {
        axis.meaning(at) == plus(
          axis.base + start / period * axis.stride,
          inner.meaning(at - first + start % period),
        )
      }
    }
  }
}

// The offset that an axis of repeats would give if it had no end.
spec fn Axis.pattern(self, at: Int) -> Int? {
  :blocks(blocks) = @form else return @base
  blocks.inner.meaning((at - @first + blocks.phase) % blocks.period)
}

spec fn Axis.starts_over_after(self, extent: Int) -> Bool {
  @stride == 0
    and @form is not :scaled(_)
    and extent % @period() == 0
    and every gap in @end..@first + extent { @pattern(gap) is none }
}

proof fn carries_on_as_copies(axis: Axis, longer: Axis, extent: Int, times: Int) {
  require times >= 1, 0 <= axis.first < axis.end <= extent, axis.starts_over_after(extent)
  require longer == Axis { ..axis, end: longer.end }, longer.end == axis.end + (times - 1) * extent
  claim every at: Int {
    longer.meaning(at) == if 0 <= at < times * extent { axis.meaning(at % extent) } else { none }
  } by {
    if at >= axis.first { pattern_comes_round(axis, extent, at) }
  }
}

proof fn pattern_comes_round(axis: Axis, extent: Int, at: Int) {
  require 0 <= axis.first < axis.end <= extent, axis.starts_over_after(extent), at >= axis.first
  claim axis.pattern(at) == axis.meaning(at % extent)

  copies = at / extent - Int(at % extent < axis.first)
  earlier = at - copies * extent
  prove axis.pattern(at) == axis.pattern(earlier)
}

pub proof fn repeats_go_round(axis: Axis) {
  require axis.stride == 0
  claim if axis.form is :blocks(Blocks { period, phase, inner }) {
    every at in axis.first..min(axis.end, axis.first + period) {
      position = at - axis.first + phase
      axis.meaning(at)
        == inner.meaning(if position < period { position } else { position - period })
    }
  }

  claim if axis.form is :blocks(Blocks { period, phase, inner }) {
    every within in 0..period {
      at = axis.first + within - phase + if within < phase { period } else { 0 }
      at >= axis.end or inner.meaning(within) == axis.meaning(at)
    }
  }

  claim if axis.form is :blocks(blocks) {
    every offset: Int {
      if axis.has_offset(offset) { blocks.inner.has_offset(offset) }
    }
  }
}

// Evenly spaced picks from evenly spaced offsets are evenly spaced.
proof fn run_within_run(scaled: Scaled, at: Int, end: Int, inner_end: Int, step: Int, stride: Int) {
  spec start = scaled.scale.meaning(at)

  require every later in at..end {
    start <= scaled.scale.meaning(later) < inner_end
      and scaled.scale.meaning(later) == start + (later - at) * step
  }

  require if scaled.meaning(at) is some(offset) {
    every later in start..inner_end {
      scaled.inner.meaning(later) == offset + (later - start) * stride
    }
  }

  claim every later in at..end {
    if scaled.meaning(at) is some(offset) {
      scaled.meaning(later) == offset + (later - at) * (step * stride)
    }
  }
}
