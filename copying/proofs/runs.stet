// Lemmas about runs.

part of runs

proof fn once_leads_nowhere_else(axes: Axes) {
  claim every at: Int, offsets: Pair {
    axes.leads_to(at, once, offsets) == axes.pairs_at(at, offsets)
  }
}

proof fn runs_stand_for_coordinates(runs: Runs, axes: Axes, first: Int, end: Int) {
  require runs.within.count == end - first
  require every at in first..end {
    axes.from.meaning(at) == runs.from + (at - first) * runs.within.from
      and axes.to.meaning(at) == runs.to + (at - first) * runs.within.to
  }

  claim every offsets: Pair {
    runs.moves(offsets) == any at in first..end { axes.leads_to(at, runs.between, offsets) }
  } by {
    inside = offsets.less(runs.from, runs.to)
    prove every at in first..end {
      axes.leads_to(at, runs.between, offsets)
        == runs.between.reaches(inside.back(runs.within, at - first))
    }
  }
}

spec fn are_cycles(axes: Axes, start: Int, length: Int, between: Loop) -> Bool {
  length > 0
    and axes.from.form is not :scaled(_)
    and axes.to.form is not :scaled(_)
    and axes.first() <= start
    and start + between.count * length <= axes.end()
    and divides(axes.from.period(), length)
    and divides(axes.to.period(), length)
    and between.from == length / axes.from.period() * axes.from.stride
    and between.to == length / axes.to.period() * axes.to.stride
}

proof fn cycles_later(axis: Axis, at: Int, length: Int, stride: Int, pass: Int) {
  require length > 0, divides(axis.period(), length), stride == length / axis.period() * axis.stride
  require axis.form is not :scaled(_), pass >= 0, axis.first <= at, at + pass * length < axis.end
  claim axis.meaning(at + pass * length) == plus(pass * stride, axis.meaning(at))
}

proof fn in_a_later_cycle(
  axes: Axes,
  start: Int,
  length: Int,
  between: Loop,
  at: Int,
  pass: Int,
  offsets: Pair,
) {
  require are_cycles(axes, start, length, between),
    start <= at < start + length,
    0 <= pass < between.count
  claim start <= at + pass * length < start + between.count * length
  claim axes.pairs_at(at + pass * length, offsets)
    == (axes.from.meaning(at) is some(from)
      and axes.to.meaning(at) is some(to)
      and between.lands(pass, offsets.less(from, to)))

  cycles_later(axes.from, at, length, between.from, pass)
  cycles_later(axes.to, at, length, between.to, pass)
}

proof fn first_cycle_stands_for_all(axes: Axes, start: Int, length: Int, between: Loop) {
  require are_cycles(axes, start, length, between)

  spec end = start + between.count * length
  claim every offsets: Pair {
    axes.pairs_in(start, end, offsets)
      == any at in start..start + length { axes.leads_to(at, between, offsets) }
  } by {
    prove every at in start..end {
      if axes.pairs_at(at, offsets) {
        axes.leads_to(start + (at - start) % length, between, offsets)
      }
    } by {
      in_a_later_cycle(
        axes,
        start,
        length,
        between,
        start + (at - start) % length,
        (at - start) / length,
        offsets,
      )
    }

    prove every at in start..start + length {
      if axes.leads_to(at, between, offsets) { axes.pairs_in(start, end, offsets) }
    } by {
      pass = between.pass_to(offsets.less(axes.from.meaning(at) else 0, axes.to.meaning(at) else 0))
      in_a_later_cycle(axes, start, length, between, at, pass, offsets)
    }
  }
}
