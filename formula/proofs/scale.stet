// Lemmas about scales.

part of scale

proof fn center_in_lowest_terms(at: Int, rate: Int, unit: Int, common: Int) {
  require at >= 0, rate > 0, unit > 0, common > 0
  claim under_center(at, rate * common, unit * common) == (at * rate + rate / 2) / unit

  // The common factor cancels first, and then half a cell can't carry past a whole one.
  prove under_center(at, rate * common, unit * common) == under_center(at, rate, unit)
}

// The picks stay a step apart until the phase has drifted out of its range.
proof fn steps_stay_even(scale: Scale, at: Int, count: Int, step: Int, drift: Int) {
  spec phase = (at * scale.rate + scale.phase) % scale.unit + count * drift

  require at >= 0, count >= 0, drift == scale.rate - step * scale.unit, 0 <= phase < scale.unit

  claim scale.meaning(at + count) == scale.meaning(at) + count * step
}
