// Arithmetic on evenly spaced numbers, for proofs. Nothing here is compiled.

// Whether `at` is a whole number of steps from `start`.
pub spec fn is_on_step(at: Int, start: Int, step: Int) -> Bool {
  opaque

  claim if step == 1 or at == start { result }

  step < 1 or (at - start) % step == 0
}

pub proof fn next_step(at: Int, start: Int, step: Int) {
  require step >= 1, start <= at, is_on_step(at, start, step)
  claim is_on_step(at + step, start, step)
  claim every skipped in at + 1..at + step { not is_on_step(skipped, start, step) } by {
    division_is_unique(skipped - start, step, (at - start) / step, skipped - at)
  }
}

// The steps from `at` on are the same if they're counted from there, even with another origin.
pub proof fn steps_carry_on(start: Int, at: Int, origin: Int, step: Int) {
  require step >= 1, start <= at, is_on_step(at, start, step)
  claim every later: Int {
    if later >= at {
      is_on_step(later, start, step) == is_on_step(later - origin, at - origin, step)
    }
  } by {
    division_is_unique(
      later - start,
      step,
      (at - start) / step + (later - at) / step,
      (later - at) % step,
    )
  }
}
