// Arithmetic on evenly spaced numbers, for proofs. Nothing here is compiled.

// Whether `at` is a whole number of steps from `start`.
pub spec fn is_on_step(at: Int, start: Int, step: Int) -> Bool {
  opaque

  claim if step == 1 or at == start { result }

  step < 1 or (at - start) % step == 0
}

pub proof fn next_step(at: Int, start: Int, step: Int) {
  require step >= 1, start <= at, is_on_step(at, start, step)
  claim is_on_step(at + step, start, step)
  claim every skipped in at + 1..at + step { not is_on_step(skipped, start, step) }
}

// The steps from `at` on are the same if they're counted from there, even with another origin.
pub proof fn steps_carry_on(start: Int, at: Int, origin: Int, step: Int) {
  require step >= 1, start <= at, is_on_step(at, start, step)
  claim every later: Int {
    if later >= at {
      is_on_step(later, start, step) == is_on_step(later - origin, at - origin, step)
    }
  }
}

pub spec fn magnitude(number: Int) -> Int { max(number, -number) }

// 0 divides only itself.
pub spec fn divides(divisor: Int, number: Int) -> Bool {
  if divisor > 0 { number % divisor == 0 } else { number == 0 }
}

pub proof fn divides_in_turn(divisor: Int, middle: Int) {
  require divides(divisor, middle)
  claim every number: Int {
    if divides(middle, number) { divides(divisor, number) }
  }
}

// Two strides first cover the same distance at their least common multiple.
pub proof fn fewest_steps_that_meet(stride: Int, steps: Int, other: Int, other_steps: Int) {
  require 0 < magnitude(stride) <= 1 << 56, 0 < magnitude(other) <= 1 << 56
  require steps != 0, steps * stride == other_steps * other

  spec unit = stride.abs().gcd(other.abs())
  claim magnitude(steps) * magnitude(stride) >= magnitude(other)
  claim magnitude(steps) >= magnitude(other) / unit
    and magnitude(other_steps) >= magnitude(stride) / unit

  (a, m, b, n) = (magnitude(stride), magnitude(steps), magnitude(other), magnitude(other_steps))
  common = common_unit(a, m, b, n)
  prove unit % common == 0
  prove common <= unit
}

// Euclid's algorithm, by subtraction.
spec fn common_unit(a: Int, m: Int, b: Int, n: Int) -> Int {
  require a > 0, b > 0, m > 0, n > 0, m * a == n * b
  decreases a + b
  claim 0 < result <= a and a % result == 0 and b % result == 0
  claim b <= m * result and a <= n * result

  if a == b {
    a
  } else if a > b {
    common_unit(a - b, m, b, n - m)
  } else {
    common_unit(a, m - n, b - a, n)
  }
}
