// Which old coordinate each new one picks, when one direction of a view is resized or thinned.

part proofs/scale

pub type Positive = Int where it >= 1

// Moves on by `rate` old coordinates for every `unit` new ones. Both kinds count from 0.
pub data Scale { rate: Positive, unit: Positive = 1, phase: Size = 0 }

// What a scale means, in exact arithmetic.
pub spec fn Scale.meaning(self, at: Int) -> Int { (at * @rate + @phase) / @unit }

// The old coordinate under the center of a new one.
pub spec fn under_center(at: Int, old_size: Int, size: Int) -> Int {
  require size > 0

  (2 * at + 1) * old_size / (2 * size)
}

pub fn Scale.resizing(old_size: Positive, size: Positive) -> Scale {
  claim every at in 0..size { result.meaning(at) == under_center(at, old_size, size) }
  claim result.stays_within(size, old_size)

  common = old_size.gcd(size)
  (rate, unit) = (old_size / common, size / common)
  scale = Scale { rate, unit, phase: rate / 2 }
  prove every at in 0..size { scale.meaning(at) == under_center(at, old_size, size) } by {
    center_in_lowest_terms(at, rate, unit, common)
  }

  scale
}

// Whether each of `size` new coordinates picks one of `old_size` old ones.
pub spec fn Scale.stays_within(self, size: Int, old_size: Int) -> Bool {
  every at in 0..size { 0 <= @meaning(at) < old_size }
}

pub fn Scale.pick(self, at: Size) -> Int {
  claim result == @meaning(at)

  Int(@position(at) / @unit)
}

fn Scale.position(self, at: Size) -> i128 { i128(at) * @rate + @phase }
fn Scale.phase_at(self, at: Size) -> Int { Int(@position(at) % @unit) }

// How many of the first `size` coordinates pick one that's below `bound`.
pub fn Scale.count_below(self, bound: Int, size: Size) -> Size {
  claim result <= size
  claim every at in 0..size { (at < result) == (@meaning(at) < bound) }

  room = i128(bound) * @unit - @phase
  if room <= 0 { 0 } else { Size(min((room - 1) / @rate + 1, i128(size))) }
}

// The same scale, with `first` and its pick as the two origins.
pub fn Scale.starting_at(self, first: Size) -> Scale {
  claim every at: Int {
    if at >= 0 { @meaning(first) + result.meaning(at) == @meaning(first + at) }
  }

  Scale { ..self, phase: @phase_at(first) }
}

// The same, but counting backward from `last` and its pick.
pub fn Scale.backward_from(self, last: Size) -> Scale {
  claim every at in 0..=last { @meaning(last) - result.meaning(at) == @meaning(last - at) }

  Scale { ..self, phase: @unit - 1 - @phase_at(last) }
}

// The first coordinate whose pick is also the next one's, or none unless the scale enlarges.
pub fn Scale.first_twin(self) -> Int? {
  if @rate < @unit { @phase_at(0) / (@unit - @rate) } else { none }
}

// The commonest distance between neighbors' picks. It's 0 if the size is at least doubled.
pub fn Scale.step(self) -> Int { @rate / @unit + Int(@rate % @unit > @unit / 2) }

// Where the picks from `at` on stop being a step apart, or else `size`.
pub fn Scale.run_end(self, at: Size, size: Size) -> Size {
  require at < size
  claim at < result <= size
  claim every later in at..result { @meaning(later) == @meaning(at) + (later - at) * @step() }

  drift = @rate - @step() * @unit
  if drift == 0 { return size }

  slack = if drift > 0 { @unit - 1 - @phase_at(at) } else { @phase_at(at) }
  end = min(at + slack / drift.abs() + 1, size)
  prove every later in at..end { @meaning(later) == @meaning(at) + (later - at) * @step() } by {
    prove (later - at) * drift.abs() <= slack
    steps_stay_even(self, at, later - at, @step(), drift)
  }

  end
}

test "every small resize picks the coordinates under its centers, in the longest runs" {
  (old_size, size) = (each(1..14), each(1..14))
  scale = Scale.resizing(old_size, size)
  picks = List.filled_by(size, at => (2 * at + 1) * old_size / (2 * size))
  expect scale.first_twin() == picks.find_where(picked => picks.count(other => other == picked) > 1)
  for at, picked in picks {
    expect scale.pick(at) == picked
    expect scale.count_below(picked, size) == picks.count(other => other < picked)
    expect scale.starting_at(at).pick(size - 1 - at) == picks[size - 1] - picked
    expect scale.backward_from(at).pick(at) == picked - picks[0]

    var end = at + 1
    while end < size and picks[end] - picks[end - 1] == scale.step() { end += 1 }
    expect scale.run_end(at, size) == end
  }
}
