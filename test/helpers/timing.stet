pub fn time_of<E>(work: fn() fails E) -> Duration fails E {
  start = Clock.monotonic()
  work()
  Clock.monotonic() - start
}

// The shortest time is the one that a busy machine has spoiled least.
pub fn best_time<E>(tries: Int, work: fn() fails E) -> Duration fails E {
  var best = time_of(work)
  for _ in 1..tries { best = min(best, time_of(work)) }
  best
}
