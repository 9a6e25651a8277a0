// The benchmarks' timer.

pub fn time_of<E>(work: fn() fails E) -> Duration fails E {
  start = Clock.monotonic()
  work()
  Clock.monotonic() - start
}

// The fastest of several runs is the one that other programs disturbed least.
pub fn best_of<E>(runs: Size, work: fn() fails E) -> Duration fails E {
  var best = time_of(work)
  for _ in 1..runs { best = min(best, time_of(work)) }
  best
}
