// Times calls for the scripts in test/. Stet runs those as built programs, with the real clock. The
// tests in tests/ only have a simulated one, so they can't measure speed.

pub fn time_of<E>(call: fn() fails E) -> Duration fails E {
  start = Clock.monotonic()
  call()
  Clock.monotonic() - start
}

// Times a change to a copy of a map, so that it can be made again. Copying isn't counted.
pub fn time_on_copy<T: Owned + Copy>(map: T, change: fn(edit T)) -> Duration {
  var changed = copy map
  time_of(() => change(edit changed))
}

// Measures each of some jobs in turn for several rounds, and returns each one's shortest time.
// That's the one that other programs disturbed least.
pub fn shortest_times<Job, E>(
  rounds: Size,
  jobs: [Job],
  measure: fn(Job) -> Duration fails E,
) -> List<Duration> fails E {
  var times = List.filled(jobs.size, 1h)
  for _ in 0..rounds {
    for at, job in jobs { times[at] = min(times[at], measure(job)) }
  }

  times
}

// The same, for just one job.
pub fn shortest_time(rounds: Size, measure: fn() -> Duration) -> Duration {
  shortest_times(rounds, ["the job"], _ => measure())[0]
}
