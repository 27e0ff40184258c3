// Measures the time that counts against a driver or a shutdown. That's the real time, except that a
// hold-up of the supervisor's own, such as a log that nobody reads, counts as just one step.

pub type Stopwatch {
  pub readonly longest_step: Duration,
  pub readonly elapsed: Duration = 0s,
  pub readonly ticked_at: MonotonicTime,
}

pub fn Stopwatch.new(longest_step: Duration, now: MonotonicTime) -> Stopwatch {
  Stopwatch { longest_step, ticked_at: now }
}

// To keep up with the real time, call this at least once in each `longest_step`.
pub fn Stopwatch.tick(edit self, now: MonotonicTime) {
  spec gap = now - old @ticked_at
  claim if gap <= @longest_step { @elapsed == old @elapsed + gap }
  claim @elapsed <= old @elapsed + @longest_step
  claim @ticked_at == now and @longest_step == old @longest_step

  @elapsed += min(now - @ticked_at, @longest_step)
  @ticked_at = now
}
