// Why no burst splits a tick, and why a tick's events can be counted by searching.

part of activity

proof fn shorter_is_no_worse(a: Length, b: Length, mean: Mean) {
  claim if a <= b { is_no_worse(step_for(a, mean), step_for(b, mean)) }
}

proof fn count_is_run_size(ticks: [u64], tick: u64, from: Int, to: Int) {
  require 0 <= from <= to <= ticks.size
  require every at, each in ticks { (each == tick) == (from <= at < to) }
  decreases ticks.size

  claim ticks.count_of(tick) == to - from

  last = ticks.size - 1
  if last >= 0 {
    count_is_run_size(ticks[..last], tick, min(from, last), min(to, last))
  }
}
