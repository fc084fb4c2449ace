// Why no burst splits a tick.

part of activity

proof fn shorter_is_no_worse(a: Length, b: Length, mean: Mean) {
  claim if a <= b { is_no_worse(step_for(a, mean), step_for(b, mean)) }
}
