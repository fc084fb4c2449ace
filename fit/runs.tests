// With these terms, a step's gain is just its hits less its exposure.
const plain = Terms { reward: 1.0, penalty: 1.0 }

fn runs_of(gains: [Int], toll: u8) -> List<(Int, Int)> {
  steps = gains.map(gain => Step { hits: F64(max(gain, 0)), exposure: F64(max(-gain, 0)) })
  runs = best_runs(steps, Run { from: 0, to: steps.size }, plain, F64(toll))
  runs.map(run => (Int(run.from), Int(run.to)))
}

test "a run has to gain more than the toll" {
  expect runs_of([-1, 2, 1, -1], 3) == []
  expect runs_of([-1, 2, 2, -1], 3) == [(1, 3)]
}

test "a dip is bridged if that's cheaper than paying again" {
  expect runs_of([5, -2, 5], 3) == [(0, 3)]
  expect runs_of([5, -3, 5], 3) == [(0, 1), (2, 3)]
}

test "steps that gain nothing are left off both ends" {
  expect runs_of([0, 5, 0, 5, 0], 3) == [(1, 4)]
}

test "runs stay inside their bounds" {
  steps = List.filled(5, Step { hits: 9.0, exposure: 0.0 })
  expect best_runs(steps, Run { from: 1, to: 3 }, plain, 1.0) == [Run { from: 1, to: 3 }]
}

test "an infinite penalty only counts against a step with some exposure" {
  terms = Terms { reward: 2.0, penalty: F64.infinity() }
  expect terms.gain(Step { hits: 3.0, exposure: 0.0 }) == 6.0
  expect terms.gain(Step { hits: 3.0, exposure: 1.0 }) == -F64.infinity()
}

type Gain = Int where -5 <= it <= 5
type Gains = List<Gain> where it.size <= 10

test "no other choice of steps does better" (drawn: Gains, toll: u8) {
  gains = drawn.map(gain => Int(gain))
  cost = toll % 8
  found = runs_of(gains, cost).sum(((from, to)) => gains[from..to].sum() - cost)

  var best = 0
  for chosen in 0..(1 << gains.size) {
    var total = 0, was_raised = false
    for at, gain in gains {
      is_raised = ((chosen >> at) & 1) == 1
      if is_raised {
        total += if was_raised { gain } else { gain - cost }
      }

      was_raised = is_raised
    }

    best = max(best, total)
  }

  expect found == best
}

// The proofs take these facts on trust, and a call would panic if one were false.
test "the facts about logarithms hold at both ends of the range of scales" {
  for ulps in 1..10_000 {
    scale = 1.0 + F64(ulps) * F64.epsilon()
    expect 0.0 < reward_for(scale) <= scale - 1.0
  }

  expect reward_for(F64.max_value()).is_near(709.78, 0.01)
}
