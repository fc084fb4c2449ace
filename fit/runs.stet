// Chooses the stretches of a stream that are worth raising by one level.

part proofs/runs

// The evidence in one gap or batch. Hits speak for a higher level, and exposure speaks against it.
pub data Step { hits: Hits, exposure: Exposure }

// A batch has no more hits than an Int can count.
pub type Hits = F64 where 0.0 <= it <= 2e19
pub type Exposure = F64 where it >= 0.0 and it.is_finite()

// How a level's log-likelihood differs from that of the level below. It gains `reward` for each
// hit, and loses `penalty` for each unit of exposure. Rounding may be as much as `margin` times
// those amounts. That can be left at 0 if no two choices of runs are ever exactly as good.
pub data Terms { reward: Reward, penalty: Penalty, margin: Margin = 0.0 }

// No finite number has a logarithm above 710.
pub type Reward = F64 where 0.0 <= it <= 710.0
pub type Penalty = F64 where it >= 0.0
pub type Margin = F64 where 0.0 <= it <= 1.0

// The cost of stepping up by one level. Stepping down is free.
pub type Toll = F64 where it >= 0.0

// The steps in `from..to`.
pub data Run { from: Size, to: Size }

// The toll grows with the stream, since a longer one has more chance clumps.
pub fn toll_for(step_count: Size, price: F64) -> Toll {
  require price >= 0.0, price.is_finite()

  claim if step_count > 0 { result == price * F64(step_count).ln() }

  if step_count == 0 { return 0.0 }
  Toll.of(price * F64(step_count).ln()) else panic("ln(n) is at least 0, for n from 1 up")
}

// Each level makes a hit `scale` times as likely.
pub fn reward_for(scale: F64) -> Reward {
  require scale > 1.0, scale.is_finite()

  claim result <= scale - 1.0

  // The prover knows nothing of logarithms, so the facts that it needs are checked.
  reward = scale.ln()
  if not (0.0 <= reward <= 710.0 and reward <= scale - 1.0) {
    panic("ln(x) is from 0 to 710, and at most x - 1, for a finite x above 1")
  }

  reward
}

// Returns how much better the level fits this step than the level below does.
pub fn Terms.gain(self, step: Step) -> F64 {
  claim result <= 1e23
  claim if step.hits == 0.0 { result <= 0.0 }

  // An importer's release doesn't find the bound without this step.
  prove step.hits * @reward - @loss(step) <= step.hits * @reward <= 2e22
  step.hits * @reward - @loss(step)
}

// Returns the gain, less anything that rounding could have added, so that it can't win a tie. The
// toll counts too, since the search takes each gain off a debt that may be as large.
fn Terms.sure_gain(self, step: Step, toll: Toll) -> F64 {
  claim result <= @gain(step)

  if @margin == 0.0 { return @gain(step) }
  @gain(step) - @margin * (step.hits * @reward + @loss(step) + toll)
}

fn Terms.loss(self, step: Step) -> F64 {
  claim result >= 0.0

  // The penalty is infinite at a level where every item has to match, and 0 times that is NaN.
  if step.exposure == 0.0 { 0.0 } else { step.exposure * @penalty }
}

// True if `from..to` starts and ends with a step that the level fits better than the one below.
pub spec fn gains_at_edges(steps: [Step], from: Int, to: Int, terms: Terms) -> Bool {
  0 <= from < to <= steps.size and terms.gain(steps[from]) > 0.0 and terms.gain(steps[to - 1]) > 0.0
}

// True if `a` speaks for a higher level at least as well as `b` does, whatever the terms.
pub spec fn is_no_worse(a: Step, b: Step) -> Bool { a.hits == b.hits and a.exposure <= b.exposure }

// True if the cut between steps `inside` and `outside` leaves out the worse one, or there's no step
// to leave out.
pub spec fn is_fair_cut(steps: [Step], inside: Int, outside: Int) -> Bool {
  not (0 <= inside < steps.size
    and 0 <= outside < steps.size
    and is_no_worse(steps[outside], steps[inside]))
}

// Returns the runs inside `bounds`, in order, that gain the most in all after each pays the toll.
// Where it makes no difference, or less than the terms' margin, a step is left out.
//
// This is the Viterbi algorithm for two states. It only needs the difference between their costs,
// and settles each run as it goes, so it has no table to trace back through.
pub fn best_runs(steps: [Step], bounds: Run, terms: Terms, toll: Toll) -> List<Run> {
  require bounds.to <= steps.size

  claim every run in result { bounds.from <= run.from < run.to <= bounds.to }
  claim every j in 0..result.size {
    every i in 0..j { result[i].to < result[j].from }
  }

  claim every run in result { gains_at_edges(steps, run.from, run.to, terms) }

  // A run never stops short of a step that's as good as the one at its edge.
  claim every run in result {
    run.from == bounds.from or is_fair_cut(steps, run.from, run.from - 1)
  }

  claim every run in result {
    run.to == bounds.to or is_fair_cut(steps, run.to - 1, run.to)
  }

  var runs = List<Run>(), from = bounds.from, to = bounds.from

  // What the run that starts at `from` still has to gain before it's worth extending past `to`.
  var debt: F64 = toll
  for at in bounds.from..bounds.to {
    invariant bounds.from <= from <= at and to <= at

    // The settled runs are behind `from`, and nothing later can extend them.
    invariant every run in runs { bounds.from <= run.from < run.to < from }
    invariant every run in runs { is_fair_cut(steps, run.to - 1, run.to) }
    invariant if from < at { terms.gain(steps[from]) > 0.0 }
    invariant if from < to { terms.sure_gain(steps[to - 1], toll) > 0.0 }
    invariant 0.0 <= debt <= toll

    // The step before `from` couldn't lower the toll, and the one before `to` gained something.
    invariant if from == at { debt == toll }
    invariant if bounds.from < from == at {
      is_too_weak(terms.sure_gain(steps[at - 1], toll), toll)
    }

    invariant if bounds.from < from < at { is_fair_cut(steps, from, from - 1) }
    invariant if from < to == at { debt == 0.0 }
    invariant if from < to < at { is_fair_cut(steps, to - 1, to) }

    proof if at > 0 {
      gains_no_less(terms, steps[at - 1], steps[at], toll)
      gains_no_less(terms, steps[at], steps[at - 1], toll)
      less_is_too_weak(terms.sure_gain(steps[at - 1], toll), terms.sure_gain(steps[at], toll), toll)
    }

    debt -= terms.sure_gain(steps[at], toll)
    if debt < 0.0 {
      to = at + 1
      debt = 0.0
    } else if debt >= toll {
      // Starting afresh would now be as cheap as carrying on.
      if from < to { runs.push(Run { from, to }) }
      from = at + 1
      debt = toll
    }
  }

  if from < to { runs.push(Run { from, to }) }
  runs
}
