// Compares the package with Kleinberg's automaton as the paper gives it: one Viterbi search over
// all the levels at once. The model calls nothing of the package's.

import bursts { Batch, Options, Outline, in_batches, in_times }
import random

// `fits[step][level]` is the negative log-likelihood of a gap or batch at a level.
data Automaton { fits: List<List<F64>>, price: F64 }

fn Automaton.move_cost(self, from: Int, to: Int) -> F64 {
  if to > from { F64(to - from) * @price * F64(@fits.size).ln() } else { 0.0 }
}

fn Automaton.cost_of(self, levels: [Int]) -> F64 {
  var cost = 0.0, previous = 0
  for at, level in levels {
    cost += @move_cost(previous, level) + @fits[at][level]
    previous = level
  }

  cost
}

fn Automaton.least_cost(self) -> F64 {
  var costs: List<F64> = [0.0]
  for row in @fits {
    costs = List.filled_by(
      row.size,
      to => row[to] + least(List.filled_by(costs.size, from => costs[from] + @move_cost(from, to))),
    )
  }

  least(costs)
}

fn least(costs: [F64]) -> F64 { costs.min() else panic("there's always a level 0") }

// Returns (from, level, to) for every longest run of steps at a level or above, in outline order.
fn runs_in(levels: [Int]) -> List<(Int, Int, Int)> {
  var runs = List<(Int, Int, Int)>()
  for from, height in levels {
    before = if from == 0 { 0 } else { levels[from - 1] }
    for level in before + 1..=height {
      var to = from
      while to < levels.size and levels[to] >= level { to += 1 }
      runs.push((from, level, to))
    }
  }

  runs
}

// `extra` is how many more items than steps a burst has.
fn expect_agreement(outline: Outline, model: Automaton, extra: Int) {
  expect outline.levels.size == model.fits.size
  expect model.cost_of(outline.levels).is_near(model.least_cost(), 1e-7)

  runs = runs_in(outline.levels)
  expect outline.bursts.size == runs.size
  for at, burst in outline.bursts {
    (from, level, to) = runs[at]
    expect burst.level == level and burst.first == from and burst.last == to - 1 + extra

    var weight = 0.0
    for row in model.fits[from..to] { weight += row[level - 1] - row[level] }
    expect burst.strength.is_near(weight, 1e-7)
  }
}

fn automaton_for_gaps(gaps: [F64], options: Options) -> Automaton {
  if gaps.is_empty() { return Automaton { fits: [], price: options.price } }
  var total = 0.0
  for gap in gaps { total += gap }

  // The paper shows that no optimum needs more levels than this.
  top = Int((1.0 + (total / least(gaps)).ln() / options.scale.ln()).ceil())
  fits = gaps.map(gap => List.filled_by(top + 1, level => {
    rate = F64(gaps.size) / total * options.scale.pow(F64(level))
    rate * gap - rate.ln()
  }))

  Automaton { fits, price: options.price }
}

// The binomial coefficient is left out, since it's the same at every level.
fn automaton_for_batches(batches: [Batch], options: Options) -> Automaton {
  matching = F64(batches.sum(batch => batch.matching))
  total = F64(batches.sum(batch => batch.total))
  var shares: List<F64> = [matching / total]
  while matching > 0.0 and matching * options.scale.pow(F64(shares.size)) <= total {
    shares.push(matching * options.scale.pow(F64(shares.size)) / total)
  }

  fits = batches.map(batch => shares.map(share => {
    surprise(batch.matching, share) + surprise(batch.total - batch.matching, 1.0 - share)
  }))

  Automaton { fits, price: options.price }
}

fn surprise(count: Int, chance: F64) -> F64 {
  if count == 0 { 0.0 } else { -F64(count) * chance.ln() }
}

type Few = List<u8> where it.size <= 24

fn options_from(pick: u8) -> Options {
  Options { scale: [2.0, 1.5, 3.0][pick % 3], price: [1.0, 0.0, 0.3, 2.0][pick % 4] }
}

test "the levels of distinct times cost the least" (sizes: Few, pick: u8) {
  gaps = sizes.flat_map(size => List.filled(1 + Int(size / 64), Int(3).pow(size % 6)))
  times = List.filled_by(gaps.size + 1, at => gaps[..at].sum())
  options = options_from(pick)
  model = automaton_for_gaps(gaps.map(gap => F64(gap)), options)
  expect_agreement(in_times(times, options), model, 1)
}

test "so do those of simultaneous events, once they're spread out" (sizes: Few, pick: u8) {
  var times = List<Int>(), instants = List<F64>(), time = 0
  for size in sizes {
    crowd = 1 + Int(size % 5)
    time += 1 + Int(size / 16)
    times.grow_by(crowd, time)
    for place in 1..=crowd { instants.push(F64(time) + F64(place) / F64(crowd + 1)) }
  }

  // The same number of events in every tick are evenly spaced.
  is_steady = sizes.all(size => size % 5 == sizes[0] % 5)
    and (times.last() else 0) - (times.first() else 0) == sizes.size - 1

  gaps = List.filled_by(max(times.size - 1, 0), at => {
    if is_steady { 1.0 } else { instants[at + 1] - instants[at] }
  })

  options = options_from(pick)
  expect_agreement(in_times(times, options), automaton_for_gaps(gaps, options), 1)
}

// Few enough that gaps of up to 2^61 fit in an Int's range.
type Seven = List<u8> where it.size <= 7

test "so do those of times that are spread over an Int's range" (sizes: Seven, pick: u8) {
  gaps = sizes.map(size => 1 << [0, 1, 20, 40, 59, 60, 61, Int(size / 8)][size % 8])
  var times: List<Int> = [Int.min_value()]
  for at, gap in gaps { times.push(times[at] + gap) }

  options = options_from(pick)
  model = automaton_for_gaps(gaps.map(gap => F64(gap)), options)
  expect_agreement(in_times(times, options), model, 1)
}

test "the levels of batches cost the least" (sizes: Few, pick: u8) {
  batches = sizes.map(size => {
    total = [0, 4, 30, 200][size / 64]
    Batch { matching: total >> (size % 7), total }
  })

  options = options_from(pick)
  expect_agreement(in_batches(batches, options), automaton_for_batches(batches, options), 0)
}

// Returns a level for each of 400 steps, which wanders from 0 to 5 and stays for a while at each.
fn wandering_levels(edit rng: random.Rng) -> List<Int> {
  var level = 0, levels = List<Int>()
  for _ in 0..400 {
    if rng.below(12) == 0 { level = (level + rng.below(5) - 2).clamp(0, 5) }
    levels.push(level)
  }

  levels
}

fn random_options(edit rng: random.Rng) -> Options {
  Options { scale: 1.3 + 5.0 * rng.float().powi(3), price: 2.0 * rng.float() }
}

test "the levels of a long, noisy stream of times cost the least" (seed: u16) {
  var rng = random.new(seed)
  gaps = wandering_levels(edit rng).map(level => 1 + rng.below(1000 >> level))
  times = List.filled_by(gaps.size + 1, at => gaps[..at].sum())
  options = random_options(edit rng)
  model = automaton_for_gaps(gaps.map(gap => F64(gap)), options)
  expect_agreement(in_times(times, options), model, 1)
}

test "so do those of a long, noisy stream of batches" (seed: u16) {
  var rng = random.new(seed)
  batches = wandering_levels(edit rng).map(level => {
    total = rng.below(300)
    Batch { matching: rng.below(1 + (total >> (5 - level))), total }
  })

  options = random_options(edit rng)
  expect_agreement(in_batches(batches, options), automaton_for_batches(batches, options), 0)
}
