// Compares the package with Kleinberg's automaton as the paper gives it: one Viterbi search over
// all the levels at once. The model calls nothing of the package's.

import big { Integer }
import bursts {
  Background, Batch, Burst, Options, Outline, Period, in_batches, in_times, in_times_against,
}
import random
import ./drawn { Stream, random_options, random_stream, random_unit }

// `fits[step][level]` is the negative log-likelihood of a gap or batch at a level.
// `n` is the number in the price.
data Automaton { fits: List<List<F64>>, price: F64, n: Int }

fn Automaton.move_cost(self, from: Int, to: Int) -> F64 {
  if to > from { F64(to - from) * @price * F64(@n).ln() } else { 0.0 }
}

fn Automaton.cost_of(self, levels: [Int]) -> F64 {
  var cost = 0.0, previous = 0
  for at, level in levels {
    cost += @move_cost(previous, level) + @fits[at][level]
    previous = level
  }

  cost
}

fn Automaton.least_cost(self) -> F64 {
  var costs: List<F64> = [0.0]
  for row in @fits {
    costs = List.filled_by(
      row.size,
      to => row[to] + least(List.filled_by(costs.size, from => costs[from] + @move_cost(from, to))),
    )
  }

  least(costs)
}

fn least(costs: [F64]) -> F64 { costs.min() else panic("there's always a level 0") }

// Returns (from, level, to) for every longest run of steps at a level or above, in outline order.
fn runs_in(levels: [Int]) -> List<(Int, Int, Int)> {
  var runs = List<(Int, Int, Int)>()
  for from, height in levels {
    before = if from == 0 { 0 } else { levels[from - 1] }
    for level in before + 1..=height {
      var to = from
      while to < levels.size and levels[to] >= level { to += 1 }
      runs.push((from, level, to))
    }
  }

  runs
}

// `extra` is how many more items than steps a burst has.
fn expect_agreement(outline: Outline, model: Automaton, extra: Int) {
  expect outline.levels.size == model.fits.size
  expect model.cost_of(outline.levels).is_near(model.least_cost(), 1e-7)

  runs = runs_in(outline.levels)
  expect outline.bursts.size == runs.size
  for at, burst in outline.bursts {
    (from, level, to) = runs[at]
    expect burst.level == level and burst.first == from and burst.last == to - 1 + extra

    var weight = 0.0
    for row in model.fits[from..to] { weight += row[level - 1] - row[level] }
    expect burst.strength.is_near(weight, 1e-7)
  }
}

fn automaton_for_gaps(gaps: [F64], options: Options) -> Automaton {
  automaton_for_stretches(gaps, gaps.size, gaps.sum(), options)
}

// The gaps are among `n` stretches, whose lengths add up to `total`.
fn automaton_for_stretches(gaps: [F64], n: Int, total: F64, options: Options) -> Automaton {
  if gaps.is_empty() { return Automaton { fits: [], price: options.price, n } }

  // The paper shows that no optimum needs more levels than this.
  top = Int((1.0 + (total / least(gaps)).ln() / options.scale.ln()).ceil())
  fits = gaps.map(gap => List.filled_by(top + 1, level => {
    rate = F64(n) / total * options.scale.pow(F64(level))
    rate * gap - rate.ln()
  }))

  Automaton { fits, price: options.price, n }
}

// The binomial coefficient is left out, since it's the same at every level.
fn automaton_for_batches(batches: [Batch], options: Options) -> Automaton {
  matching = F64(batches.sum(batch => batch.matching))
  total = F64(batches.sum(batch => batch.total))
  var shares: List<F64> = [matching / total]
  while matching > 0.0 and matching * options.scale.pow(F64(shares.size)) <= total {
    shares.push(matching * options.scale.pow(F64(shares.size)) / total)
  }

  fits = batches.map(batch => shares.map(share => {
    surprise(batch.matching, share) + surprise(batch.total - batch.matching, 1.0 - share)
  }))

  Automaton { fits, price: options.price, n: fits.size }
}

fn surprise(count: Int, chance: F64) -> F64 {
  if count == 0 { 0.0 } else { -F64(count) * chance.ln() }
}

type Few = List<u8> where it.size <= 24

fn options_from(pick: u8) -> Options {
  Options { scale: [2.0, 1.5, 3.0][pick % 3], price: [1.0, 0.0, 0.3, 2.0][pick % 4] }
}

test "the levels of distinct times cost the least" (sizes: Few, pick: u8) {
  gaps = sizes.flat_map(size => List.filled(1 + Int(size / 64), Int(3).pow(size % 6)))
  times = List.filled_by(gaps.size + 1, at => gaps[..at].sum())
  options = options_from(pick)
  model = automaton_for_gaps(gaps.map(gap => F64(gap)), options)
  expect_agreement(in_times(times, options), model, 1)
}

test "the levels of simultaneous events cost the least, once spread out" (sizes: Few, pick: u8) {
  var times = List<Int>(), instants = List<F64>(), time = 0
  for size in sizes {
    crowd = 1 + Int(size % 5)
    time += 1 + Int(size / 16)
    times.grow_by(crowd, time)
    for place in 1..=crowd { instants.push(F64(time) + F64(place) / F64(crowd + 1)) }
  }

  // The same number of events in every tick are evenly spaced.
  is_steady = sizes.all(size => size % 5 == sizes[0] % 5)
    and (times.last() else 0) - (times.first() else 0) == sizes.size - 1

  gaps = List.filled_by(max(times.size - 1, 0), at => {
    if is_steady { 1.0 } else { instants[at + 1] - instants[at] }
  })

  options = options_from(pick)
  expect_agreement(in_times(times, options), automaton_for_gaps(gaps, options), 1)
}

// Few enough that gaps of up to 2^61 fit in an Int's range.
type Seven = List<u8> where it.size <= 7

test "the levels of times across an Int's range cost the least" (sizes: Seven, pick: u8) {
  gaps = sizes.map(size => 1 << [0, 1, 20, 40, 59, 60, 61, Int(size / 8)][size % 8])
  var times: List<Int> = [Int.min_value()]
  for at, gap in gaps { times.push(times[at] + gap) }

  options = options_from(pick)
  model = automaton_for_gaps(gaps.map(gap => F64(gap)), options)
  expect_agreement(in_times(times, options), model, 1)
}

test "the levels of batches cost the least" (sizes: Few, pick: u8) {
  batches = sizes.map(size => {
    total = [0, 4, 30, 200][size / 64]
    Batch { matching: total >> (size % 7), total }
  })

  options = options_from(pick)
  expect_agreement(in_batches(batches, options), automaton_for_batches(batches, options), 0)
}

// Returns a level for each of 400 steps, which wanders from 0 to 5 and stays for a while at each.
fn wandering_levels(edit rng: random.Rng) -> List<Int> {
  var level = 0, levels = List<Int>()
  for _ in 0..400 {
    if rng.below(12) == 0 { level = (level + rng.below(5) - 2).clamp(0, 5) }
    levels.push(level)
  }

  levels
}

test "the levels of a long, noisy stream of times cost the least" (seed: u16) {
  var rng = random.new(seed)
  gaps = wandering_levels(edit rng).map(level => 1 + rng.below(1000 >> level))
  times = List.filled_by(gaps.size + 1, at => gaps[..at].sum())
  options = random_options(edit rng)
  model = automaton_for_gaps(gaps.map(gap => F64(gap)), options)
  expect_agreement(in_times(times, options), model, 1)
}

test "the levels of a long, noisy stream of batches cost the least" (seed: u16) {
  var rng = random.new(seed)
  batches = wandering_levels(edit rng).map(level => {
    total = rng.below(300)
    Batch { matching: rng.below(1 + (total >> (5 - level))), total }
  })

  options = random_options(edit rng)
  expect_agreement(in_batches(batches, options), automaton_for_batches(batches, options), 0)
}

data Fraction { over: Integer, under: Integer }

fn Fraction.minus(self, other: Fraction) -> F64 {
  over = @over.mul(other.under).sub(other.over.mul(@under))
  over.divide_to_float(@under.mul(other.under)) else panic("it's finite")
}

fn size_of(period: Period) -> Integer { Integer.from_i128(i128(period.end) - period.start + 1) }

// Returns exactly how much activity came before event `at` of these times, which are in order.
fn activity_before(at: Int, times: [Int], periods: [Period]) -> Fraction {
  time = times[at]
  own = periods.first_where(period => period.start <= time <= period.end) else panic("it has one")
  earlier = periods.filter(period => period.end < time).sum(period => i128(period.activity))

  // The k events of a tick cut it into k + 1 equal parts.
  parts = times.count(other => other == time) + 1
  place = times[..=at].count(other => other == time)
  parts_before = Integer.from_i128((i128(time) - own.start) * parts + place)
  under = size_of(own).mul_int(parts)
  over = Integer.from_i128(earlier).mul(under).add(parts_before.mul_int(own.activity))
  Fraction { over, under }
}

// If the ticks that have events each have their share of them, none is left for the other ticks.
fn is_in_proportion(times: [Int], periods: [Period]) -> Bool {
  total = Integer.from_i128(periods.sum(period => i128(period.activity)))
  periods.all(period => times.filter(time => period.start <= time <= period.end).all(time => {
    total.mul(size_of(period)).mul_int(times.count(other => other == time))
      == Integer.from_int(period.activity).mul_int(times.size)
  }))
}

fn expect_agreement_against(stream: Stream, options: Options) {
  times = stream.times.sorted()
  total = F64(stream.periods.sum(period => i128(period.activity)))
  places = List.filled_by(times.size, at => activity_before(at, times, stream.periods))
  is_steady = is_in_proportion(times, stream.periods)
  gaps = List.filled_by(max(times.size - 1, 0), at => {
    if is_steady { total / F64(times.size) } else { places[at + 1].minus(places[at]) }
  })

  outline = in_times_against(stream.times, Background.new(stream.periods), options)
  expect_agreement(outline, automaton_for_stretches(gaps, times.size + 1, total, options), 1)
  expect outline.order.map(at => stream.times[at]) == times
  for burst in outline.bursts {
    expect burst.start == times[burst.first] and burst.end == times[burst.last]
  }
}

test "the levels of times against a background cost the least" (seed: u16) {
  var rng = random.new(seed)
  stream = random_stream(edit rng, bits: each(1, 4, 12))
  expect_agreement_against(stream, random_options(edit rng))
}

test "the levels cost the least against huge periods and activities" (seed: u16) {
  var rng = random.new(seed)
  stream = random_stream(edit rng, bits: 59)
  expect_agreement_against(stream, Options { scale: 8.0, price: rng.float() })
}

test "the levels cost the least against a period that has every time" {
  (low, top) = (Int.min_value(), Int.max_value())
  periods: List<Period> = [Period { start: low, end: top, activity: each(1, top) }]
  times: List<Int> = [low, low + 1, low + 2, 0, top - 1, top, top, top]
  expect_agreement_against(Stream { periods, times }, Options {})
}

test "the levels cost the least if a short gap comes after more activity than 64 bits hold" {
  top = Int.max_value()
  periods = List.filled_by(1024, at => Period { start: at, end: at, activity: top }) + [
    Period { start: 1024, end: top - 1, activity: 1 },
    Period { start: top, end: top, activity: 1 },
  ]

  times: List<Int> = [3, top - 9, top - 5, top - 4, top - 4, top - 4, top - 1, top]
  expect_agreement_against(Stream { periods, times }, Options {})

  // That's higher than any level that times can reach without a background.
  expect in_times_against(times, Background.new(periods)).levels.max() == 131
}

// Returns the first tick of the unit that a time is in, even if that doesn't fit in an Int.
fn unit_start(time: Int, unit: Int) -> i128 {
  toward_zero = i128(time / unit) * unit
  if toward_zero > time { toward_zero - unit } else { toward_zero }
}

// `exact` are the bursts for a unit of 1.
fn in_whole_units(exact: [Burst], unit: Int) -> List<Burst> {
  exact.map(burst => {
    opening = unit_start(burst.start, unit)
    closing = unit_start(burst.end, unit)
    meets_earlier =
      exact.any(other => other.last < burst.first and unit_start(other.end, unit) == opening)
    meets_later =
      exact.any(other => other.first > burst.last and unit_start(other.start, unit) == closing)

    Burst {
      ..burst,
      start: if meets_earlier { burst.start } else { Int(max(opening, Int.min_value())) },
      end: if meets_later { burst.end } else { Int(min(closing + unit - 1, Int.max_value())) },
    }
  })
}

test "a unit rounds the starts and ends, and changes nothing else" (seed: u16) {
  var rng = random.new(seed)
  bits = each(4, 12, 59)
  stream = random_stream(edit rng, bits)
  background = Background.new(stream.periods)
  options = random_options(edit rng)
  in_units = Options { ..options, unit: random_unit(edit rng, bits) }
  for (exact, rounded) in [
    (in_times(stream.times, options), in_times(stream.times, in_units)),
    (
      in_times_against(stream.times, background, options),
      in_times_against(stream.times, background, in_units),
    ),
  ] {
    expect rounded.order == exact.order and rounded.levels == exact.levels
    expect rounded.bursts == in_whole_units(exact.bursts, in_units.unit)
  }
}
