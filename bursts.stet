// Finds nested periods of unusually frequent events, by the method of Jon Kleinberg's "Bursty and
// Hierarchical Structure in Streams" (2002).

pub module

must only panic explicitly

part background, proofs/background, proofs/units

import ./fit/activity
import ./fit/floats { huge_from, to_float }
import ./fit/gaps
import ./fit/nesting
import ./fit/ordering { offsets_from_earliest, positions, time_order }
import ./fit/runs { Step, toll_for }
import ./fit/shares
import ./fit/timeline { Place, Segment, Timeline }
import ./fit/units

pub type Scale = F64 where it > 1.0 and it.is_finite()
pub type Price = F64 where it >= 0.0 and it.is_finite()

// This isn't an alias of `units.Unit`, since other languages can't take a private module's type.
pub type Unit = Int where it >= 1

pub data Options {
  // Each level is this many times as intense as the one below. It's Kleinberg's s. Halving its
  // distance from 1 about doubles the number of levels, and the work.
  scale: Scale = 2.0,

  // Stepping up a level costs this times ln(n), for n gaps or batches. It's Kleinberg's gamma.
  // Raise it to get fewer bursts.
  price: Price = 1.0,

  // Bursts of events start and end on whole units of this many ticks, counted from time 0. It
  // doesn't change which bursts are found, and batches ignore it.
  unit: Unit = 1,
}

// Of the `total` items that arrived together, `matching` were of the kind that's being tracked.
pub data Batch { matching: Int, total: Int }

// The batch at this position doesn't have `0 <= matching <= total`.
pub data InvalidBatch { position: Size }

InvalidBatch is Shown {
  fn text(self) -> Text {
    "the batch at position {@position} needs a matching count from 0 to its total"
  }
}

// A longest stretch whose gaps or batches are all at `level` or above.
pub data Burst {
  // The outermost bursts are at level 1.
  level: Size,

  // The position in `Outline.bursts` of the burst around this one, or none at level 1.
  parent: Size?,

  // The times of its first and last events, or the positions of its first and last batches. Times
  // are rounded outward to `Options.unit`, except where that would reach another burst.
  start: Int,
  end: Int,

  // Its items are `Outline.order[first..=last]`, which `Outline.items` returns.
  first: Size,
  last: Size,

  // How much better its level fits it than the level below does, as the natural logarithm of the
  // ratio of their likelihoods. It's Kleinberg's weight.
  strength: F64,
}

// The burst isn't one of those that the outline lists.
pub data InvalidBurst {}

InvalidBurst is Shown {
  fn text(self) -> Text { "the burst isn't one of this outline's" }
}

// Every burst has some items. That's a `where`, since an importer can't use a type's claim to prove
// a guard.
pub type Outline {
  // Each burst is followed by those inside it, and then by later ones.
  pub readonly bursts: List<Burst>,

  // The level of each gap or batch, in time order. It's 0 outside all bursts.
  pub readonly levels: List<Int>,

  // The positions of all the events or batches in the list that was searched, in time order.
  pub readonly order: List<Size>,

  // The scale that the search was given.
  pub readonly scale: Scale,

  // A burst's position in `bursts` is its level plus the entry for its first item, so `items` needs
  // no search.
  index: List<nesting.Offset>,
} where bursts.all(burst => burst.first <= burst.last < order.size)
  claim every burst in @bursts { burst.start <= burst.end }

  // A strength is never NaN or infinite, so any two can be compared.
  claim every burst in @bursts { burst.strength > 0.0 and burst.strength.is_finite() }

  // Every burst lies wholly inside one at the level below.
  claim every burst in @bursts {
    if burst.parent is some(at) {
      at < @bursts.size
        and burst.level > 1
        and @bursts[at].level == burst.level - 1
        and is_inside(burst, @bursts[at])
    } else {
      burst.level == 1
    }
  }

  // A burst is listed after those around it, and those that end before it starts. It overlaps no
  // others, and so none at its own level.
  claim every j in 0..@bursts.size {
    every i in 0..j {
      is_before(@bursts[i], @bursts[j])
        or (@bursts[i].level < @bursts[j].level and is_inside(@bursts[j], @bursts[i]))
    }
  }

  // The levels and the bursts say the same thing, so either can be worked out from the other.
  claim levels_agree(@levels, @bursts, @order.size - @levels.size)
  claim every burst in @bursts { is_longest(burst, @levels, @order.size - @levels.size) }

  claim every at, burst in @bursts { @index.get(burst.first) == at - burst.level }

// The index is private, so importers couldn't compare outlines without this.
pub Outline is Equal

// True if `levels` gives each gap or batch the level of the highest burst that has it, or else 0.
// A burst has `extra` more items than it has gaps or batches.
spec fn levels_agree(levels: [Int], bursts: [Burst], extra: Int) -> Bool {
  every at, level in levels {
    (level == 0 or any burst in bursts { has_step(burst, at, extra) and burst.level == level })
      and every burst in bursts {
        if has_step(burst, at, extra) { burst.level <= level }
      }
  }
}

// True if the gaps or batches on either side of the burst are at a lower level.
spec fn is_longest(burst: Burst, levels: [Int], extra: Int) -> Bool {
  (levels.get(burst.first - 1) else 0) < burst.level
    and (levels.get(burst.last + 1 - extra) else 0) < burst.level
}

spec fn has_step(burst: Burst, at: Int, extra: Int) -> Bool {
  burst.first <= at and at + extra <= burst.last
}

spec fn is_inside(inner: Burst, outer: Burst) -> Bool {
  outer.first <= inner.first
    and inner.last <= outer.last
    and outer.start <= inner.start
    and inner.end <= outer.end
}

spec fn is_before(a: Burst, b: Burst) -> Bool { a.last < b.first and a.end < b.start }

// Returns the positions of a burst's events or batches in the list that was searched, in time
// order. It fails unless the burst equals one of this outline's, in every field.
pub fn Outline.items(self, burst: Burst) -> [Size] fails InvalidBurst {
  claim succeeds == @bursts.has(burst)
  claim if succeeds {
    result.size == burst.last - burst.first + 1
      and every at in burst.first..=burst.last { result[at - burst.first] == @order[at] }
  }

  offset = @index.get(burst.first) else fail InvalidBurst {}
  if @bursts.get(offset + burst.level) != burst { fail InvalidBurst {} }
  @order[burst.first..=burst.last]
}

// True if the order has every event once, by time, with simultaneous ones as they were given.
spec fn is_time_order(order: [Size], times: [Int]) -> Bool {
  order.size == times.size
    and times.size <= Size.max_items()
    and is_permutation(order, positions(times.size))
    and every at in order { at < times.size }
    and every j in 0..times.size {
      every i in 0..j {
        times[order[i]] < times[order[j]]
          or (times[order[i]] == times[order[j]] and order[i] < order[j])
      }
    }
}

// True if the burst has every event from the time of its first to that of its last, so it doesn't
// split simultaneous events, and they all lie from its start to its end. With a unit of 1, it
// starts and ends with them.
spec fn has_its_events(burst: Burst, order: [Size], times: [Int], unit: Unit) -> Bool {
  burst.first <= burst.last < order.size
    and every at in order { at < times.size }
    and burst.start <= times[order[burst.first]]
    and burst.end >= times[order[burst.last]]
    and if unit == 1 {
      burst.start == times[order[burst.first]] and burst.end == times[order[burst.last]]
    }
    and every at in 0..order.size {
      (burst.first <= at <= burst.last)
        == (times[order[burst.first]] <= times[order[at]] <= times[order[burst.last]])
    }
}

spec fn is_evenly_spaced(times: [Int], order: [Size]) -> Bool {
  in_order = order.map(at => times.get(at) else 0)
  every at in 1..in_order.size { in_order[at] - in_order[at - 1] == in_order[1] - in_order[0] }
}

// Finds the bursts among events that happened at these times, which may be in any order.
//
// Give the times in the ticks that their clock resolves. Events that have the same time are taken
// to be spread evenly across that one tick.
pub fn in_times(times: [Int], options: Options = Options {}) -> Outline {
  claim result.scale == options.scale
  claim is_time_order(result.order, times)
  claim every burst in result.bursts { has_its_events(burst, result.order, times, options.unit) }
  claim result.levels.size == max(times.size - 1, 0)

  // A clump that can't pay the price of stepping up isn't a burst.
  claim every burst in result.bursts {
    burst.strength > options.price * F64(result.levels.size).ln()
  }

  // The search ends, since there's a level that no gap is short enough to reach.
  claim terminates
  claim every burst in result.bursts { burst.level <= huge_from(options.scale) }

  // Evenly spaced events produce no bursts.
  claim if is_evenly_spaced(times, result.order) { result.bursts.is_empty() }

  offsets = offsets_from_earliest(times)
  order = time_order(offsets)
  sorted = order.map(at => offsets[at])
  gap_count = max(times.size - 1, 0)
  spans = gaps.spans_between(sorted, options.scale, toll_for(gap_count, options.price))
  outline_of_events(times, order, spans, options.scale).in_units(options.unit)
}

// Finds the bursts among events that happened at these times, which may be in any order. A gap's
// length is the background's activity between its events, so a burst is a stretch in which the
// events outpace the background.
pub fn in_times_against(
  times: [Int],
  background: Background,
  options: Options = Options {},
) -> Outline fails InvalidTime {
  claim fails == any time in times { not background.is_active_at(time) }

  // A refusal names the first time that has no activity.
  claim if fails InvalidTime { position } {
    position < times.size
      and not background.is_active_at(times[position])
      and every time in times[..position] { background.is_active_at(time) }
  }

  claim if succeeds { result.scale == options.scale }
  claim if succeeds {
    is_time_order(result.order, times)
      and every burst in result.bursts { has_its_events(burst, result.order, times, options.unit) }
      and result.levels.size == max(times.size - 1, 0)
  }

  claim if succeeds and times.size < 2 { result.bursts.is_empty() }

  // A clump that can't pay the price of stepping up isn't a burst.
  claim if succeeds {
    every burst in result.bursts { burst.strength > options.price * F64(times.size + 1).ln() }
  }

  // The search ends, since there's a level that no gap is short enough to reach.
  claim terminates
  claim if succeeds {
    every burst in result.bursts { burst.level <= 2 * huge_from(options.scale) }
  }

  // Events whose count in every tick is in proportion to its activity produce no bursts.
  claim if succeeds and background.is_matched_by(times) { result.bursts.is_empty() }

  places = background.places_of(times)
  order = time_order(places.map(place => place.tick))
  sorted = order.map(at => places[at])
  proof if background.is_matched_by(times) { proportion_is_kept(background, times, order, sorted) }

  // The stretches before the first event and after the last count toward the price.
  toll = toll_for(times.size + 1, options.price)
  spans = activity.spans_against(sorted, background.timeline, options.scale, toll)
  outline_of_events(times, order, spans, options.scale).in_units(options.unit)
}

// `order` puts the times in order, and the spans are of the gaps between them.
fn outline_of_events(
  times: [Int],
  take order: List<Size>,
  spans: [nesting.Span],
  scale: Scale,
) -> Outline {
  proved require is_time_order(order, times)
  proved require nesting.is_outline(spans, max(times.size - 1, 0), 0.0)
  proved require every span in spans {
    (span.from == 0 or times[order[span.from - 1]] < times[order[span.from]])
      and (span.to == times.size - 1 or times[order[span.to]] < times[order[span.to + 1]])
  }

  claim result.scale == scale
  claim result.order == old order and result.levels.size == max(times.size - 1, 0)
  claim every burst in result.bursts { has_its_events(burst, result.order, times, unit: 1) }
  claim result.bursts.size == spans.size and every at, burst in result.bursts {
    burst.level == spans[at].level and burst.strength == spans[at].strength
  }

  prove every span in spans {
    every at in 0..times.size {
      (span.from <= at <= span.to)
        == (times[order[span.from]] <= times[order[at]] <= times[order[span.to]])
    }
  }

  // Gap i lies between events i and i + 1, so a burst has one more event than it has gaps.
  bursts = spans.map(span => Burst {
    level: span.level,
    parent: span.parent,
    start: times[order[span.from]],
    end: times[order[span.to]],
    first: span.from,
    last: span.to,
    strength: span.strength,
  })

  // allow(slow-guard): it's one more pass over the bursts
  Outline {
    bursts,
    levels: nesting.levels_of(spans, max(times.size - 1, 0)),
    order,
    scale,
    index: nesting.index_of(spans),
  }
}

// What a burst's start and end become in whole units, if it's one of `bursts`.
spec fn start_in_units(burst: Burst, bursts: [Burst], unit: Unit) -> Int {
  opening = units.opening(burst.start, unit)
  if any other in bursts { opening <= other.end < burst.start } { burst.start } else { opening }
}

spec fn end_in_units(burst: Burst, bursts: [Burst], unit: Unit) -> Int {
  closing = units.closing(burst.end, unit)
  if any other in bursts { burst.end < other.start <= closing } { burst.end } else { closing }
}

// True if the outlines only differ in that the bursts of `rounded` start and end in whole units.
internal spec fn is_in_units(rounded: Outline, exact: Outline, unit: Unit) -> Bool {
  rounded.order == exact.order
    and rounded.levels == exact.levels
    and rounded.scale == exact.scale
    and rounded.bursts.size == exact.bursts.size
    and every at, burst in rounded.bursts {
      identical(burst, Burst { ..exact.bursts[at], start: burst.start, end: burst.end })
        and burst.start == start_in_units(exact.bursts[at], exact.bursts, unit)
        and burst.end == end_in_units(exact.bursts[at], exact.bursts, unit)
    }
}

// Rounds each burst's start and end outward to whole units. If one burst ends and another starts in
// the same unit, that end and that start stay where they are, or else the two would overlap.
fn Outline.in_units(take self, unit: Unit) -> Outline {
  claim is_in_units(result, old self, unit)
  claim every at, burst in (old self).bursts {
    result.bursts[at].start <= burst.start and burst.end <= result.bursts[at].end
  }

  claim if unit == 1 { identical(result, old self) }

  if unit == 1 { return self }

  // An outline lists its bursts by their starts.
  starts = @bursts.map(burst => burst.start)
  ends = @bursts.map(burst => burst.end).sorted()
  bursts = @bursts.map(burst => Burst {
    ..burst,
    start: units.rounded_start(burst.start, ends, unit),
    end: units.rounded_end(burst.end, starts, unit),
  })

  proof each_start_is_rounded(bursts, @bursts, ends, unit)
  proof each_end_is_rounded(bursts, @bursts, starts, unit)
  prove every i, a in @bursts {
    every j, b in @bursts {
      (if is_inside(b, a) { is_inside(bursts[j], bursts[i]) })
        and (if is_before(a, b) { is_before(bursts[i], bursts[j]) })
    }
  } by {
    rounding_keeps_order(a, b, @bursts, unit)
  }

  // allow(slow-guard): it's one more pass over the bursts
  Outline { ..self, bursts }
}

// An empty batch counts as having any share.
spec fn is_one_share(batches: [Batch]) -> Bool {
  every a in batches {
    every b in batches { a.matching * b.total == b.matching * a.total }
  }
}

// Finds the bursts among batches, which are in time order. A burst is a stretch in which a larger
// share of the items match. No level's share is over 1, so if half of all the items match or more,
// use a scale below 2, for this key and for any that it's ranked with.
pub fn in_batches(batches: [Batch], options: Options = Options {}) -> Outline fails InvalidBatch {
  claim fails == any batch in batches { batch.matching < 0 or batch.matching > batch.total }

  // A refusal names the first impossible batch.
  claim if fails InvalidBatch { position } {
    position < batches.size
      and (batches[position].matching < 0 or batches[position].matching > batches[position].total)
      and every batch in batches[..position] { 0 <= batch.matching <= batch.total }
  }

  claim if succeeds { result.scale == options.scale }
  claim if succeeds {
    result.order == positions(batches.size)
      and result.levels.size == batches.size
      and every burst in result.bursts { burst.start == burst.first and burst.end == burst.last }
  }

  // A clump that can't pay the price of stepping up isn't a burst.
  claim if succeeds {
    every burst in result.bursts { burst.strength > options.price * F64(batches.size).ln() }
  }

  // The search ends, since there's a level whose share would be over 1.
  claim terminates
  claim if succeeds {
    every burst in result.bursts { burst.level <= huge_from(options.scale) }
  }

  // Batches that all have the same share produce no bursts, whatever their sizes.
  claim if succeeds and is_one_share(batches) { result.bursts.is_empty() }

  // A burst never starts or ends with a batch in which nothing matches, such as an empty one.
  claim if succeeds {
    every burst in result.bursts {
      batches[burst.first].matching > 0 and batches[burst.last].matching > 0
    }
  }

  if batches.find_where(batch => not (0 <= batch.matching <= batch.total)) is some(position) {
    fail InvalidBatch { position }
  }

  steps = batches.map(batch => Step {
    hits: to_float(u64(batch.matching)),
    exposure: to_float(u64(batch.total - batch.matching)),
  })

  // Equal shares are compared exactly, so that their having no bursts doesn't rest on any rounding.
  spans = if has_one_share(batches) {
    List<nesting.Span>()
  } else {
    hits = batches.sum(batch => i128(batch.matching))
    exposure = batches.sum(batch => i128(batch.total - batch.matching))
    shares.spans_among(steps, hits, exposure, options.scale, toll_for(steps.size, options.price))
  }

  bursts = spans.map(span => Burst {
    level: span.level,
    parent: span.parent,
    start: span.from,
    end: span.to - 1,
    first: span.from,
    last: span.to - 1,
    strength: span.strength,
  })

  // allow(slow-guard): it's one more pass over the bursts
  Outline {
    bursts,
    levels: nesting.levels_of(spans, steps.size),
    order: positions(steps.size),
    scale: options.scale,
    index: nesting.index_of(spans),
  }
}

fn has_one_share(batches: [Batch]) -> Bool {
  proved require every batch in batches { 0 <= batch.matching <= batch.total }

  claim result == is_one_share(batches)

  first = batches.first_where(batch => batch.total > 0) else return true
  batches.all(batch => i128(batch.matching) * first.total == i128(first.matching) * batch.total)
}

pub data Ranked<K: Owned> { key: K, burst: Burst }

// The outline at this position, in the map's order, wasn't made with the first one's scale.
pub data MixedScales { position: Size }

MixedScales is Shown {
  fn text(self) -> Text {
    "the outline at position {@position} wasn't made with the same scale as the first"
  }
}

// Returns all the keys' bursts at one level, strongest first. Those of equal strength are in the
// map's order, and then in time order. Strengths at different scales can't be compared, so it fails
// unless all the outlines have the same one.
pub fn rank<K: Key + Copy + Owned>(outlines: Map<K, Outline>, level: Size = 1) -> List<Ranked<K>>
    fails MixedScales {
  spec entries = outlines.entry_list()
  spec listed = entries.flat_map(each => {
    each.value.bursts
      .filter(burst => burst.level == level)
      .map(burst => Ranked { key: each.key, burst })
  })

  claim terminates

  // A ranking never mixes scales, and nothing else stops one.
  claim succeeds == every a in entries {
    every b in entries { a.value.scale == b.value.scale }
  }

  // A refusal names the first outline whose scale isn't the first one's.
  claim if fails MixedScales { position } {
    position < entries.size
      and entries[position].value.scale != entries[0].value.scale
      and every each in entries[..position] { each.value.scale == entries[0].value.scale }
  }

  claim if succeeds {
    every j in 0..result.size {
      every i in 0..j { result[i].burst.strength >= result[j].burst.strength }
    }
  }

  claim if succeeds { is_permutation(result, listed) }

  scales = outlines.map((_, outline) => outline.scale)
  if scales.find_where(scale => scale != scales[0]) is some(position) {
    fail MixedScales { position }
  }

  var ranking = List<Ranked<K>>()
  for key, outline in outlines {
    // It's spelled out so that an importer's release doesn't have to search for it.
    invariant every entry in ranking { entry.burst.strength > 0.0 }

    at_level = outline.bursts.filter(burst => burst.level == level)
    ranking.append(at_level.map(burst => Ranked { key, burst }))
  }

  // An importer's release has a long search without this step.
  prove identical(ranking, listed)
  strongest_first(ranking)
}

fn strongest_first<K: Owned>(take ranking: List<Ranked<K>>) -> List<Ranked<K>> {
  proved require every entry in ranking { entry.burst.strength > 0.0 }

  claim is_permutation(result, old ranking)
  claim every j in 0..result.size {
    every i in 0..j { result[i].burst.strength >= result[j].burst.strength }
  }

  ranking.sort_by(entry => -entry.burst.strength)

  // An importer's release doesn't find the order without this step.
  prove every entry in ranking { entry.burst.strength > 0.0 }
  ranking
}
