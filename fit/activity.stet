// The model for event times against a background. It's the one in gaps.stet, with lengths that are
// measured in activity, and a mean that's taken over the whole background.

part proofs/activity

import ./crowds { crowd_sizes, spacing }
import ./floats { huge_from, to_float, wide_to_float }
import ./gaps { is_weighted_gap, terms_at }
import ./nesting { Span, is_outline, nest }
import ./runs { Step, Toll, is_no_worse, reward_for }
import ./timeline { Place, Segment, Timeline, is_earlier }

// True if these are places on the timeline, in order.
pub spec fn are_in_order(places: [Place], timeline: Timeline) -> Bool {
  every place in places { timeline.has(place) } and every j in 0..places.size {
    every i in 0..j { places[i].tick <= places[j].tick }
  }
}

// True if each tick has the same share of the events as it has of the activity.
pub spec fn is_in_proportion(ticks: [u64], timeline: Timeline) -> Bool {
  every segment in timeline.segments {
    every tick in segment.first..=segment.last { has_its_share(tick, segment, ticks, timeline) }
  }
}

pub spec fn has_its_share(tick: u64, segment: Segment, ticks: [u64], timeline: Timeline) -> Bool {
  segment.size() * ticks.count_of(tick) * timeline.total() == ticks.size * segment.activity
}

// Returns the spans of the gaps between events at these places, which are in order.
pub fn spans_against(places: [Place], timeline: Timeline, scale: F64, toll: Toll) -> List<Span> {
  require scale > 1.0, scale.is_finite()
  proved require are_in_order(places, timeline)

  claim is_outline(result, max(places.size - 1, 0), toll)
  claim every span in result { span.level <= 2 * huge_from(scale) }
  claim if is_in_proportion(places.map(place => place.tick), timeline) { result.is_empty() }

  // A span never starts or ends partway through a tick.
  claim every span in result {
    (span.from == 0 or places[span.from - 1].tick < places[span.from].tick)
      and (span.to == places.size - 1 or places[span.to].tick < places[span.to + 1].tick)
  }

  if places.size < 2 { return [] }

  // Ties are spread inside their ticks, which would make even a steady stream's gaps uneven.
  if keeps_pace(places.map(place => place.tick), timeline) { return [] }
  reward = reward_for(scale)
  nest(
    steps_between(places, timeline),
    toll,
    proof_only(2 * huge_from(scale)),
    level => terms_at(level, scale, reward),
  )
}

// A tick with no events ends the loop, so a long timeline doesn't make it longer.
fn keeps_pace(ticks: [u64], timeline: Timeline) -> Bool {
  require not ticks.is_empty()
  proved require ticks.is_sorted()

  claim result == is_in_proportion(ticks, timeline)

  for at, segment in timeline.segments {
    invariant every done in timeline.segments[..at] {
      every tick in done.first..=done.last { has_its_share(tick, done, ticks, timeline) }
    }

    for tick in segment.first..=segment.last {
      invariant every done in segment.first..tick { has_its_share(done, segment, ticks, timeline) }

      // If a product is too large for an i128, it's larger than the other side.
      scaled = (segment.size() * count_of(ticks, tick)).checked_mul(timeline.total())
      if scaled != i128(ticks.size) * segment.activity { return false }
    }
  }

  true
}

fn count_of(ticks: [u64], tick: u64) -> Int {
  proved require ticks.is_sorted()

  claim result == ticks.count_of(tick)

  from = ticks.partition_point(each => each < tick)
  to = ticks.partition_point(each => each <= tick)
  proof count_is_run_size(ticks, tick, from, to)
  to - from
}

// `crowd` is how many events share its tick.
data Event { tick: u64, segment: Segment, crowd: Size } where segment.first <= tick <= segment.last

spec fn may_follow(from: Event, to: Event) -> Bool {
  from == to
    or (from.segment == to.segment and from.tick < to.tick)
    or is_earlier(from.segment, to.segment)
}

// Returns a step for each gap. Its exposure is its length, in mean gaps.
fn steps_between(places: [Place], timeline: Timeline) -> List<Step> {
  proved require not places.is_empty() and are_in_order(places, timeline)

  claim result.size == places.size - 1
  claim every step in result { is_weighted_gap(step) }

  // A gap between simultaneous events is no longer than those on either side.
  claim every at in 1..result.size {
    (places[at - 1].tick != places[at].tick or is_no_worse(result[at - 1], result[at]))
      and (places[at].tick != places[at + 1].tick or is_no_worse(result[at], result[at - 1]))
  }

  gaps = gaps_between(events_at(places, timeline))

  // The events cut the whole background into one more stretch than there are events.
  mean = mean_gap(timeline.total(), places.size + 1)
  steps = List.filled_by(gaps.size, at => step_for(gaps[at], mean))
  prove every at in 1..gaps.size {
    (gaps[at - 1] > gaps[at] or is_no_worse(steps[at - 1], steps[at]))
      and (gaps[at] > gaps[at - 1] or is_no_worse(steps[at], steps[at - 1]))
  } by {
    // Either gap may be the shorter.
    shorter_is_no_worse(gaps[at - 1], gaps[at], mean)
    shorter_is_no_worse(gaps[at], gaps[at - 1], mean)
  }

  steps
}

// An amount of activity. The least is 1, shared by 2^64 ticks and then by a tick's events.
type Length = F64 where 4e-37 <= it <= 1e40
type Mean = F64 where 1e-17 <= it <= 1e35

fn mean_gap(total: i128, count: Size) -> Mean {
  proved require 0 < total <= i128(1) << 112, count > 0

  wide_to_float(total) / F64(count)
}

fn step_for(gap: Length, mean: Mean) -> Step {
  claim is_weighted_gap(result)

  Step { hits: 1.0, exposure: gap / mean }
}

fn events_at(places: [Place], timeline: Timeline) -> List<Event> {
  proved require are_in_order(places, timeline)

  claim result.size == places.size and every at, event in result { event.tick == places[at].tick }
  claim every at in 1..result.size { may_follow(result[at - 1], result[at]) }

  crowds = crowd_sizes(places.map(place => place.tick))
  List.filled_by(places.size, at => Event {
    tick: places[at].tick,
    segment: timeline.segments[places[at].segment],
    crowd: crowds[at],
  })
}

fn gaps_between(events: [Event]) -> List<Length> {
  proved require not events.is_empty()
  proved require every at in 1..events.size { may_follow(events[at - 1], events[at]) }

  claim result.size == events.size - 1
  claim every at in 1..result.size {
    (events[at - 1].tick != events[at].tick or result[at - 1] <= result[at])
      and (events[at].tick != events[at + 1].tick or result[at] <= result[at - 1])
  }

  List.filled_by(events.size - 1, at => gap_length(events[at], events[at + 1]))
}

// Returns the activity between one event and the next.
//
// It's a sum of parts that are each worked out from exact differences. Subtracting two running
// totals as floats would lose a short gap that comes after a great deal of activity.
fn gap_length(from: Event, to: Event) -> Length {
  proved require may_follow(from, to)

  claim result >= part_of_tick(from)
  claim if from.tick == to.tick { result == part_of_tick(from) } else { result >= part_of_tick(to) }

  if from.tick == to.tick { return part_of_tick(from) }
  whole_ticks_between(from, to) + (part_of_tick(from) + part_of_tick(to))
}

// The activity between a tick's events, and from its edges to the first and the last.
fn part_of_tick(event: Event) -> F64 {
  claim 4e-37 <= result <= 3e19

  per_tick(event.segment) * spacing(event.crowd)
}

// Returns the activity in the ticks after that of `from`, and before that of `to`.
fn whole_ticks_between(from: Event, to: Event) -> F64 {
  proved require may_follow(from, to) and from.tick != to.tick

  claim 0.0 <= result <= 5e39

  if to.tick <= from.segment.last { return activity_in(to.tick - from.tick - 1, from.segment) }
  activity_in(from.segment.last - from.tick, from.segment)
    + wide_to_float(to.segment.before - from.segment.before - from.segment.activity)
    + activity_in(to.tick - to.segment.first, to.segment)
}

fn activity_in(tick_count: u64, segment: Segment) -> F64 {
  claim 0.0 <= result <= 1e39

  per_tick(segment) * to_float(tick_count)
}

fn per_tick(segment: Segment) -> F64 {
  claim 4.5e-20 <= result <= 2.5e19

  to_float(u64(segment.activity)) / (to_float(segment.last - segment.first) + 1.0)
}
