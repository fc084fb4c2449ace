// Measures the gaps between events in a background's activity. Their mean is taken over the whole
// background.

part proofs/activity

import ./crowds { crowd_sizes, spacing }
import ./floats { huge_from, power, to_float, two_to_the_256, wide_to_float }
import ./gaps { Length, Mean, is_too_long, spans_of }
import ./nesting { Level, Span, is_outline }
import ./runs { Toll }
import ./timeline { Place, Segment, Timeline, is_earlier }

// True if these are places on the timeline, in order.
pub spec fn are_in_order(places: [Place], timeline: Timeline) -> Bool {
  every place in places { timeline.has(place) } and every j in 0..places.size {
    every i in 0..j { places[i].tick <= places[j].tick }
  }
}

// True if each tick has the same share of the events as it has of the activity.
pub spec fn is_in_proportion(ticks: [u64], timeline: Timeline) -> Bool {
  every segment in timeline.segments {
    every tick in segment.first..=segment.last { has_its_share(tick, segment, ticks, timeline) }
  }
}

pub spec fn has_its_share(tick: u64, segment: Segment, ticks: [u64], timeline: Timeline) -> Bool {
  segment.size() * ticks.count_of(tick) * timeline.total() == ticks.size * segment.activity
}

// Returns the spans of the gaps between events at these places, which are in order.
pub fn spans_against(places: [Place], timeline: Timeline, scale: F64, toll: Toll) -> List<Span> {
  require scale > 1.0, scale.is_finite()
  proved require are_in_order(places, timeline)

  claim is_outline(result, max(places.size - 1, 0), toll)
  claim every span in result { span.level <= 2 * huge_from(scale) }
  claim if is_in_proportion(places.map(place => place.tick), timeline) { result.is_empty() }

  // A span never starts or ends partway through a tick.
  claim every span in result {
    (span.from == 0 or places[span.from - 1].tick < places[span.from].tick)
      and (span.to == places.size - 1 or places[span.to].tick < places[span.to + 1].tick)
  }

  if places.size < 2 { return [] }

  // Ties are spread inside their ticks, which would make even a steady stream's gaps uneven.
  if keeps_pace(places.map(place => place.tick), timeline) { return [] }
  gaps = gaps_between(events_at(places, timeline))

  // The events cut the whole background into one more stretch than there are events.
  mean = mean_gap(timeline.total(), places.size + 1)
  proof no_gap_passes_the_top(gaps, mean, scale)
  spans_of(gaps, mean, scale, toll, proof_only(2 * huge_from(scale)))
}

// A tick with no events ends the loop, so a long timeline doesn't make it longer.
fn keeps_pace(ticks: [u64], timeline: Timeline) -> Bool {
  require not ticks.is_empty()
  proved require ticks.is_sorted()

  claim result == is_in_proportion(ticks, timeline)

  for at, segment in timeline.segments {
    invariant every done in timeline.segments[..at] {
      every tick in done.first..=done.last { has_its_share(tick, done, ticks, timeline) }
    }

    for tick in segment.first..=segment.last {
      invariant every done in segment.first..tick { has_its_share(done, segment, ticks, timeline) }

      // If a product is too large for an i128, it's larger than the other side.
      scaled = (segment.size() * count_of(ticks, tick)).checked_mul(timeline.total())
      if scaled != i128(ticks.size) * segment.activity { return false }
    }
  }

  true
}

fn count_of(ticks: [u64], tick: u64) -> Int {
  proved require ticks.is_sorted()

  claim result == ticks.count_of(tick)

  from = ticks.partition_point(each => each < tick)
  to = ticks.partition_point(each => each <= tick)
  proof count_is_run_size(ticks, tick, from, to)
  to - from
}

// `crowd` is how many events share its tick.
data Event { tick: u64, segment: Segment, crowd: Size } where segment.first <= tick <= segment.last

spec fn may_follow(from: Event, to: Event) -> Bool {
  from == to
    or (from.segment == to.segment and from.tick < to.tick)
    or is_earlier(from.segment, to.segment)
}

// A mean is at least 1.4e-17, which is an activity of 1 shared by the 2^56 events that a list can
// hold. It's at most 2^112, or 5.2e33.
fn mean_gap(total: i128, count: Size) -> Mean {
  proved require 0 < total <= i128(1) << 112, count > 0

  wide_to_float(total) / F64(count)
}

fn events_at(places: [Place], timeline: Timeline) -> List<Event> {
  proved require are_in_order(places, timeline)

  claim result.size == places.size and every at, event in result { event.tick == places[at].tick }
  claim every at in 1..result.size { may_follow(result[at - 1], result[at]) }

  crowds = crowd_sizes(places.map(place => place.tick))
  List.filled_by(places.size, at => Event {
    tick: places[at].tick,
    segment: timeline.segments[places[at].segment],
    crowd: crowds[at],
  })
}

fn gaps_between(events: [Event]) -> List<Length> {
  proved require not events.is_empty()
  proved require every at in 1..events.size { may_follow(events[at - 1], events[at]) }

  claim result.size == events.size - 1
  claim every at in 1..result.size {
    (events[at - 1].tick != events[at].tick or result[at - 1] <= result[at])
      and (events[at].tick != events[at + 1].tick or result[at] <= result[at - 1])
  }

  List.filled_by(events.size - 1, at => gap_length(events[at], events[at + 1]))
}

// Returns the activity between one event and the next.
//
// It's a sum of parts that are each worked out from exact differences. Subtracting two running
// totals as floats would lose a short gap that comes after a great deal of activity.
fn gap_length(from: Event, to: Event) -> Length {
  proved require may_follow(from, to)

  claim result >= part_of_tick(from)
  claim if from.tick == to.tick { result == part_of_tick(from) } else { result >= part_of_tick(to) }

  if from.tick == to.tick { return part_of_tick(from) }
  whole_ticks_between(from, to) + (part_of_tick(from) + part_of_tick(to))
}

// The activity between a tick's events, and from its edges to the first and the last. The least
// is 1, shared by 2^64 ticks and then by 2^56 events, which is 7.5e-37.
fn part_of_tick(event: Event) -> F64 {
  claim 4e-37 <= result <= 3e19

  per_tick(event.segment) * spacing(event.crowd)
}

// Returns the activity in the ticks after that of `from`, and before that of `to`.
fn whole_ticks_between(from: Event, to: Event) -> F64 {
  proved require may_follow(from, to) and from.tick != to.tick

  claim 0.0 <= result <= 5e39

  if to.tick <= from.segment.last { return activity_in(to.tick - from.tick - 1, from.segment) }
  activity_in(from.segment.last - from.tick, from.segment)
    + wide_to_float(to.segment.before - from.segment.before - from.segment.activity)
    + activity_in(to.tick - to.segment.first, to.segment)
}

fn activity_in(tick_count: u64, segment: Segment) -> F64 {
  claim 0.0 <= result <= 1e39

  per_tick(segment) * to_float(tick_count)
}

fn per_tick(segment: Segment) -> F64 {
  claim 4.5e-20 <= result <= 2.5e19

  to_float(u64(segment.activity)) / (to_float(segment.last - segment.first) + 1.0)
}
