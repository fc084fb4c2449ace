// The model for event times against a background. It's the one in gaps.stet, with lengths that are
// measured in activity, and a mean that's taken over the whole background.

import ./floats { huge_from, to_float }
import ./gaps { crowd_sizes, spacing, terms_at }
import ./nesting { Span, nest }
import ./runs { Step, Toll, reward_for }
import ./timeline { Place, Segment, Timeline }

// Returns the spans of the gaps between events at these places, which are in order.
pub fn spans_against(places: [Place], timeline: Timeline, scale: F64, toll: Toll) -> List<Span> {
  require scale > 1.0, scale.is_finite()

  if places.size < 2 { return [] }

  // Ties are spread inside their ticks, which would make even a steady stream's gaps uneven.
  if keeps_pace(places.map(place => place.tick), timeline) { return [] }
  reward = reward_for(scale)
  nest(
    steps_between(places, timeline),
    toll,
    proof_only(2 * huge_from(scale)),
    level => terms_at(level, scale, reward),
  )
}

// True if each tick has the same share of the events as it has of the activity, exactly.
//
// A tick with no events ends the loop, so a long timeline doesn't make it longer.
fn keeps_pace(ticks: [u64], timeline: Timeline) -> Bool {
  require not ticks.is_empty()

  for segment in timeline.segments {
    for tick in segment.first..=segment.last {
      // If a product is too large for an i128, it's larger than the other side.
      scaled = (segment.size() * count_of(ticks, tick)).checked_mul(timeline.total())
      if scaled != i128(ticks.size) * segment.activity { return false }
    }
  }

  true
}

fn count_of(ticks: [u64], tick: u64) -> Int {
  ticks.partition_point(each => each <= tick) - ticks.partition_point(each => each < tick)
}

// `crowd` is how many events share its tick.
data Event { tick: u64, segment: Segment, crowd: Size }

// Returns a step for each gap. Its exposure is its length, in mean gaps.
fn steps_between(places: [Place], timeline: Timeline) -> List<Step> {
  crowds = crowd_sizes(places.map(place => place.tick))
  events = List.filled_by(places.size, at => Event {
    tick: places[at].tick,
    segment: timeline.segments[places[at].segment],
    crowd: crowds[at],
  })

  // The events cut the whole background into one more stretch than there are events.
  mean = F64(timeline.total()) / F64(places.size + 1)
  List.filled_by(places.size - 1, at => Step {
    hits: 1.0,
    exposure: gap_length(events[at], events[at + 1]) / mean,
  })
}

// Returns the activity between one event and the next.
//
// It's a sum of parts that are each worked out from exact differences. Subtracting two running
// totals as floats would lose a short gap that comes after a great deal of activity.
fn gap_length(from: Event, to: Event) -> F64 {
  if from.tick == to.tick { return part_of_tick(from) }
  whole_ticks_between(from, to) + (part_of_tick(from) + part_of_tick(to))
}

// The activity between a tick's events, and from its edges to the first and the last.
fn part_of_tick(event: Event) -> F64 { per_tick(event.segment) * spacing(event.crowd) }

// Returns the activity in the ticks after that of `from`, and before that of `to`.
fn whole_ticks_between(from: Event, to: Event) -> F64 {
  if to.tick <= from.segment.last {
    return per_tick(from.segment) * to_float(to.tick - from.tick - 1)
  }

  per_tick(from.segment) * to_float(from.segment.last - from.tick)
    + F64(to.segment.before - from.segment.before - from.segment.activity)
    + per_tick(to.segment) * to_float(to.tick - to.segment.first)
}

fn per_tick(segment: Segment) -> F64 { F64(segment.activity) / F64(segment.size()) }
