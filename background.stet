// How much was going on, and when. It's what `in_times_against` measures event times by.

part of bursts

// The ticks from `start` to `end`, both included. `activity` is how much went on in them, such as
// the number of all messages, and is taken to be spread evenly over them.
pub data Period { start: Int, end: Int, activity: Int }

// The period at this position ends before it starts, has a negative activity, or doesn't start
// after the one before it ends.
pub data InvalidPeriod { position: Size }

InvalidPeriod is Shown {
  fn text(self) -> Text {
    "the period at position {@position} ends before it starts, has a negative activity, "
      + "or doesn't start after the one before it ends"
  }
}

// The time at this position is in no period that has any activity.
pub data InvalidTime { position: Size }

InvalidTime is Shown {
  fn text(self) -> Text {
    "the background has no activity at the time at position {@position}"
  }
}

pub type Background {
  // The periods that have some activity, in time order.
  pub readonly periods: List<Period>,

  // It has a segment for each of those periods.
  internal readonly timeline: Timeline,
}
  claim @timeline.segments.size == @periods.size
    and every at, period in @periods { is_segment_for(@timeline.segments[at], period) }

  claim @timeline.total() == @periods.sum(period => period.activity)
  claim is_in_time_order(@periods)

spec fn is_segment_for(segment: Segment, period: Period) -> Bool {
  segment.last - segment.first == period.end - period.start and segment.activity == period.activity
}

spec fn is_in_time_order(periods: [Period]) -> Bool {
  every j in 0..periods.size {
    every i in 0..j { periods[i].end < periods[j].start }
  }
}

spec fn is_bad(periods: [Period], at: Int) -> Bool {
  0 <= at < periods.size
    and (periods[at].end < periods[at].start
      or periods[at].activity < 0
      or (at > 0 and periods[at].start <= periods[at - 1].end))
}

pub spec fn Background.is_active_at(self, time: Int) -> Bool {
  any period in @periods { period.start <= time <= period.end }
}

// True if each tick has the same share of the events as it has of the activity.
pub spec fn Background.is_matched_by(self, times: [Int]) -> Bool {
  total = @periods.sum(period => period.activity)
  every period in @periods {
    every time in period.start..=period.end {
      (period.end - period.start + 1) * times.count_of(time) * total == times.size * period.activity
    }
  }
}

// Checks the periods once, for any number of searches. Time that's in none has no activity.
pub fn Background.new(periods: [Period]) -> Background fails InvalidPeriod {
  claim fails == any at in 0..periods.size { is_bad(periods, at) }

  // A refusal names the first bad period.
  claim if fails InvalidPeriod { position } {
    is_bad(periods, position) and every at in 0..position { not is_bad(periods, at) }
  }

  claim if succeeds {
    result.periods == periods.filter(period => period.activity > 0)
  }

  for position, period in periods {
    invariant is_in_time_order(periods[..position])

    is_in_order = position == 0 or periods[position - 1].end < period.start
    if period.end < period.start or period.activity < 0 or not is_in_order {
      fail InvalidPeriod { position }
    }
  }

  active = periods.filter(period => period.activity > 0)
  var timeline = Timeline.new()
  for at, period in active {
    invariant timeline.segments.size == at
    invariant timeline.total() == active[..at].sum(each => each.activity)
    invariant if at > 0 {
      timeline.tick_count() <= active[at - 1].end + 1 - Int.min_value()
    }

    timeline.add(i128(period.end) - period.start + 1, period.activity)
  }

  Background { periods: active, timeline }
}

spec fn Background.is_place_of(self, place: Place, time: Int) -> Bool {
  @timeline.has(place)
    and place.segment < @periods.size
    and place.tick - @timeline.segments[place.segment].first == time - @periods[place.segment].start
}

// Returns each time's place on the timeline.
internal fn Background.places_of(self, times: [Int]) -> List<Place> fails InvalidTime {
  claim fails == any time in times { not @is_active_at(time) }
  claim if fails InvalidTime { position } {
    position < times.size
      and not @is_active_at(times[position])
      and every time in times[..position] { @is_active_at(time) }
  }

  claim if succeeds {
    result.size == times.size and every at, time in times { @is_place_of(result[at], time) }
  }

  // The timeline keeps times in order, and apart.
  claim if succeeds {
    every i in 0..times.size {
      every j in 0..times.size { (times[i] < times[j]) == (result[i].tick < result[j].tick) }
    }
  }

  var places = List<Place>()
  for position, time in times {
    places.push(@place_of(time) else fail InvalidTime { position })
  }

  places
}

// Returns none if there's no activity at that time.
fn Background.place_of(self, time: Int) -> Place? {
  claim (result is not none) == @is_active_at(time)
  claim if result is some(place) { @is_place_of(place, time) }

  at = @periods.partition_point(period => period.end < time)
  period = try @periods.get(at)
  if time < period.start { return none }
  Place { segment: at, tick: @timeline.segments[at].first + u64(i128(time) - period.start) }
}
