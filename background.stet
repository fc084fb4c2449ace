// How much was going on, and when. It's what `in_times_against` measures event times by.

part of bursts

// The ticks from `start` to `end`, both included. `activity` is how much went on in them, such as
// the number of all messages, and is taken to be spread evenly over them.
pub data Period { start: Int, end: Int, activity: Int }

// The period at this position ends before it starts, has a negative activity, or doesn't start
// after the one before it ends.
pub data InvalidPeriod { position: Size }

InvalidPeriod is Shown {
  fn text(self) -> Text {
    "the period at position {@position} ends before it starts, has a negative activity, "
      + "or doesn't start after the one before it ends"
  }
}

// The time at this position is in no period that has any activity.
pub data InvalidTime { position: Size }

InvalidTime is Shown {
  fn text(self) -> Text {
    "the background has no activity at the time at position {@position}"
  }
}

pub type Background {
  // The periods that have some activity, in time order.
  pub readonly periods: List<Period>,

  // It has a segment for each of those periods.
  timeline: Timeline,
}

// Checks the periods once, for any number of searches. Time that's in none has no activity.
pub fn Background.new(periods: [Period]) -> Background fails InvalidPeriod {
  for position, period in periods {
    is_in_order = position == 0 or periods[position - 1].end < period.start
    if period.end < period.start or period.activity < 0 or not is_in_order {
      fail InvalidPeriod { position }
    }
  }

  active = periods.filter(period => period.activity > 0)
  var timeline = Timeline.new()
  for period in active {
    timeline.add(i128(period.end) - period.start + 1, period.activity)
  }

  Background { periods: active, timeline }
}

// Returns each time's place on the timeline.
fn Background.places_of(self, times: [Int]) -> List<Place> fails InvalidTime {
  var places = List<Place>()
  for position, time in times {
    places.push(@place_of(time) else fail InvalidTime { position })
  }

  places
}

// Returns none if there's no activity at that time.
fn Background.place_of(self, time: Int) -> Place? {
  at = @periods.partition_point(period => period.end < time)
  period = try @periods.get(at)
  if time < period.start { return none }
  Place { segment: at, tick: @timeline.segments[at].first + u64(i128(time) - period.start) }
}
