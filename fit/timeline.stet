// A background on a clock that starts at 0, and stops whenever there's no activity. The search only
// sees that clock, so neither idle time nor a shift can change how anything rounds.

// The ticks in `first..=last`, which share `activity` evenly. `before` is all the earlier activity.
pub data Segment { first: u64, last: u64, activity: Int, before: i128 }
  where first <= last and activity > 0 and 0 <= before <= most_activity

// No list is long enough for its Ints to add up to more.
const most_activity = i128(1) << 111

pub fn Segment.size(self) -> i128 { i128(@last) - @first + 1 }

// A tick, with the position of the segment that it's in.
pub data Place { segment: Size, tick: u64 }

pub type Timeline { pub readonly segments: List<Segment> }
  // Each segment starts where the one before it ends.
  claim every at, segment in @segments {
    if at == 0 {
      segment.first == 0 and segment.before == 0
    } else {
      segment.first == @segments[at - 1].last + 1
        and segment.before == @segments[at - 1].before + @segments[at - 1].activity
    }
  }

  claim every j in 0..@segments.size {
    every i in 0..j { is_earlier(@segments[i], @segments[j]) }
  }

  claim every at, segment in @segments { segment.before <= at * Int.max_value() }

pub spec fn is_earlier(a: Segment, b: Segment) -> Bool {
  a.last < b.first and a.before + a.activity <= b.before
}

pub spec fn Timeline.has(self, place: Place) -> Bool {
  place.segment < @segments.size
    and @segments[place.segment].first <= place.tick <= @segments[place.segment].last
}

pub fn Timeline.new() -> Timeline { Timeline { segments: [] } }

// There may be 2^64 ticks, which is one too many for a u64.
pub fn Timeline.tick_count(self) -> i128 {
  if @segments.last() is some(segment) { i128(segment.last) + 1 } else { 0 }
}

pub fn Timeline.total(self) -> i128 {
  if @segments.last() is some(segment) { segment.before + segment.activity } else { 0 }
}

// Adds a segment of `size` ticks at the end.
pub fn Timeline.add(edit self, size: i128, activity: Int) {
  require activity > 0, 0 < size <= (1 << 64) - @tick_count()

  first = @tick_count()
  @segments.push(Segment {
    first: u64(first),
    last: u64(first + size - 1),
    activity,
    before: @total(),
  })
}
