// A background on a clock that starts at 0, and stops whenever there's no activity. The search only
// sees that clock, so neither idle time nor a shift can change how anything rounds.

// The ticks in `first..=last`, which share `activity` evenly. `before` is all the earlier activity.
pub data Segment { first: u64, last: u64, activity: Int, before: i128 }

pub fn Segment.size(self) -> i128 { i128(@last) - @first + 1 }

// A tick, with the position of the segment that it's in.
pub data Place { segment: Size, tick: u64 }

pub type Timeline { pub readonly segments: List<Segment> }

pub fn Timeline.new() -> Timeline { Timeline { segments: [] } }

// There may be 2^64 ticks, which is one too many for a u64.
pub fn Timeline.tick_count(self) -> i128 {
  if @segments.last() is some(segment) { i128(segment.last) + 1 } else { 0 }
}

pub fn Timeline.total(self) -> i128 {
  if @segments.last() is some(segment) { segment.before + segment.activity } else { 0 }
}

// Adds a segment of `size` ticks at the end.
pub fn Timeline.add(edit self, size: i128, activity: Int) {
  first = @tick_count()
  @segments.push(Segment {
    first: u64(first),
    last: u64(first + size - 1),
    activity,
    before: @total(),
  })
}
