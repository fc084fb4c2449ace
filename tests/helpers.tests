// The inputs, summaries and checks that several files of tests share.

import bursts { Background, Batch, Outline, Period }

// A surge from 300 to 366, with a peak from 330 to 336. It's README.md's first example.
pub const peak = [
  0, 100, 200, 300, 310, 320, 330, 331, 332, 333, 334, 335, 336, 346, 356, 366, 500, 600,
]

// One burst's worth of events, from 100 to 104.
pub const clump = [0, 100, 101, 102, 103, 104, 200]

// Returns `count` times, `gap` apart.
pub fn steady(start: Int, gap: Int, count: Size) -> List<Int> {
  List.filled_by(count, at => start + at * gap)
}

// Returns batches of one size, with these counts of matching items.
pub fn out_of(total: Int, counts: [Int]) -> List<Batch> {
  counts.map(matching => Batch { matching, total })
}

// Each batch is (matching, total).
pub fn batches_of(counts: [(Int, Int)]) -> List<Batch> {
  counts.map(((matching, total)) => Batch { matching, total })
}

// Each period is (start, end, activity).
pub fn background_of(periods: [(Int, Int, Int)]) -> Background {
  Background.new(periods.map(((start, end, activity)) => Period { start, end, activity }))
}

// Returns each burst's (level, start, end).
pub fn extents(outline: Outline) -> List<(Int, Int, Int)> {
  outline.bursts.map(burst => (Int(burst.level), burst.start, burst.end))
}

// Returns each burst's strength, to three places.
pub fn strengths(outline: Outline) -> List<Text> {
  outline.bursts.map(burst => burst.strength.to_fixed(3))
}

// Each burst lies inside one at the level below, and those at one level share no time.
pub fn expect_nested(outline: Outline) {
  found = outline.bursts
  for at, burst in found {
    expect found[..at].all(other => other.level != burst.level or other.end < burst.start)
    if burst.parent is some(parent) {
      around = found[parent]
      expect around.level == burst.level - 1
      expect around.start <= burst.start and burst.end <= around.end
    } else {
      expect burst.level == 1
    }
  }
}

// A burst's items are just the events from its start to its end. That takes a unit of 1.
pub fn expect_all_events(outline: Outline, times: [Int]) {
  for burst in outline.bursts {
    for at, time in times {
      expect outline.items(burst).has(at) == (burst.start <= time <= burst.end)
    }
  }
}
