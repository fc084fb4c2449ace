// An outline gives the items of its own bursts, and refuses any other.

import bursts { Outline, in_times, rank }

const peak = [
  0, 100, 200, 300, 310, 320, 330, 331, 332, 333, 334, 335, 336, 346, 356, 366, 500, 600,
]

const clump = [0, 100, 101, 102, 103, 104, 200]

fn is_refused<E>(call: fn() -> Int fails E) -> Bool {
  _ = call() catch _ { return true }
  false
}

test "another key's burst is refused, whether or not its positions fit" {
  (a, b) = (in_times(peak), in_times(clump))
  expect b.bursts[0].start == 100 and b.bursts[0].end == 104
  expect is_refused(() => a.items(b.bursts[0]).size)
  expect is_refused(() => b.items(a.bursts[0]).size)
}

test "so is one that only differs in its start and end" {
  later = in_times(clump.map(time => time + 1000))
  expect is_refused(() => in_times(clump).items(later.bursts[0]).size)
}

test "a copy from a ranking, or from a second search, is the outline's own" {
  outlines = Map<Text, Outline>.of_pairs([("a", in_times(peak)), ("b", in_times(clump))])
  expect rank(outlines).map(entry => "{entry.key} {outlines[entry.key].items(entry.burst)}")
    == ["a [3, 4, 5, 6, 7, 8, 9, 10, 11, 12, 13, 14, 15]", "b [1, 2, 3, 4, 5]"]
  expect outlines["b"].items(in_times(clump).bursts[0]) == [1, 2, 3, 4, 5]
}
