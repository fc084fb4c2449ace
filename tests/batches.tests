import bursts { Batch, InvalidBatch, Options, Outline, in_batches }
import ./helpers { batches_of, extents, out_of, strengths }

test "a peak is found inside a surge" {
  outline = in_batches(out_of(1000, [5, 5, 5, 5, 5, 60, 130, 60, 5, 5, 5, 5]))
  expect outline.levels == [0, 0, 0, 0, 0, 1, 2, 1, 0, 0, 0, 0]
  [surge, peak] = outline.bursts else panic("there are two bursts")
  expect surge.start == 5 and surge.end == 7 and outline.items(surge) == [5, 6, 7]
  expect peak.start == 6 and peak.end == 6 and outline.items(peak) == [6]
  expect surge.parent is none and peak.parent == 0
}

test "a busy batch with the usual share isn't a burst" {
  batches = [10, 10, 5000, 10].map(size => Batch { matching: size, total: size * 20 })
  expect in_batches(batches, Options { price: 0.0 }).bursts == []
}

test "a busy batch isn't a burst among batches whose shares differ a little" {
  batches = batches_of([(9, 200), (11, 200), (5000, 100_000), (10, 200)])
  expect in_batches(batches, Options { price: 0.0 }).bursts == []
}

test "equal shares have no bursts, even where rounding sets them apart" {
  // One item in 21 matches. The fourth batch was once a burst.
  batches = [1, 3, 3, 5, 1, 2].map(size => {
    matching = size * 7_000_000_000_000_007
    Batch { matching, total: matching * 21 }
  })

  expect in_batches(batches, Options { scale: 1.0 + F64.epsilon(), price: 0.0 }).bursts == []
}

test "there are no bursts if nothing matches, or everything does" {
  expect in_batches([]).bursts == []
  expect in_batches(out_of(each(0, 9), [0, 0, 0])).levels == [0, 0, 0]
  expect in_batches(out_of(9, [9, 9, 9])).levels == [0, 0, 0]
}

test "an empty batch doesn't start, end or split a burst" {
  quiet = Batch { matching: 0, total: 100 }
  busy = Batch { matching: 30, total: 100 }
  empty = Batch { matching: 0, total: 0 }
  expect in_batches([quiet, empty, busy, empty, busy, empty, quiet]).levels == [0, 0, 1, 1, 1, 0, 0]
}

test "empty batches raise the price" {
  batches = out_of(4, [3, 0])
  outline = in_batches(batches + out_of(0, each([], [0])))
  expect extents(outline) == [(1, 0, 0)] and strengths(outline) == ["1.163"]
  expect in_batches(batches + out_of(0, [0, 0])).bursts == []
}

test "a level's share may be exactly 1" {
  outline = in_batches(out_of(10, List.filled(48, 0) + [10]), Options { scale: 49.0 })
  expect outline.bursts.size == 1
  expect outline.bursts[0].strength.is_near(10.0 * F64(49).ln(), 1e-9)
}

test "a level's share may be 1 for counts that are too large for a float" {
  count = (1 << 55) + each(0..16)
  batches = [Batch { matching: count, total: count }, Batch { matching: 0, total: 3 * count }]
  expect in_batches(batches).levels == [2, 0]
}

test "a level's share may be 1 for a scale that's rounded up, as 1.8 is" {
  batches = [Batch { matching: 5, total: 5 }, Batch { matching: 0, total: 4 }]
  expect in_batches(batches, Options { scale: 1.8 }).levels == [1, 0]
}

test "a common key needs a smaller scale" {
  batches = out_of(100, [50, 50, 95, 95, 50, 50])
  expect in_batches(batches).bursts == []
  expect in_batches(batches, Options { scale: 1.4 }).levels == [0, 0, 1, 1, 0, 0]
}

test "a large batch can hide itself, by making its key too common for the scale" {
  quiet = out_of(100, List.filled(9, 0))
  found = in_batches(quiet + out_of(800, [800]))
  expect extents(found) == [(1, 9, 9)] and strengths(found) == ["554.518"]

  hidden = quiet + out_of(2000, [2000])
  expect in_batches(hidden).bursts == []

  found_again = in_batches(hidden, Options { scale: 1.4 })
  expect extents(found_again) == [(1, 9, 9)] and strengths(found_again) == ["672.944"]
}

test "counts may add up to more than an Int holds" {
  top = Int.max_value()
  expect in_batches(out_of(top, [0, 0, 0, top, 0, 0, 0, 0])).levels == [0, 0, 0, 3, 0, 0, 0, 0]
}

test "the first impossible batch is named" {
  (matching, total) = each((3, 2), (-1, 2), (0, -1), (Int.min_value(), Int.max_value()))
  bad = Batch { matching, total }
  expect in_batches([Batch { matching: 1, total: 2 }, bad, bad]) fails InvalidBatch { position: 1 }
}

expect "{InvalidBatch { position: 4 }}"
  == "the batch at position 4 needs a matching count from 0 to its total"

// Few enough that the sums fit in an Int.
type Counts = List<(u32, u32, u8)> where it.size <= 12

test "a burst starts and ends above the overall share, however large the counts" (drawn: Counts) {
  batches = drawn.map(((a, b, shift)) => Batch {
    matching: Int(min(a, b)) << (shift % 20),
    total: Int(max(a, b)) << 20,
  })

  matching = batches.sum(batch => batch.matching)
  total = batches.sum(batch => batch.total)
  options = Options { scale: each(1.01, 2.0, 1e9, F64.max_value()), price: 0.0 }
  for burst in in_batches(batches, options).bursts {
    for edge in [batches[burst.first], batches[burst.last]] {
      expect i128(edge.matching) * total > i128(matching) * edge.total
    }
  }
}
