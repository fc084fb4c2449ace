// Where two choices of levels for batches are exactly as good, the lower one wins.

import bursts { Batch, Options, in_batches }
import ./helpers { batches_of, out_of }

test "a burst that only breaks even is left out" {
  expect in_batches(batches_of([(4, 7), (0, 5)])).bursts == []
  expect in_batches(batches_of([(1, 2), (0, 5)]), Options { scale: 3.0 }).bursts == []
}

test "a batch that fits the level below just as well is left out, for counts of any size" {
  factor = each(1, 1000, 1_000_000_000)
  outline = in_batches(out_of(12 * factor, [12, 9, 7, 0, 0].map(count => count * factor)))
  expect outline.levels == [1, 0, 0, 0, 0]
  expect outline.bursts.map(burst => (burst.strength / F64(factor)).to_fixed(3)) == ["8.318"]
}

test "a choice that's only just better still wins" {
  outline = in_batches(batches_of([(4, 7), (0, 5)]), Options { price: 0.999999 })
  expect outline.levels == [1, 0] and outline.bursts[0].strength.to_fixed(3) == "0.693"
  expect in_batches(out_of(12_000_000, [12_000_000, 9_000_001, 6_999_999, 0, 0])).levels
    == [1, 1, 0, 0, 0]
}

// The overall share is 1/3 and there are 2^14 batches. So each match gains ln 2 at level 1, each
// other item loses as much, and the price of stepping up is `14 * price` matches.
fn levels_in_long_stream(start: [Batch], price: Int) -> List<Int> {
  matching = start.sum(batch => batch.matching)
  rest = Batch { matching: 0, total: 3 * matching - start.sum(batch => batch.total) }
  empty = List.filled((1 << 14) - start.size - 1, Batch { matching: 0, total: 0 })
  in_batches(start + [rest] + empty, Options { price: F64(price) }).levels[..start.size]
}

test "rounding doesn't add up to break a tie, however many batches it takes" (drawn: u8) {
  price = 1 + 4 * Int(drawn)
  count = 14 * price
  hits = List.filled(count, Batch { matching: 1, total: 1 })
  expect levels_in_long_stream(hits, price).max() == 0
  expect levels_in_long_stream(hits + [hits[0]], price).min() == 1

  // A dip that costs as much as stepping up again isn't bridged.
  misses = List.filled(count, Batch { matching: 0, total: 1 })
  peak = [Batch { matching: count + 1, total: count + 1 }]
  expect levels_in_long_stream(peak + misses + peak, price).sum() == 2
  expect levels_in_long_stream(peak + misses[1..] + peak, price).min() == 1
}
