// The examples in README.md.
import bursts { Batch, Outline, in_batches, in_times, rank }

test "the outline of event times" {
  times = [0, 100, 200, 300, 310, 320, 330, 331, 332, 333, 334, 335, 336, 346, 356, 366, 500, 600]
  outline = in_times(times)
  expect outline.bursts.map(
    burst => "{burst.level}: {burst.start} to {burst.end}, {outline.items(burst).size}"
  ) == ["1: 300 to 366, 13", "2: 300 to 366, 13", "3: 330 to 336, 7"]
}

test "the ranking of three words" {
  var outlines = Map<Text, Outline>()
  for (word, weeks) in [("frost", [9, 1, 0, 1]), ("rain", [8, 9, 8, 7]), ("flood", [0, 1, 40, 2])] {
    outlines[word] = in_batches(weeks.map(matching => Batch { matching, total: 200 }))
  }

  expect rank(outlines)
      .map(entry => "{entry.key} {entry.burst.start} {entry.burst.strength.to_fixed(1)}")
    == ["flood 2 18.4", "frost 0 3.6"]
}
