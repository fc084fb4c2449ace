// The examples in README.md.
import bursts {
  Background, Batch, Options, Outline, Period, in_batches, in_times, in_times_against, rank,
}
import ./helpers { peak }

test "the outline of event times" {
  outline = in_times(peak)
  expect outline.bursts.map(
    burst => "{burst.level}: {burst.start} to {burst.end}, {outline.items(burst).size}"
  ) == ["1: 300 to 366, 13", "2: 300 to 366, 13", "3: 330 to 336, 7"]
}

test "the ranking of three words" {
  var outlines = Map<Text, Outline>()
  for (word, weeks) in [("frost", [9, 1, 0, 1]), ("rain", [8, 9, 8, 7]), ("flood", [0, 1, 40, 2])] {
    outlines[word] = in_batches(weeks.map(matching => Batch { matching, total: 200 }))
  }

  expect rank(outlines)
      .map(entry => "{entry.key} {entry.burst.start} {entry.burst.strength.to_fixed(1)}")
    == ["flood 2 18.4", "frost 0 3.6"]
}

test "the ranking of three words against all the mail" {
  mail = Background.new([
    Period { start: 540, end: 1019, activity: 900 },
    Period { start: 1020, end: 1979, activity: 40 },
    Period { start: 1980, end: 2459, activity: 900 },
  ])

  var outlines = Map<Text, Outline>()
  outlines["meeting"] = in_times_against([600, 720, 840, 960, 2040, 2160, 2280, 2400], mail)
  outlines["outage"] = in_times_against([700, 1200, 1320, 1440, 1560, 1680, 2300], mail)
  outlines["launch"] = in_times_against([2000, 2010, 2020, 2030, 2040, 2050], mail)

  expect rank(outlines).map(entry => {
    "{entry.key} {entry.burst.start} {entry.burst.end} {entry.burst.strength.to_fixed(1)}"
  }) == ["launch 2000 2050 3.1", "outage 1200 1680 2.7"]
}

test "a burst in whole days" {
  hours = [5, 130, 250, 260, 270, 275, 280, 290, 300, 450, 600]
  outline = in_times(hours.map(hour => hour * 3600), Options { unit: 86_400 })
  expect outline.bursts.map(burst => "{burst.level}: {burst.start} to {burst.end}")
    == ["1: 864000 to 1123199", "2: 864000 to 1123199"]
}
