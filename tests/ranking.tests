import bursts {
  Background, MixedScales, Options, Outline, Period, in_batches, in_times, in_times_against, rank,
}
import ./helpers { clump, extents, out_of }

fn per_thousand(counts: [Int]) -> Outline { in_batches(out_of(1000, counts)) }

fn news() -> Map<Text, Outline> {
  Map.of_pairs([
    ("frost", per_thousand([40, 1, 1, 1, 1, 1, 1, 90])),
    ("rain", per_thousand([50, 50, 50, 50, 50, 50, 50, 50])),
    ("flood", per_thousand([1, 1, 1, 60, 1, 1, 1, 1])),
  ])
}

test "the outermost bursts of all the keys are ranked, strongest first" {
  ranking = rank(news()).map(entry => "{entry.key} {entry.burst.start}")
  expect ranking == ["frost 7", "flood 3", "frost 0"]
}

test "a higher level ranks the peaks" {
  expect rank(news(), level: 2).map(entry => "{entry.key} {entry.burst.start}")
    == ["frost 7", "flood 3"]
  expect rank(news(), level: 3).map(entry => entry.key) == ["flood"]
  expect rank(news(), level: each(0, 99)).is_empty()
}

test "a ranked peak leads back to its surge" {
  outline = per_thousand([5, 60, 130, 60] + List.filled(9, 5) + [170, 5, 5])
  peaks = rank(Map.of_pairs([(0, outline)]), level: 2).map(entry => entry.burst)
  expect peaks.map(peak => "{peak.start} to {peak.end}: {peak.strength.to_fixed(3)}")
    == ["13 to 13: 63.090", "2 to 2: 32.726"]
  expect peaks.map(peak => peak.parent) == [2, 0]
  expect extents(outline)[2] == (1, 13, 13) and extents(outline)[0] == (1, 1, 3)
}

test "ties keep the map's order, and then time order" {
  twins = per_thousand([50, 0, 0, 0, 0, 50])
  ranking = rank(Map.of_pairs([(9, twins), (2, twins)]))
  expect ranking.map(entry => (entry.key, entry.burst.start)) == [(9, 0), (9, 5), (2, 0), (2, 5)]
}

expect rank(Map<Text, Outline>()).is_empty()

test "a ranking has each burst of its level once, in order" (streams: List<List<u8>>) {
  var outlines = Map<Int, Outline>()
  for key, counts in streams {
    outlines[key] = per_thousand(counts.map(count => Int(count)))
  }

  ranking = rank(outlines)
  expect ranking.map(entry => entry.burst.strength).reversed().is_sorted()
  for key, outline in outlines {
    listed = ranking.filter(entry => entry.key == key).map(entry => entry.burst)
    expect listed.sorted_by(burst => burst.start)
      == outline.bursts.filter(burst => burst.level == 1)
  }
}

test "ties keep their order in a long ranking" (picks: List<u8>) {
  // The keys count down, so the map's order isn't that of the keys.
  var outlines = Map<Int, Outline>()
  for at, pick in picks {
    peak = 50 + Int(pick % 3)
    outlines[-at] = per_thousand([peak, 0, 0, 0, 0, peak])
  }

  ranking = rank(outlines)
  expect ranking.size == 2 * picks.size
  expect ranking.map(entry => (-entry.burst.strength, -entry.key, entry.burst.start)).is_sorted()
}

// Each word's four weeks are searched with its own options.
fn weather(frost: Options, rain: Options, flood: Options) -> Map<Text, Outline> {
  words = [
    ("frost", [9, 1, 0, 1], frost),
    ("rain", [8, 9, 8, 7], rain),
    ("flood", [0, 1, 40, 2], flood),
  ]

  Map.of(words, ((word, weeks, options)) => (Text(word), in_batches(out_of(200, weeks), options)))
}

fn ranked_strengths(outlines: Map<Text, Outline>) -> List<Text> {
  rank(outlines).map(entry => "{entry.key} {entry.burst.strength.to_fixed(3)}")
}

test "a key with another scale is refused, even if it has no bursts" {
  (usual, low) = (Options {}, Options { scale: each(1.1, F64(2).nextafter(0.0)) })
  level = each(1, 0, 99)
  expect rank(weather(usual, usual, low), level) fails MixedScales { position: 2 }
  expect rank(weather(usual, low, usual), level) fails MixedScales { position: 1 }
  expect rank(weather(low, usual, usual), level) fails MixedScales { position: 1 }
}

test "keys with one scale are ranked, whatever their prices" {
  (usual, low) = (Options {}, Options { scale: 1.5 })
  expect ranked_strengths(weather(low, low, low)) == ["flood 11.609", "frost 2.313"]
  expect ranked_strengths(weather(usual, usual, Options { price: 2.0 }))
    == ["flood 18.369", "frost 3.557"]
}

test "units, backgrounds and kinds of search may differ, but no kind's scale may" {
  watched = Background.new([Period { start: 0, end: 999, activity: 1 }])
  odd = each(0..3)
  scales = List.filled_by(3, at => bursts.Scale(if at == odd { 3.0 } else { 2.0 }))
  var outlines = Map<Int, Outline>.of_pairs([
    (9, in_times([])),
    (0, in_times(clump, Options { scale: scales[0], unit: 60 })),
    (1, in_times_against(clump, watched, Options { scale: scales[1], unit: 7 })),
    (2, in_batches(out_of(100, [0, 0, 50]), Options { scale: scales[2] })),
  ])

  expect rank(outlines) fails MixedScales { position: odd + 1 }
  _ = outlines.swap_remove(odd)
  expect rank(outlines).size == 2
}

expect "{MixedScales { position: 2 }}"
  == "the outline at position 2 wasn't made with the same scale as the first"
