// A step of height h gains h - level + 0.5 from each level, so it fits level h best.
fn spans_of(heights: [Int], toll: Toll, top: Int = 99) -> List<Span> {
  steps = heights.map(height => Step { hits: F64(height) + 0.5, exposure: 1.0 })
  nest(steps, toll, proof_only(top), level => if level <= top {
    Terms { reward: 1.0, penalty: F64(level) }
  } else {
    none
  })
}

test "spans come in outline order, and name their parents" {
  expect spans_of([1, 3, 1, 2, 0, 1], 0.0) == [
    Span { level: 1, parent: none, from: 0, to: 4, strength: 5.0 },
    Span { level: 2, parent: 0, from: 1, to: 2, strength: 1.5 },
    Span { level: 3, parent: 1, from: 1, to: 2, strength: 0.5 },
    Span { level: 2, parent: 0, from: 3, to: 4, strength: 0.5 },
    Span { level: 1, parent: none, from: 5, to: 6, strength: 0.5 },
  ]
}

test "the toll is paid at each level" {
  expect levels_of(spans_of([1, 3, 1, 2, 0, 1], 1.0), 6) == [1, 2, 1, 1, 0, 0]
}

test "the search stops below a level that can't be reached" {
  expect levels_of(spans_of([0, 5, 1], 0.0, top: 2), 3) == [0, 2, 1]
  expect spans_of([0, 5, 1], 0.0, top: 0) == []
}

test "with no toll, every step gets the level that fits it best" (drawn: List<u8>) {
  heights = drawn.map(height => Int(height % 6))
  expect levels_of(spans_of(heights, 0.0), heights.size) == heights
}

test "very deep nesting needs no stack" {
  expect spans_of([100_000], 0.0, top: 100_000).size == 100_000
}
