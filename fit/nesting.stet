// Gives every step a level, by looking for each level's runs inside those of the level below.
//
// Kleinberg searches all the levels at once. Going one at a time finds the same optimum, because
// each level costs the same toll, and a step never gains more from a level than from the one below.
// It needs no table of steps by levels, and only visits the levels that a step nearly reaches.

import ./runs { Run, Step, Terms, Toll, best_runs }

// A longest run of steps, `from..to`, that are all at `level` or above. `parent` is the position of
// the span around it, in the list that they're both in.
pub data Span { level: Size, parent: Size?, from: Size, to: Size, strength: F64 }

// Returns the spans in outline order: each is followed by those inside it, and then by later ones.
// `terms_at` returns none for a level that can't be reached.
pub fn nest(steps: [Step], toll: Toll, terms_at: pure fn(Size) -> Terms?) -> List<Span> {
  var spans = List<Span>()

  // The next span is last. This isn't a recursion, since a scale near 1 makes very many levels.
  var pending = List<Span>()
  if terms_at(1) is some(terms) {
    pending = spans_in(steps, Run { from: 0, to: steps.size }, 1, none, terms, toll)
  }

  while pending.pop() is some(span) {
    parent = spans.size
    spans.push(span)
    level = span.level + 1
    terms = terms_at(level) else continue
    pending.append(
      spans_in(steps, Run { from: span.from, to: span.to }, level, parent, terms, toll)
    )
  }

  spans
}

// Returns one level's spans inside `bounds`, latest first.
fn spans_in(
  steps: [Step],
  bounds: Run,
  level: Size,
  parent: Size?,
  terms: Terms,
  toll: Toll,
) -> List<Span> {
  require bounds.to <= steps.size

  best_runs(steps, bounds, terms, toll).reversed().map(run => {
    var strength = 0.0
    for step in steps[run.from..run.to] { strength += terms.gain(step) }
    Span { level, parent, from: run.from, to: run.to, strength }
  })
}

// Returns the level of each of `count` steps, given their spans in outline order.
pub fn levels_of(spans: [Span], count: Size) -> List<Int> {
  var levels = List.filled(count, 0)
  for span in spans {
    for at in span.from..span.to { levels[at] = span.level }
  }

  levels
}
