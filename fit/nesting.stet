// Gives every step a level, by looking for each level's runs inside those of the level below.
//
// Kleinberg searches all the levels at once. Going one at a time finds the same optimum, because
// each level costs the same toll, and a step never gains more from a level than from the one below.
// It needs no table of steps by levels, and only visits the levels that a step nearly reaches.

import ./runs { Run, Step, Terms, Toll, best_runs, gains_at_edges, is_fair_cut }

// A longest run of steps, `from..to`, that are all at `level` or above. `parent` is the position of
// the span around it, in the list that they're both in.
pub data Span { level: Level, parent: Size?, from: Size, to: Size, strength: F64 }

pub type Level = Size where it > 0

pub spec fn pays(span: Span, toll: Toll) -> Bool {
  span.strength > toll and span.strength.is_finite()
}

// True if the span doesn't stop short of a step that's as good as the one at its edge.
pub spec fn has_fair_edges(steps: [Step], from: Int, to: Int) -> Bool {
  is_fair_cut(steps, from, from - 1) and is_fair_cut(steps, to - 1, to)
}

// True if the span pays the toll, and starts and ends with a hit, at a fair cut.
pub spec fn is_sound(span: Span, steps: [Step], toll: Toll) -> Bool {
  span.from < span.to <= steps.size
    and pays(span, toll)
    and steps[span.from].hits > 0.0
    and steps[span.to - 1].hits > 0.0
    and has_fair_edges(steps, span.from, span.to)
}

// True if `a` may be listed before `b`, because it's well before it or is around it.
pub spec fn precedes(a: Span, b: Span) -> Bool {
  a.to < b.from or (a.level < b.level and a.from <= b.from and b.to <= a.to)
}

// True if the span is at level 1, or its parent is one of `spans[..listed]`, and is around it.
pub spec fn has_place(span: Span, spans: [Span], listed: Int) -> Bool {
  at = span.parent else return span.level == 1
  at < listed <= spans.size
    and span.level == spans[at].level + 1
    and span.level > 1
    and spans[at].from <= span.from
    and span.to <= spans[at].to
}

// True if these are nested spans of `count` steps, in outline order, and each pays the toll.
pub spec fn is_outline(spans: [Span], count: Int, toll: Toll) -> Bool {
  every at, span in spans {
    span.from < span.to <= count
      and pays(span, toll)
      and has_place(span, spans, at)
      and every before in 0..at { precedes(spans[before], span) }
  }
}

// Returns the spans in outline order: each is followed by those inside it, and then by later ones.
// `terms_at` returns none for a level that can't be reached. No step may gain from a level above
// `top`, which is why the search ends.
pub fn nest(
  steps: [Step],
  toll: Toll,
  top: ProofOnly<Int>,
  terms_at: pure fn(Level) -> Terms?,
) -> List<Span> {
  proved require every level: Level {
    if level > top and terms_at(level) returns some(terms) {
      every step in steps { terms.gain(step) <= 0.0 }
    }
  }

  claim terminates
  claim every span in result { span.level <= top }
  claim is_outline(result, steps.size, toll)
  claim every span in result { is_sound(span, steps, toll) }
  claim every span in result {
    if terms_at(span.level) returns some(terms) { gains_at_edges(steps, span.from, span.to, terms) }
  }

  var spans = List<Span>()

  // The next span is last. This isn't a recursion, since a scale near 1 makes very many levels.
  var pending = List<Span>()
  if terms_at(1) is some(terms) {
    pending = spans_in(steps, Run { from: 0, to: steps.size }, 1, none, terms, toll)
  }

  while pending.pop() is some(span) {
    // Each span starts later than the one before it, or else is higher.
    decreases (steps.size - next_from(pending, steps.size), top - next_level(pending))

    invariant every each in spans { each.level <= top and is_sound(each, steps, toll) }
    invariant every each in pending { each.level <= top and is_sound(each, steps, toll) }
    invariant every each in spans {
      if terms_at(each.level) returns some(own) { gains_at_edges(steps, each.from, each.to, own) }
    }

    invariant every each in pending {
      if terms_at(each.level) returns some(own) { gains_at_edges(steps, each.from, each.to, own) }
    }

    invariant every at in 0..spans.size { has_place(spans[at], spans, at) }
    invariant every each in pending { has_place(each, spans, spans.size) }
    invariant every j in 0..spans.size {
      every i in 0..j { precedes(spans[i], spans[j]) }
    }

    invariant every listed in spans {
      every each in pending { precedes(listed, each) }
    }

    invariant every j in 0..pending.size {
      every i in 0..j { pending[j].to < pending[i].from }
    }

    prove pending.size == 0 or span.from < next_from(pending, steps.size)
    parent = spans.size
    spans.push(span)
    level = span.level + 1
    terms = terms_at(level) else continue
    pending.append(
      spans_in(steps, Run { from: span.from, to: span.to }, level, parent, terms, toll)
    )
    prove pending.size == 0
      or span.from < next_from(pending, steps.size)
      or (span.from == next_from(pending, steps.size) and span.level < next_level(pending))
  }

  spans
}

spec fn next_from(pending: [Span], end: Int) -> Int { pending.last()?.from else end }
spec fn next_level(pending: [Span]) -> Int { pending.last()?.level else 0 }

// Returns one level's spans inside `bounds`, latest first.
fn spans_in(
  steps: [Step],
  bounds: Run,
  level: Level,
  parent: Size?,
  terms: Terms,
  toll: Toll,
) -> List<Span> {
  require bounds.to <= steps.size

  claim every span in result { span.level == level and span.parent == parent }
  claim every span in result { bounds.from <= span.from < span.to <= bounds.to }
  claim every span in result { pays(span, toll) }
  claim every j in 0..result.size {
    every i in 0..j { result[j].to < result[i].from }
  }

  claim every span in result { gains_at_edges(steps, span.from, span.to, terms) }
  claim if has_fair_edges(steps, bounds.from, bounds.to) {
    every span in result { has_fair_edges(steps, span.from, span.to) }
  }

  var spans = best_runs(steps, bounds, terms, toll).reversed().map(run => {
    strength = total_gain(steps[run.from..run.to], terms)
    Span { level, parent, from: run.from, to: run.to, strength }
  })

  // The search takes each gain off the toll, which rounds differently from adding them up. So it
  // can choose a run that only breaks even, and a tie goes to the lower level.
  spans.retain(span => span.strength > toll)
  spans
}

fn total_gain(steps: [Step], terms: Terms) -> F64 {
  claim result <= 1e40

  var total = 0.0
  for step in steps {
    // One more gain is too small to change a sum this large.
    invariant total <= 1e40

    total += terms.gain(step)
  }

  total
}

// Returns the level of each of `count` steps, given their spans in outline order.
pub fn levels_of(spans: [Span], count: Size) -> List<Int> {
  proved require every span in spans { span.from <= span.to <= count }
  proved require every j in 0..spans.size {
    every i in 0..j { precedes(spans[i], spans[j]) }
  }

  // A step's level is that of the highest span that it's in, or 0 if it's in none.
  claim result.size == count
  claim every span in spans {
    every at in span.from..span.to { result[at] >= span.level }
  }

  claim every at in 0..count {
    result[at] == 0 or any span in spans { span.from <= at < span.to and span.level == result[at] }
  }

  var levels = List.filled(count, 0)
  for span in spans { levels[span.from..span.to].fill(span.level) }

  levels
}

// The difference between two Sizes.
pub type Offset = Int where -(1 << 56) <= it <= 1 << 56

// Returns what to add to a span's level to get its position, for each step that a span starts at.
// Spans that start together are listed together, a level at a time, so one number serves them all.
pub fn index_of(spans: [Span]) -> List<Offset> {
  proved require every at, span in spans {
    span.from < span.to
      and has_place(span, spans, at)
      and every before in 0..at { precedes(spans[before], span) }
  }

  claim every at, span in spans { result.get(span.from) == at - span.level }

  latest = spans.last() else return []
  var index = List.filled(latest.from + 1, Offset(0))
  for at, span in spans {
    // So an entry is only ever overwritten with the same number.
    prove if at > 0 and spans[at - 1].from == span.from { span.level == spans[at - 1].level + 1 }
    index[span.from] = at - span.level
  }

  index
}
