// What a search returns.

part of bursts

// A longest stretch whose gaps or batches are all at `level` or above.
pub data Burst {
  // The outermost bursts are at level 1.
  level: Size,

  // The position in `Outline.bursts` of the burst around this one, or none at level 1.
  parent: Size?,

  // The times of its first and last events, or the positions of its first and last batches. Times
  // are rounded outward to `Options.unit`, except where that would reach another burst.
  start: Int,
  end: Int,

  // Its items are `Outline.order[first..=last]`, which `Outline.items` returns.
  first: Size,
  last: Size,

  // How much better its level fits it than the level below does, as the natural logarithm of the
  // ratio of their likelihoods. It's Kleinberg's weight.
  strength: F64,
}

// The burst isn't one of those that the outline lists.
pub data InvalidBurst {}

InvalidBurst is Shown {
  fn text(self) -> Text { "the burst isn't one of this outline's" }
}

// What a search found in one stream: its bursts, nested like the headings of a document, and the
// level of each gap or batch.
pub type Outline {
  // Each burst is followed by those inside it, and then by later ones.
  pub readonly bursts: List<Burst>,

  // The level of each gap or batch, in time order. It's 0 outside all bursts.
  pub readonly levels: List<Int>,

  // The positions of all the events or batches in the list that was searched, in time order.
  pub readonly order: List<Size>,

  // The scale that the search was given.
  pub readonly scale: Scale,

  // A burst's position in `bursts` is its level plus the entry for its first item, so `items` needs
  // no search.
  index: List<nesting.Offset>,
}
  // Every burst has some items. That's a `where`, since an importer can't use a type's claim to
  // prove a guard.
  where bursts.all(burst => burst.first <= burst.last < order.size)
  claim every burst in @bursts { burst.start <= burst.end }

  // A strength is never NaN or infinite, so any two can be compared.
  claim every burst in @bursts { burst.strength > 0.0 and burst.strength.is_finite() }

  // Every burst lies wholly inside one at the level below.
  claim every burst in @bursts {
    if burst.parent is some(at) {
      at < @bursts.size
        and burst.level > 1
        and @bursts[at].level == burst.level - 1
        and is_inside(burst, @bursts[at])
    } else {
      burst.level == 1
    }
  }

  // A burst is listed after those around it, and those that end before it starts. It overlaps no
  // others, and so none at its own level.
  claim every j in 0..@bursts.size {
    every i in 0..j {
      is_before(@bursts[i], @bursts[j])
        or (@bursts[i].level < @bursts[j].level and is_inside(@bursts[j], @bursts[i]))
    }
  }

  // The levels and the bursts say the same thing, so either can be worked out from the other.
  claim levels_agree(@levels, @bursts, @order.size - @levels.size)
  claim every burst in @bursts { is_longest(burst, @levels, @order.size - @levels.size) }

  claim every at, burst in @bursts { @index.get(burst.first) == at - burst.level }

// The index is private, so importers couldn't compare outlines without this.
pub Outline is Equal

// Returns the positions of a burst's events or batches in the list that was searched, in time
// order. It fails unless the burst equals one of this outline's, in every field.
pub fn Outline.items(self, burst: Burst) -> [Size] fails InvalidBurst {
  claim succeeds == @bursts.has(burst)
  claim if succeeds {
    result.size == burst.last - burst.first + 1
      and every at in burst.first..=burst.last { result[at - burst.first] == @order[at] }
  }

  offset = @index.get(burst.first) else fail InvalidBurst {}
  if @bursts.get(offset + burst.level) != burst { fail InvalidBurst {} }
  @order[burst.first..=burst.last]
}

// What a search was given: events at these times, or batches.
type Items = events([Int]) | batches

// A batch's time is its position.
fn Items.time_of(self, item: Size) -> Int {
  proved require if self is :events(times) { item < times.size }

  match self {
    :events(times) => times[item]
    :batches => item
  }
}

// How many more items than steps a stretch has. A batch is a step, but gap i lies between events i
// and i + 1.
fn Items.extra(self) -> Int {
  match self {
    :events(_) => 1
    :batches => 0
  }
}

// Makes a burst of each span. `order` puts the items in time order.
fn outline_of(
  items: Items,
  take order: List<Size>,
  spans: [nesting.Span],
  scale: Scale,
) -> Outline {
  proved require nesting.is_outline(spans, max(order.size - items.extra(), 0), 0.0)
  proved require match items {
    :events(times) => is_time_order(order, times) and splits_no_tick(spans, order, times)
    :batches => every at, item in order { item == at }
  }

  claim result.scale == scale and result.order == old order
  claim result.levels.size == max(result.order.size - items.extra(), 0)
  claim result.bursts.size == spans.size and every at, burst in result.bursts {
    burst.level == spans[at].level
      and burst.strength == spans[at].strength
      and burst.first == spans[at].from
      and burst.last == spans[at].to - 1 + items.extra()
  }

  claim every burst in result.bursts {
    match items {
      :events(times) => has_its_events(burst, result.order, times, unit: 1)
      :batches => burst.start == burst.first and burst.end == burst.last
    }
  }

  bursts = spans.map(span => {
    last = span.to - 1 + items.extra()
    Burst {
      level: span.level,
      parent: span.parent,
      start: items.time_of(order[span.from]),
      end: items.time_of(order[last]),
      first: span.from,
      last,
      strength: span.strength,
    }
  })

  levels = nesting.levels_of(spans, max(order.size - items.extra(), 0))

  // allow(slow-guard): it's one more pass over the bursts
  Outline { bursts, levels, order, scale, index: nesting.index_of(spans) }
}
