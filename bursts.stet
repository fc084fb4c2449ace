// Finds nested periods of unusually frequent events, by the method of Jon Kleinberg's "Bursty and
// Hierarchical Structure in Streams" (2002).
//
// This file has the three searches and their options. What they return is in outline.stet, `rank`
// is in ranking.stet, and `Background` is in background.stet.

pub module

must only panic explicitly

part background, outline, ranking, rounding, specs, proofs/background, proofs/rounding

import ./fit/activity
import ./fit/clock
import ./fit/floats { huge_from }
import ./fit/nesting
import ./fit/ordering { offsets_from_earliest, positions, time_order }
import ./fit/runs { toll_for }
import ./fit/shares
import ./fit/timeline { Place, Segment, Timeline }
import ./fit/units

pub type Scale = F64 where it > 1.0 and it.is_finite()
pub type Price = F64 where it >= 0.0 and it.is_finite()

// This isn't an alias of `units.Unit`, since other languages can't take a private module's type.
pub type Unit = Int where it >= 1

pub data Options {
  // Each level is this many times as intense as the one below. It's Kleinberg's s. Halving its
  // distance from 1 about doubles the number of levels, and the work.
  scale: Scale = 2.0,

  // Stepping up a level costs this times ln(n), for n gaps or batches. It's Kleinberg's gamma.
  // Raise it to get fewer bursts.
  price: Price = 1.0,

  // Bursts of events start and end on whole units of this many ticks, counted from time 0. It
  // doesn't change which bursts are found, and batches ignore it.
  unit: Unit = 1,
}

// Finds the stretches in which events come faster than they do in their stream as a whole.
//
// The times may be in any order. Give them in the ticks that their clock resolves. Events that have
// the same time are taken to be spread evenly across that one tick.
pub fn in_times(times: [Int], options: Options = Options {}) -> Outline {
  claim result.scale == options.scale
  claim is_time_order(result.order, times)
  claim every burst in result.bursts { has_its_events(burst, result.order, times, options.unit) }
  claim result.levels.size == max(times.size - 1, 0)

  // A clump that can't pay the price of stepping up isn't a burst.
  claim every burst in result.bursts {
    burst.strength > options.price * F64(result.levels.size).ln()
  }

  // The search ends, since there's a level that no gap is short enough to reach.
  claim terminates
  claim every burst in result.bursts { burst.level <= huge_from(options.scale) }

  // Evenly spaced events produce no bursts.
  claim if is_evenly_spaced(times, result.order) { result.bursts.is_empty() }

  offsets = offsets_from_earliest(times)
  order = time_order(offsets)
  sorted = order.map(at => offsets[at])
  gap_count = max(times.size - 1, 0)
  spans = clock.spans_between(sorted, options.scale, toll_for(gap_count, options.price))
  outline_of(:events(times), order, spans, options.scale).in_units(options.unit)
}

// Finds the stretches in which events outpace a background, such as all the mail that was sent.
//
// The times may be in any order. A gap's length is the background's activity between its events.
pub fn in_times_against(
  times: [Int],
  background: Background,
  options: Options = Options {},
) -> Outline fails InvalidTime {
  claim fails == any time in times { not background.is_active_at(time) }

  // A refusal names the first time that has no activity.
  claim if fails InvalidTime { position } {
    position < times.size
      and not background.is_active_at(times[position])
      and every time in times[..position] { background.is_active_at(time) }
  }

  claim if succeeds { result.scale == options.scale }
  claim if succeeds {
    is_time_order(result.order, times)
      and every burst in result.bursts { has_its_events(burst, result.order, times, options.unit) }
      and result.levels.size == max(times.size - 1, 0)
  }

  claim if succeeds and times.size < 2 { result.bursts.is_empty() }

  // A clump that can't pay the price of stepping up isn't a burst.
  claim if succeeds {
    every burst in result.bursts { burst.strength > options.price * F64(times.size + 1).ln() }
  }

  // The search ends, since there's a level that no gap is short enough to reach.
  claim terminates
  claim if succeeds {
    every burst in result.bursts { burst.level <= 2 * huge_from(options.scale) }
  }

  // Events whose count in every tick is in proportion to its activity produce no bursts.
  claim if succeeds and background.is_matched_by(times) { result.bursts.is_empty() }

  places = background.places_of(times)
  order = time_order(places.map(place => place.tick))
  sorted = order.map(at => places[at])
  proof if background.is_matched_by(times) { proportion_is_kept(background, times, order, sorted) }

  // The stretches before the first event and after the last count toward the price.
  toll = toll_for(times.size + 1, options.price)
  spans = activity.spans_against(sorted, background.timeline, options.scale, toll)
  outline_of(:events(times), order, spans, options.scale).in_units(options.unit)
}

// Of the `total` items that arrived together, `matching` were of the kind that's being tracked.
pub data Batch { matching: Int, total: Int }

// The batch at this position doesn't have `0 <= matching <= total`.
pub data InvalidBatch { position: Size }

InvalidBatch is Shown {
  fn text(self) -> Text {
    "the batch at position {@position} needs a matching count from 0 to its total"
  }
}

// Finds the stretches of batches in which a larger share of the items match than usual.
//
// The batches are in time order. No level's share is over 1, so if half of all the items match or
// more, use a scale below 2, for this key and for any that it's ranked with.
pub fn in_batches(batches: [Batch], options: Options = Options {}) -> Outline fails InvalidBatch {
  claim fails == any batch in batches { batch.matching < 0 or batch.matching > batch.total }

  // A refusal names the first impossible batch.
  claim if fails InvalidBatch { position } {
    position < batches.size
      and (batches[position].matching < 0 or batches[position].matching > batches[position].total)
      and every batch in batches[..position] { 0 <= batch.matching <= batch.total }
  }

  claim if succeeds { result.scale == options.scale }
  claim if succeeds {
    result.order == positions(batches.size)
      and result.levels.size == batches.size
      and every burst in result.bursts { burst.start == burst.first and burst.end == burst.last }
  }

  // A clump that can't pay the price of stepping up isn't a burst.
  claim if succeeds {
    every burst in result.bursts { burst.strength > options.price * F64(batches.size).ln() }
  }

  // The search ends, since there's a level whose share would be over 1.
  claim terminates
  claim if succeeds {
    every burst in result.bursts { burst.level <= huge_from(options.scale) }
  }

  // Batches that all have the same share produce no bursts, whatever their sizes.
  claim if succeeds and shares.is_one_share(batches) { result.bursts.is_empty() }

  // A burst never starts or ends with a batch in which nothing matches, such as an empty one.
  claim if succeeds {
    every burst in result.bursts {
      batches[burst.first].matching > 0 and batches[burst.last].matching > 0
    }
  }

  if batches.find_where(batch => not (0 <= batch.matching <= batch.total)) is some(position) {
    fail InvalidBatch { position }
  }

  spans = shares.spans_among(batches, options.scale, toll_for(batches.size, options.price))
  outline_of(:batches, positions(batches.size), spans, options.scale)
}
