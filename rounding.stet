// Gives an outline's starts and ends in whole units.

part of bursts

// Rounds each burst's start and end outward to whole units. If one burst ends and another starts in
// the same unit, that end and that start stay where they are, or else the two would overlap.
fn Outline.in_units(take self, unit: Unit) -> Outline {
  claim is_in_units(result, old self, unit)
  claim every at, burst in (old self).bursts {
    result.bursts[at].start <= burst.start and burst.end <= result.bursts[at].end
  }

  claim if unit == 1 { identical(result, old self) }

  if unit == 1 { return self }

  // An outline lists its bursts by their starts.
  starts = @bursts.map(burst => burst.start)
  ends = @bursts.map(burst => burst.end).sorted()
  bursts = @bursts.map(burst => Burst {
    ..burst,
    start: units.rounded_start(burst.start, ends, unit),
    end: units.rounded_end(burst.end, starts, unit),
  })

  proof each_start_is_rounded(bursts, @bursts, ends, unit)
  proof each_end_is_rounded(bursts, @bursts, starts, unit)
  prove every i, a in @bursts {
    every j, b in @bursts {
      (if is_inside(b, a) { is_inside(bursts[j], bursts[i]) })
        and (if is_before(a, b) { is_before(bursts[i], bursts[j]) })
    }
  } by {
    rounding_keeps_order(a, b, @bursts, unit)
  }

  // allow(slow-guard): it's one more pass over the bursts
  Outline { ..self, bursts }
}
