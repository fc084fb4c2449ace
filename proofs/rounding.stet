// Why bursts still nest, and don't overlap, once they're in whole units.

part of bursts

// Rounding keeps two bursts' starts in order, and their ends, and doesn't close a gap between them.
proof fn rounding_keeps_order(a: Burst, b: Burst, bursts: [Burst], unit: Unit) {
  require any burst in bursts { burst.end == a.end }
  require any burst in bursts { burst.start == b.start }

  claim if a.start <= b.start {
    start_in_units(a, bursts, unit) <= start_in_units(b, bursts, unit)
  }

  claim if b.end <= a.end {
    end_in_units(b, bursts, unit) <= end_in_units(a, bursts, unit)
  }

  claim if a.end < b.start {
    end_in_units(a, bursts, unit) < start_in_units(b, bursts, unit)
  }
}

// Looking among the sorted ends, or the starts, is the same as looking among the bursts. As lemmas,
// these don't have an outline's claims in the way, so an importer's release proves them sooner.
proof fn each_start_is_rounded(rounded: [Burst], bursts: [Burst], ends: [Int], unit: Unit) {
  require rounded.size == bursts.size, is_permutation(ends, bursts.map(burst => burst.end))
  require every at, burst in bursts {
    rounded[at].start
      == if any end in ends { units.opening(burst.start, unit) <= end < burst.start } {
        burst.start
      } else {
        units.opening(burst.start, unit)
      }
  }

  claim every at, burst in bursts { rounded[at].start == start_in_units(burst, bursts, unit) }
}

proof fn each_end_is_rounded(rounded: [Burst], bursts: [Burst], starts: [Int], unit: Unit) {
  require rounded.size == bursts.size, starts == bursts.map(burst => burst.start)
  require every at, burst in bursts {
    rounded[at].end
      == if any start in starts { burst.end < start <= units.closing(burst.end, unit) } {
        burst.end
      } else {
        units.closing(burst.end, unit)
      }
  }

  claim every at, burst in bursts { rounded[at].end == end_in_units(burst, bursts, unit) }
}
