// Why bursts still nest, and don't overlap, once they're in whole units.

part of bursts

// Rounding keeps two bursts' starts in order, and their ends, and doesn't close a gap between them.
proof fn rounding_keeps_order(a: Burst, b: Burst, bursts: [Burst], unit: Unit) {
  require any burst in bursts { burst.end == a.end }
  require any burst in bursts { burst.start == b.start }

  claim if a.start <= b.start {
    start_in_units(a, bursts, unit) <= start_in_units(b, bursts, unit)
  }

  claim if b.end <= a.end {
    end_in_units(b, bursts, unit) <= end_in_units(a, bursts, unit)
  }

  claim if a.end < b.start {
    end_in_units(a, bursts, unit) < start_in_units(b, bursts, unit)
  }
}
