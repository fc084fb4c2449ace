// Compares the levels of batches with the paper's search, in numbers that are precise enough to
// tell a tie from a near miss. The model calls nothing of the package's.

import big { Integer }
import bursts { Batch, Options, in_batches }
import random
import ./drawn { up_to }

// A cost is a whole number of 2^-256ths.
const places = 256

fn two_to_the(exponent: Int) -> Integer { Integer.from_int(1).shl(exponent) }
fn quotient(a: Integer, b: Integer) -> Integer { a.div_rounded(b, :half_even) else panic("not 0") }

fn fixed(x: F64) -> Integer {
  Integer.from_float(x.ldexp(places)) else panic("it's finite")
}

// Returns ln(a / b), for a ratio from 1 to 2.
fn ln_of_ratio(a: Integer, b: Integer) -> Integer {
  var term = quotient(a.sub(b).shl(places), a.add(b)), sum = Integer.from_int(0), odd = 1
  square = term.mul(term).shr(places)
  while not term.is_zero() {
    sum = sum.add(quotient(term, Integer.from_int(odd)))
    term = term.mul(square).shr(places)
    odd += 2
  }

  sum.shl(1)
}

const ln_2 = ln_of_ratio(two_to_the(1), two_to_the(0))

fn ln(n: Integer) -> Integer {
  bits = n.magnitude.bit_length() - 1
  ln_2.mul_int(bits).add(ln_of_ratio(n, two_to_the(bits)))
}

// What one matching item and one other item cost at a level.
data Surprise { matching: Integer, other: Integer }

fn surprises(batches: [Batch], scale: F64) -> List<Surprise> {
  var over = Integer.from_i128(batches.sum(batch => i128(batch.matching)))
  var under = Integer.from_i128(batches.sum(batch => i128(batch.total)))
  var levels = List<Surprise>()
  while over.compare(under) <= 0 {
    impossible = two_to_the(2 * places)
    other = if over == under { impossible } else { ln(under).sub(ln(under.sub(over))) }
    levels.push(Surprise { matching: ln(under).sub(ln(over)), other })

    // A scale has no more than 52 binary places.
    over = over.mul(fixed(scale).shr(places - 52))
    under = under.shl(52)
  }

  levels
}

data Path { levels: List<Int>, cost: Integer }

fn Path.then(self, level: Int, batch: Batch, at_level: Surprise, toll: Integer) -> Path {
  fit = at_level.matching.mul_int(batch.matching)
    .add(at_level.other.mul_int(batch.total - batch.matching))
  steps_up = max(level - (@levels.last() else 0), 0)
  Path { levels: @levels + [level], cost: @cost.add(fit).add(toll.mul_int(steps_up)) }
}

// Each level adds 2^-128, which is far more than this model's rounding, so the lower wins a tie.
fn Path.rank(self) -> Integer { @cost.add(two_to_the(places - 128).mul_int(@levels.sum())) }

fn best_of(paths: [Path]) -> Path {
  var best = paths[0]
  for path in paths {
    if path.rank().compare(best.rank()) < 0 { best = path }
  }

  best
}

// No batch is above its level in the lowest of the best choices. If any is below it, the difference
// in cost is within the margin that README.md gives.
fn expect_lowest_best_levels(batches: [Batch], options: Options) {
  model = surprises(batches, options.scale)
  toll = ln(Integer.from_int(batches.size)).mul(fixed(options.price)).shr(places)
  levels = in_batches(batches, options).levels
  var given = Path { levels: [], cost: Integer.from_int(0) }
  var paths: List<Path> = [given]
  for at, batch in batches {
    given = given.then(levels[at], batch, model[levels[at]], toll)
    paths = List.filled_by(model.size, level => {
      best_of(paths.map(path => path.then(level, batch, model[level], toll)))
    })
  }

  best = best_of(paths)
  var stake = Integer.from_int(0)
  for at, batch in batches {
    expect levels[at] <= best.levels[at]
    (low, high) = (model[levels[at]], model[best.levels[at]])
    stake = stake
      .add(low.matching.sub(high.matching).mul_int(batch.matching))
      .add(high.other.sub(low.other).mul_int(batch.total - batch.matching))
      .add(toll.mul_int(best.levels[at] - levels[at]))
  }

  expect given.cost.sub(best.cost).compare(stake.mul(fixed(2e-14)).shr(places)) <= 0
}

test "small counts get the lowest of the best levels" (seed: u16) {
  var rng = random.new(seed)
  batches = [Batch { matching: 1, total: 2 }] + List.filled_by(1 + rng.below(4), _ => {
    total = rng.below(13)
    Batch { matching: rng.below(total + 1) * rng.below(2), total }
  })

  options = Options { scale: each(1.5, 2.0, 3.0), price: each(0.0, 1.0) }
  expect_lowest_best_levels(batches, options)
}

// Returns `count` batches with many ties at one level, for the scale a / b. At that level, `worth`
// matching items make up for exactly one other item, so each batch gains a whole number of times
// ln(scale). Some counts are as large as 2^`bits`, and the level's share may be very near 1.
fn tied_batches(edit rng: random.Rng, a: Int, b: Int, count: Int, bits: Int) -> List<Batch> {
  powers = max(Int(F64(bits) / F64(a).log2()), 2)
  worth = 1 + rng.below(powers - 1)
  level = 1 + rng.below(min(powers - worth, 4))

  // The whole stream's share has to be `matching` in `matching + others`.
  matching = (a.pow(worth) - b.pow(worth)) * b.pow(level)
  others = (a.pow(worth + 1) - b.pow(worth + 1)) * a.pow(level - 1) - matching

  var batches = List.filled_by(count - 2, _ => {
    other = rng.below(3)
    hits = max(worth * other + rng.below(7) - 3, 0)
    Batch { matching: hits, total: hits + other }
  })

  // Two more batches bring it to that.
  hits = batches.sum(batch => batch.matching)
  misses = batches.sum(batch => batch.total) - hits
  copies = max(hits / matching, misses / others) + 1
  batches.push(Batch { matching: 0, total: copies * others - misses })
  batches.push(Batch { matching: copies * matching - hits, total: copies * matching - hits })
  if rng.below(2) == 0 { rng.shuffle(edit batches) }
  batches
}

test "batches that are full of ties get the lowest of the best levels, at any size" (seed: u16) {
  var rng = random.new(seed)

  // With a whole scale, the price of stepping up is a whole number of times ln(scale) too.
  (a, b, count) = each((2, 1, 8), (3, 1, 9), (7, 1, 7), (3, 2, 6), (33, 32, 6))
  batches = tied_batches(edit rng, a, b, count, bits: each(6, 56))
  room = Int.max_value() / (batches.map(batch => batch.total).max() else 1)
  factor = each(1, min(up_to(edit rng, bits: 60), room))
  expect_lowest_best_levels(
    batches.map(batch => Batch { matching: batch.matching * factor, total: batch.total * factor }),
    Options { scale: F64(a) / F64(b), price: F64(rng.below(3) * [1, factor][rng.below(2)]) },
  )
}
