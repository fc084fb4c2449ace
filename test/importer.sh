#!/bin/sh
# Adds the package to a new program, as README.md says to, and releases that program, which relies
# on the claims of every call. slow/readme.sh does the same for the README's examples.
#
# A user's release proves the package's claims again, and can refuse one that `stet prove` accepts
# here. So only a program outside this project shows that the package can be used.
set -eu

package=$PWD
work=$(mktemp -d)
trap 'rm -rf "$work"' EXIT

# A user has none of this machine's proofs.
export STET_CACHE="$work/cache"

stet new "$work/user" tool empty
cd "$work/user"
stet add "$package" local/bursts

# This user has its own type of key, and allows no guard in its code.
cat > src/main.stet <<'END'
must only panic explicitly

import local/bursts { Background, Batch, Burst, Options, Outline, Period, Ranked, Unit }

data Topic { name: Text, year: Int }

spec fn is_apart(outline: Outline) -> Bool {
  every j, later in outline.bursts {
    every earlier in outline.bursts[..j] { earlier.level != later.level or earlier.end < later.start }
  }
}

// A burst's events lie from its start to its end. With a unit of 1, no others do.
spec fn is_placed(burst: Burst, at: Int, time: Int, unit: Unit) -> Bool {
  is_within = burst.start <= time <= burst.end
  if burst.first <= at <= burst.last { is_within } else { unit > 1 or not is_within }
}

fn of_times(times: [Int], options: Options) -> Outline {
  claim terminates
  claim is_apart(result)
  claim every burst in result.bursts {
    every at in 0..times.size {
      is_placed(burst, at, times[result.order[at]], options.unit)
    }
  }

  claim every at in 1..times.size {
    times[result.order[at - 1]] < times[result.order[at]] or result.order[at - 1] < result.order[at]
  }

  claim if every at in 1..times.size { times[result.order[at]] == times[result.order[at - 1]] + 7 } {
    result.bursts.is_empty()
  }

  bursts.in_times(times, options)
}

fn of_times_against(times: [Int], background: Background, options: Options) -> Outline {
  claim terminates
  claim fails == any time in times { not background.is_active_at(time) }
  claim if succeeds {
    is_apart(result) and every burst in result.bursts {
      every at in 0..times.size {
        is_placed(burst, at, times[result.order[at]], options.unit)
      }
    }
  }

  claim if succeeds and background.is_matched_by(times) { result.bursts.is_empty() }

  bursts.in_times_against(times, background, options)
}

fn of_batches(batches: [Batch], options: Options) -> Outline {
  claim terminates
  claim fails == any batch in batches { batch.matching < 0 or batch.matching > batch.total }
  claim if succeeds {
    is_apart(result) and every burst in result.bursts { batches[burst.first].matching > 0 }
  }

  bursts.in_batches(batches, options)
}

fn ranked(outlines: Map<Topic, Outline>) -> List<Ranked<Topic>> {
  claim if succeeds {
    every at in 1..result.size { result[at - 1].burst.strength >= result[at].burst.strength }
  }

  bursts.rank(outlines)
}

fn print_items(outline: Outline) {
  for burst in outline.bursts { Console.print("{outline.items(burst)}") }
}

fn main() {
  frost = of_times([0, 100, 101, 102, 103, 104, 200], Options {})
  flood = of_batches([0, 0, 50].map(matching => Batch { matching, total: 100 }), Options {})
  watched = Background.new([Period { start: 0, end: 999, activity: 1 }])
  minute = Unit.of(60) else panic("it's at least 1")
  thaw = of_times_against([500, 501, 502, 503], watched, Options { unit: minute })
  if frost == flood { panic("outlines can be compared, and these differ") }
  print_items(thaw)
  print_items(frost)
  print_items(flood)
  ranking = ranked(Map.of_pairs([
    (Topic { name: "frost", year: 2026 }, frost),
    (Topic { name: "flood", year: 2026 }, flood),
    (Topic { name: "thaw", year: 2026 }, thaw),
  ]))

  Console.print(ranking.map(entry => entry.key.name).join(" "))
}
END
stet release
test "$(out/main | tail -n 1)" = "flood frost thaw"
