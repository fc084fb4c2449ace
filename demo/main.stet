// A program that uses the package. It outlines a year of messages on one topic, and then ranks the
// words that were in the news.
import bursts { Batch, Options, Outline }
import random

const hour = 3600
const day = 24 * hour

// Returns the times, in seconds, of messages that trickle in all year, surge for a week and peak
// for an hour.
fn message_times() -> List<Int> {
  var rng = random.new(7), times = List<Int>()
  for _ in 0..300 { times.push(rng.below(365 * day)) }
  for _ in 0..60 { times.push(200 * day + rng.below(7 * day)) }
  for _ in 0..30 { times.push(203 * day + 14 * hour + rng.below(hour)) }
  times
}

fn when(time: Int) -> Text {
  "day {time / day} {(time % day / hour).zero_pad(2)}:{(time % hour / 60).zero_pad(2)}"
}

fn print_messages() {
  // A scale of 4 takes fewer levels to reach the peak than the default of 2 would.
  outline = bursts.in_times(message_times(), Options { scale: 4.0 })
  for burst in outline.bursts {
    indent = "  ".repeat(burst.level)
    period = "{when(burst.start)} to {when(burst.end)}"
    count = outline.items(burst).size
    Console.print("{indent}{period}: {count} messages, strength {burst.strength.to_fixed(1)}")
  }
}

// How many articles there were in each week, and how many of them used each word.
const articles = [400, 420, 390, 800, 410, 400, 380, 405]

const mentions = [
  ("flood", [2, 3, 1, 90, 35, 4, 2, 3]),
  ("council", [40, 44, 37, 82, 40, 43, 36, 41]),
  ("election", [5, 4, 6, 9, 5, 8, 45, 60]),
]

fn print_words() {
  var outlines = Map<Text, Outline>()
  for (word, counts) in mentions {
    weeks =
      List.filled_by(articles.size, week => Batch { matching: counts[week], total: articles[week] })
    outlines[word] = bursts.in_batches(weeks)
  }

  for entry in bursts.rank(outlines) {
    period = "weeks {entry.burst.start} to {entry.burst.end}"
    Console.print("  {entry.key}, {period}: strength {entry.burst.strength.to_fixed(1)}")
  }
}

fn main() {
  Console.print("Bursts of messages:")
  print_messages()
  Console.print("Words in the news:")
  print_words()
}
