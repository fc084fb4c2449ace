import system { FakeLog, FakeStdout }

test "the demo finds the week, the hour and the two words" {
  var stdout = FakeStdout.new()
  code = with Console = edit stdout, Log = FakeLog.new() { main() }
  expect code == 0
  expect stdout.out.utf8_lossy().lines() == [
    "Bursts of messages:",
    "  day 200 01:19 to day 206 23:17: 96 messages, strength 109.4",
    "    day 203 04:12 to day 205 05:01: 63 messages, strength 59.7",
    "      day 203 14:03 to day 203 14:56: 30 messages, strength 38.3",
    "        day 203 14:03 to day 203 14:56: 30 messages, strength 32.6",
    "          day 203 14:03 to day 203 14:49: 28 messages, strength 11.1",
    "Words in the news:",
    "  election, weeks 6 to 7: strength 44.3",
    "  flood, weeks 3 to 4: strength 41.9",
  ]
}
