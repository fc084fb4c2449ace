test "each segment starts where the one before it ends" {
  var timeline = Timeline.new()
  expect timeline.tick_count() == 0 and timeline.total() == 0

  timeline.add(10, 7)
  timeline.add(1, 5)
  expect timeline.tick_count() == 11 and timeline.total() == 12
  expect timeline.segments == [
    Segment { first: 0, last: 9, activity: 7, before: 0 },
    Segment { first: 10, last: 10, activity: 5, before: 7 },
  ]
}
