// The examples in README.md.

import rolling { Due, Feed, Job, Quantile, TimedFeed, UsualRange, Window }

fn less(a: Int, b: Int) -> Bool { a < b }

fn is_far(reading: Int, low: Int, high: Int) -> Bool { reading < low - 5 or reading > high + 5 }

fn show(items: [Int?]) -> Text { items.map(item => item.map(n => "{n}") else "-").join(" ") }

test "smoothing and cleaning" {
  readings: List<Int?> = [20, 21, 950, none, 22, 24, 23]  // none is a missing reading.

  expect show(rolling.medians(readings, Window.trailing(3), less)) == "- - 21 21 22 24 23"

  window = Window.centered(5).needing(3)
  usual = UsualRange.between(Quantile.percent(25), Quantile.percent(75))
  expect show(rolling.replace_outliers(readings, window, usual, less, is_far))
    == "20 21 22 - 22 24 23"
}

test "following a live feed" {
  var feed = Feed.centered(3, Job.medians(less))
  expect feed.push(20) == []  // Position 0 waits for one later reading.
  expect feed.push(950) == [Due { position: 0, answer: none }]  // It had too few readings.
  expect feed.push(21) == [Due { position: 1, answer: 21 }]
  expect feed.finish() == [Due { position: 2, answer: none }]
}

fn is_colder(a: F64, b: F64) -> Bool { a < b }

test "feeding floats by time, with NaNs as missing" {
  var feed = TimedFeed.trailing(10m, Job.medians(is_colder)), medians = List<F64?>()
  for minute, value in [F64.nan(), 18.5, 18.0, F64.nan(), 85.0] {
    item = if value.is_nan() { none } else { some(value) }
    for due in feed.push(Moment.epoch() + minute * 1m, item) { medians.push(due.answer) }
  }

  expect medians == [none, 18.5, 18.0, 18.0, 18.5]
}

test "checking each time against my own clock first" {
  var feed = TimedFeed.trailing(10m, Job.medians(less)), medians = List<Int?>()
  now = Clock.now()
  for (time, reading) in [(now - 2m, 20), (now + 365 * 24h, 21), (now - 1m, 22), (now, 24)] {
    if time > Clock.now() + 5s { continue }  // The sensor's clock may be a little ahead of mine.
    for due in feed.push(time, reading) { medians.push(due.answer) }
  }

  expect medians == [20, 20, 22]
}

test "filling short gaps" {
  readings: List<Int?> = [10, 12, 11, none, none, 13, none, none, none, 14]
  usual = UsualRange.between(Quantile.percent(25), Quantile.percent(75))
  expect rolling.replace_outliers(readings, Window.trailing(3), usual, less, is_far, longest_gap: 2)
    == [10, 12, 11, 11, 11, 13, none, none, none, 14]

  var feed = Feed.trailing(3, Job.replace_outliers(usual, less, is_far, longest_gap: 2))
  for reading in [10, 12, 11] { _ = feed.push(reading) }
  expect feed.push(none) == []  // This may yet be the start of an outage.
  expect feed.push(13) == [Due { position: 3, answer: 11 }, Due { position: 4, answer: 13 }]
}
