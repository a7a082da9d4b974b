// Cases for feeds that were worked out by hand.

import rolling { Feed, Job, Quantile, Rank, TimedFeed }
import ./any_feed { AnyFeed }
import ./helpers { Tagged, has_lower_number, is_far, less, middle_half, minute, show }

const spiked: List<Int?> = [20, 21, 950, none, 22, 24, 23]

test "a trailing window hands back each position with its own item" {
  var feed = Feed.trailing(3, Job.medians(less))
  expect spiked.map(item => show(feed.push(item)))
    == ["0: -", "1: -", "2: 21", "3: 21", "4: 22", "5: 24", "6: 23"]
  expect feed.finish().is_empty()
}

test "a feed that was given nothing hands back nothing" {
  expect Feed.trailing(3, Job.medians(less)).finish().is_empty()
  expect Feed.centered(3, Job.medians(less)).finish().is_empty()
}

fn is_earlier(a: Text, b: Text) -> Bool { a < b }

test "each of many sensors has its own feed of texts" {
  job = Job.medians(is_earlier)
  var feeds = Map<Text, Feed<Text, Text>>(), heard = List<Text>()
  for (sensor, word) in [("a", "fig"), ("b", "yam"), ("a", "kiwi"), ("b", "nut"), ("a", "date")] {
    edit feed = feeds.get_or_insert_by(sensor, () => Feed.centered(3, job, needing: 2))
    heard.push(show(feed.push(word)))
  }

  for _, feed in take feeds { heard.push(show(feed.finish())) }

  expect heard == ["", "", "0: fig", "0: nut", "1: fig", "2: date", "1: nut"]
}

test "a centered window by time waits for an item that's beyond its reach" {
  var feed = TimedFeed.centered(5m, Job.medians(less))
  for (at, reading) in [(0, 10), (2, 30), (5, 20), (5, 40)] {
    expect feed.push(minute(at), reading).is_empty()
  }

  expect show(feed.push(minute(6), none)) == "0: 20"
  expect show(feed.push(minute(11), none)) == "1: 20, 2: 20, 3: 20"
  expect show(feed.finish()) == "4: 30, 5: -"
}

test "an item whose time goes back is refused, and takes no position" {
  var feed = TimedFeed.trailing(10m, Job.medians(less))
  expect show(feed.push(minute(0), 5)) == "0: 5"
  expect show(feed.push(minute(4), 9)) == "1: 5"
  expect feed.push(minute(3), each(some(100), none)) fails :time_goes_back(2)
  expect show(feed.push(minute(4), 7)) == "2: 7"
  expect show(feed.push(minute(10), 8)) == "3: 8"
}

test "a time that's far in the future is taken, and the good ones after it are refused" {
  var feed = TimedFeed.trailing(10m, Job.medians(less))
  expect show(feed.push(minute(0), 5)) == "0: 5"
  expect show(feed.push(minute(365 * 24 * 60), 9)) == "1: 9"
  for at in 2..=1001 { expect feed.push(minute(at), 7) fails :time_goes_back(2) }
}

test "the longest windows work, from the earliest time to the latest" {
  forever = Duration.from_seconds(Int.max_value())
  (earliest, latest) = (Moment.epoch() - forever, Moment.epoch() + forever)
  var by_time = TimedFeed.centered(forever, Job.medians(less))
  expect by_time.push(earliest, 2).is_empty() and by_time.push(latest, 1).is_empty()
  expect show(by_time.finish()) == "0: 1, 1: 1"

  var by_count = Feed.trailing(Int.max_value(), Job.medians(less), needing: 1)
  expect spiked[..3].map(item => show(by_count.push(item))) == ["0: 20", "1: 20", "2: 21"]
}

test "a centered window by count waits for later readings, and not for missing items" {
  var feed = Feed.centered(5, Job.replace_outliers(middle_half, less, is_far), needing: 3)
  expect spiked.map(item => show(feed.push(item)))
    == ["", "", "0: 20", "", "1: 21", "2: 22, 3: -", "4: 22"]
  expect show(feed.finish()) == "5: 24, 6: 23"
}

test "a centered window by count holds back a dead sensor's last readings" {
  var feed = Feed.centered(5, Job.flag_outliers(middle_half, less, is_far), needing: 3)
  expect [20, 21, 22, 21, 950].map(reading => show(feed.push(reading)))
    == ["", "", "0: usual", "1: usual", "2: usual"]
  for _ in 0..10 { expect feed.push(none).is_empty() }
  expect show(feed.finish())
    == "3: usual, 4: too_high, 5: -, 6: -, 7: -, 8: -, 9: -, 10: -, 11: -, 12: -, 13: -, 14: -"
}

test "a verdict takes three readings, and a replacement never affects a later window" {
  readings = [950, 20, 20, 20, 50, 50, 50]
  var flags = Feed.trailing(3, Job.flag_outliers(middle_half, less, is_far), needing: 1)
  expect readings.map(reading => show(flags.push(reading)))
    == ["0: -", "1: -", "2: usual", "3: usual", "4: too_high", "5: usual", "6: usual"]

  var cleaning = Feed.trailing(3, Job.replace_outliers(middle_half, less, is_far), needing: 1)
  expect readings.map(reading => show(cleaning.push(reading)))
    == ["0: 950", "1: 20", "2: 20", "3: 20", "4: 20", "5: 50", "6: 50"]
}

fn filling(longest_gap: Int) -> Job<Int, Int> {
  Job.replace_outliers(middle_half, less, is_far, longest_gap)
}

test "a centered feed by count fills a gap, and is no later for it" {
  items: List<Int?> = [20, 22, 21, none, 23]
  var feed = Feed.centered(3, filling(1))
  expect items.map(item => show(feed.push(item))) == ["", "0: 20", "1: 22", "", "2: 21, 3: 22"]
  expect show(feed.finish()) == "4: 23"
}

test "a trailing feed holds a gap back until it ends or is too long" {
  items: List<Int?> = [10, 12, 11, none, none, 13, none, none, none, none, 14, none]
  var feed = Feed.trailing(3, filling(2))
  expect items.map(item => show(feed.push(item))).join(" | ")
    == "0: 10 | 1: 12 | 2: 11 |  |  | 3: 11, 4: 11, 5: 13 |  |  | 6: -, 7: -, 8: - | 9: - | 10: 14 | "
  expect show(feed.finish()) == "11: 13"
}

test "a missing item with too few readings to be filled doesn't wait" {
  items: List<Int?> = [950, none, 20, none, 21, none]
  var feed = Feed.trailing(3, filling(1), needing: 1)
  expect items.map(item => show(feed.push(item)))
    == ["0: 950", "1: -", "2: 20", "3: -", "4: 21", ""]
  expect show(feed.finish()) == "5: 21"
}

test "a centered feed by time waits for a gap's end, even once the window is complete" {
  items: List<(Int, Int?)> = [(0, none), (1, 13), (2, 11), (3, 12), (6, none), (30, none)]
  var feed = TimedFeed.centered(5m, filling(2))
  expect items.map(((at, item)) => show(feed.push(minute(at), item)))
    == ["", "", "", "", "0: 12", "1: 13, 2: 11, 3: 12"]
  if each(true, false) {
    expect show(feed.finish()) == "4: 12, 5: -"
  } else {
    expect show(feed.push(minute(31), none)) == "4: -"
  }
}

test "a refused item neither ends a gap nor adds to it" {
  var feed = TimedFeed.trailing(10m, filling(1))
  for at, reading in [10, 12, 11] { _ = feed.push(minute(at), reading) }
  expect feed.push(minute(3), none).is_empty()
  expect feed.push(minute(2), each(some(13), none)) fails :time_goes_back(4)

  (next, handed) = each((some(13), "3: 11, 4: 13"), (none, "3: -, 4: -"))
  expect show(feed.push(minute(4), next)) == handed
}

// The answers for five records that tie, in a window that hands each back one item late.
fn answers_for_ties<A: Copy + Owned>(job: Job<Tagged, A>) -> List<A?> {
  pairs = [(2.0, 'a'), (1.0, 'b'), (2.0, 'c'), (2.0, 'd'), (1.0, 'e')]
  records = pairs.map(((number, tag)) => some(Tagged { number, tag }))
  played = AnyFeed.by_count(Feed.centered(4, job, needing: 1)).play(records)
  expect played.handed.map(due => due.map(one => Int(one.position)))
    == [[], [0], [1], [2], [3], [4]]
  played.answers()
}

test "records that tie keep their order" {
  expect answers_for_ties(Job.ranks(has_lower_number))
    == [(1, 2), (0, 3), (2, 4), (3, 4), (0, 3)].map(((place, size)) => some(Rank { place, size }))

  wanted = [0, 50, 100].map(percent => Quantile.percent(percent))
  picks = answers_for_ties(Job.quantiles(wanted, has_lower_number, :ceiling))
  expect picks.filter_map(pick => pick?.map(one => "{one.number}{one.tag}").join(" "))
    == ["1b 2a 2a", "1b 2a 2c", "1b 2c 2d", "1b 2c 2d", "1e 2c 2d"]
}

fn is_at_most(a: F64, b: F64) -> Bool { a <= b }

test "a comparison with <= is refused at the first reading" {
  var feed = Feed.trailing(3, Job.medians(is_at_most), needing: 1)
  expect show(feed.push(none)) == "0: -"
  expect feed.push(1.0) fails :before_itself(1)
  expect show(feed.push(none)) == "1: -"
}

test "an item that's wrong twice over is refused for its time" {
  var feed = TimedFeed.trailing(10m, Job.medians(is_at_most))
  _ = feed.push(minute(1), none)
  expect feed.push(minute(0), 1.0) fails :time_goes_back(1)
}
