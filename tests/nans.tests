// A NaN that gets through may spoil the windows that hold it, but no others.

import rolling { Due, Feed, Job, Rank, TimedFeed, Window }
import ./any_feed { AnyFeed }
import ./helpers { Tagged, float_is_far, float_less, has_lower_number, middle_half, minute, nan }

fn answers<A: Copy + Owned>(take feed: Feed<F64, A>, items: [F64?]) -> List<A?> {
  AnyFeed.by_count(feed).play(items).answers()
}

const waking: List<F64?> = [950.0, nan, 20.0, 21.0, 19.0, 22.0]

test "a trailing feed's medians are right once a NaN has left, and the next NaN is refused" {
  var feed = Feed.trailing(3, Job.medians(float_less))
  medians = waking.map(item => copy feed.push(item)[0].answer)
  expect medians[..2] == [none, none] and medians[4..] == [20.0, 21.0]
  expect feed.push(nan) fails :unordered(6)
  expect feed.push(23.0) == [Due { position: 6, answer: 22.0 }]
}

test "a centered feed by time is right once a NaN has left" {
  feed = AnyFeed.by_time(TimedFeed.centered(1m, Job.medians(float_less)))
  expect feed.play(waking).answers()[3..] == [20.0, 21.0, 19.0]
}

test "a feed fills a gap and replaces a wild reading once a NaN has left" {
  job = Job.replace_outliers(middle_half, float_less, float_is_far, longest_gap: 1)
  expect answers(Feed.trailing(3, job), [950.0, nan, 20.0, 21.0, 19.0, none, 22.0])[4..]
    == [19.0, 20.0, 22.0]
  expect answers(Feed.centered(5, job), [21.0, nan, 19.0, 20.0, 950.0, 19.0, 19.0])[4] == 19.0
}

test "a feed's ranks are right once a NaN has left" {
  expect answers(Feed.trailing(3, Job.ranks(float_less)), [21.0, nan, 23.0, none, 19.0, 18.0])[5]
    == Rank { place: 0, size: 3 }
}

test "a feed's records that tie keep their order once the NaNs have left" {
  var feed = TimedFeed.trailing(4m, Job.medians(has_lower_number))
  for (at, number, tag) in [
    (0, 23.0, 'a'),
    (1, nan, 'b'),
    (2, nan, 'c'),
    (4, 20.0, 'd'),
    (4, 18.0, 'e'),
  ] {
    _ = feed.push(minute(at), Tagged { number, tag })
  }

  last = Tagged { number: 18.0, tag: 'f' }
  expect feed.push(minute(6), last) == [Due { position: 5, answer: last }]
}

test "a feed is right after NaNs that hid a change" {
  items: List<F64?> = [nan, 950.0, nan, nan, nan, nan, 18.0, 21.0, 22.0, 19.0, 24.0, 23.0, 20.0]
  expect answers(Feed.trailing(6, Job.medians(float_less)), items)[11..] == [21.0, 21.0]
}

fn is_lower_by_both(a: (Int, F64), b: (Int, F64)) -> Bool {
  a.0 < b.0 or (a.0 == b.0 and a.1 < b.1)
}

test "a NaN in a second key isn't refused, but its record can be made missing" {
  records: List<(Int, F64)> = [
    (0, 1.0),
    (1, 950.0),
    (1, nan),
    (1, 20.0),
    (1, 21.0),
    (1, 19.0),
    (1, 22.0),
  ]
  window = Window.trailing(3)
  expect rolling.medians(records.map(record => some(record)), window, is_lower_by_both) succeeds

  var feed = Feed.trailing(3, Job.medians(is_lower_by_both))
  for record in records { expect feed.push(record) succeeds }

  items = records.map(record => if record.1.is_nan() { none } else { some(record) })
  expect rolling.medians(items, window, is_lower_by_both).map(median => median?.1)
    == [none, none, none, 20.0, 21.0, 20.0, 21.0]
}
