// Cases with NaNs that were worked out by hand. nan_model.tests draws others at random.

import rolling { Due, Feed, Job, Rank, TimedFeed, Window }
import ./any_feed { AnyFeed }
import ./calls { Call }
import ./helpers {
  Tagged, float_is_far, float_less, has_lower_number, middle_half, minute, nan, show,
}

// Which NaNs a call on a list refuses.

fn medians_of(readings: [F64?]) -> List<F64?> {
  rolling.medians(readings, Window.trailing(3), (a, b) => a < b)
}

fn run_on_floats(call: Call, readings: [F64?]) {
  call.run(readings, Window.trailing(3), (a, b) => a < b)
}

test "a NaN is refused, wherever it is" {
  call = each(Call.all)
  expect run_on_floats(call, [nan, 2.0, 1.0]) fails :unordered(0)
  expect run_on_floats(call, [nan, 1.0, 2.0]) fails :unordered(0)
  expect run_on_floats(call, [2.0, nan, 1.0]) fails :unordered(1)
  expect run_on_floats(call, [1.0, none, 2.0, nan]) fails :unordered(3)
}

test "NaNs that alternate with numbers are refused" {
  expect run_on_floats(each(Call.all), [nan, 9.0, nan, 1.0, nan, 5.0]) fails :unordered(0)
}

test "three NaNs in a row don't hide a change, whatever is missing among them" {
  readings =
    List<F64?>.filled(each(1..10), nan) + [9.0, nan, none, none, nan, none, nan, each(1.0, 10.0)]
  expect run_on_floats(each(Call.all), readings) fails :unordered(0)
}

test "no number of NaNs hides a change from the first reading" {
  readings: List<F64?> = [none, 9.0]
  expect run_on_floats(
    each(Call.all),
    readings + List<F64?>.filled(100, nan) + [each(1.0, 10.0)],
  ) fails :unordered(2)
}

test "a short list is refused just when it has a NaN and two numbers that differ" {
  choices: List<F64?> = [none, nan, 1.0, 2.0]
  for code in 0..4.pow(5) {
    readings = List.filled_by(5, at => copy choices[code / 4.pow(at) % 4])
    if readings.find_where(item => item?.is_nan() == true) is some(first_nan)
        and readings.has(1.0)
        and readings.has(2.0) {
      expect medians_of(readings) fails :unordered(at) and at == first_nan
    } else {
      expect medians_of(readings) succeeds
    }
  }
}

// Which NaNs a feed refuses.

test "a NaN is refused once the readings have changed" {
  var feed = Feed.trailing(3, Job.medians(float_less), needing: 1)
  expect feed.push(1.0) == [Due { position: 0, answer: 1.0 }]
  expect feed.push(2.0) == [Due { position: 1, answer: 1.0 }]
  expect feed.push(nan) fails :unordered(2)
  expect feed.push(3.0) == [Due { position: 2, answer: 2.0 }]
}

// Whether a NaN is refused after these readings, which are all taken.
fn refuses_nan_after(readings: [F64?]) -> Bool {
  var feed = Feed.trailing(2, Job.medians(float_less))
  for reading in readings { _ = feed.push(reading) }
  _ = feed.push(nan) catch :unordered(position) { return position == readings.size }
  false
}

test "a change is seen from the first reading, or from one of the four before" {
  changed = each(1.0, 10.0)
  expect refuses_nan_after([none, some(9.0)] + List<F64?>.filled(100, nan) + [changed])

  start = List<F64?>.filled(each(1..8), nan)
  expect refuses_nan_after(start + [9.0, nan, none, none, nan, none, nan, changed])
  expect not refuses_nan_after(start + [9.0, nan, nan, nan, nan, changed])
}

test "a refused NaN neither ends a gap nor adds to it" {
  job = Job.replace_outliers(middle_half, float_less, float_is_far, longest_gap: 1)
  var feed = Feed.trailing(3, job)
  for reading in [20.0, 21.0, 22.0] { _ = feed.push(reading) }
  expect feed.push(none).is_empty()
  for _ in 0..2 { expect feed.push(nan) fails :unordered(4) }
  expect show(feed.push(23.0)) == "3: 21, 4: 23"
}

test "a refused NaN's time makes nothing due" {
  var feed = TimedFeed.centered(5m, Job.medians(float_less))
  expect feed.push(minute(0), 10.0).is_empty() and feed.push(minute(1), 20.0).is_empty()
  expect feed.push(minute(60), nan) fails :unordered(2)
  expect feed.push(minute(2), 30.0).is_empty()
  expect show(feed.finish()) == "0: 20, 1: 20, 2: 20"
}

// A NaN that gets through may spoil the windows that hold it, but no others.

test "a list is right on both sides of NaNs that hide a change" {
  readings: List<F64?> = [nan, 20.0, 20.0, 20.0, nan, nan, nan, nan, 950.0, 950.0, 950.0]
  medians = medians_of(readings)
  expect medians[3] == 20.0 and medians[10] == 950.0

  ranks = rolling.ranks(readings, Window.trailing(3), float_less)
  expect ranks[each(3, 10)] == Rank { place: 2, size: 3 }
}

fn answers<A: Copy + Owned>(take feed: Feed<F64, A>, items: [F64?]) -> List<A?> {
  AnyFeed.by_count(feed).play(items).answers()
}

const waking: List<F64?> = [950.0, nan, 20.0, 21.0, 19.0, 22.0]

test "a trailing feed's medians are right once a NaN has left, and the next NaN is refused" {
  var feed = Feed.trailing(3, Job.medians(float_less))
  medians = waking.map(item => copy feed.push(item)[0].answer)
  expect medians[..2] == [none, none] and medians[4..] == [20.0, 21.0]
  expect feed.push(nan) fails :unordered(6)
  expect feed.push(23.0) == [Due { position: 6, answer: 22.0 }]
}

test "a centered feed by time is right once a NaN has left" {
  feed = AnyFeed.by_time(TimedFeed.centered(1m, Job.medians(float_less)))
  expect feed.play(waking).answers()[3..] == [20.0, 21.0, 19.0]
}

test "a feed fills a gap and replaces a wild reading once a NaN has left" {
  job = Job.replace_outliers(middle_half, float_less, float_is_far, longest_gap: 1)
  expect answers(Feed.trailing(3, job), [950.0, nan, 20.0, 21.0, 19.0, none, 22.0])[4..]
    == [19.0, 20.0, 22.0]
  expect answers(Feed.centered(5, job), [21.0, nan, 19.0, 20.0, 950.0, 19.0, 19.0])[4] == 19.0
}

test "a feed's ranks are right once a NaN has left" {
  expect answers(Feed.trailing(3, Job.ranks(float_less)), [21.0, nan, 23.0, none, 19.0, 18.0])[5]
    == Rank { place: 0, size: 3 }
}

test "a feed's records that tie keep their order once the NaNs have left" {
  var feed = TimedFeed.trailing(4m, Job.medians(has_lower_number))
  for (at, number, tag) in [
    (0, 23.0, 'a'),
    (1, nan, 'b'),
    (2, nan, 'c'),
    (4, 20.0, 'd'),
    (4, 18.0, 'e'),
  ] {
    _ = feed.push(minute(at), Tagged { number, tag })
  }

  last = Tagged { number: 18.0, tag: 'f' }
  expect feed.push(minute(6), last) == [Due { position: 5, answer: last }]
}

test "a feed is right after NaNs that hid a change" {
  items: List<F64?> = [nan, 950.0, nan, nan, nan, nan, 18.0, 21.0, 22.0, 19.0, 24.0, 23.0, 20.0]
  expect answers(Feed.trailing(6, Job.medians(float_less)), items)[11..] == [21.0, 21.0]
}

// The sure way with a NaN is to make it missing.

test "a NaN can be treated as missing" {
  readings = rolling.nan_as_missing([3.0, nan, F64.infinity(), 1.0])
  expect medians_of(readings) == [none, none, none, 3.0]
}

test "a slow sensor's column, with NaN where it has no reading, works after nan_as_missing" {
  numbers = [20.0, 21.0, 950.0, 22.0]
  column = List.filled_by(20, row => if row % 5 == 1 { numbers[row / 5] } else { nan })
  medians = medians_of(rolling.nan_as_missing(column))
  expect medians
    == List<F64?>.filled(11, none) + List<F64?>.filled(5, 21.0) + List<F64?>.filled(4, 22.0)
}

fn is_lower_by_both(a: (Int, F64), b: (Int, F64)) -> Bool {
  a.0 < b.0 or (a.0 == b.0 and a.1 < b.1)
}

test "a NaN in a second key isn't refused, but its record can be made missing" {
  records: List<(Int, F64)> = [
    (0, 1.0),
    (1, 950.0),
    (1, nan),
    (1, 20.0),
    (1, 21.0),
    (1, 19.0),
    (1, 22.0),
  ]
  window = Window.trailing(3)
  expect rolling.medians(records.map(record => some(record)), window, is_lower_by_both) succeeds

  var feed = Feed.trailing(3, Job.medians(is_lower_by_both))
  for record in records { expect feed.push(record) succeeds }

  items = records.map(record => if record.1.is_nan() { none } else { some(record) })
  expect rolling.medians(items, window, is_lower_by_both).map(median => median?.1)
    == [none, none, none, 20.0, 21.0, 20.0, 21.0]
}
