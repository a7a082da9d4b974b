// Feeds that run for a long time. test/feed_costs.sh measures their work and their memory.

import rolling { Count, Feed, Job, Quantile, TimedFeed }
import ./calls { Call }
import ./helpers { float_less, less, middle_half, nan }

type Signal = random | rising | falling | steady

fn Signal.at(self, position: Int) -> Int {
  match self {
    :random => position * position * 7919 % 1_000_003
    :rising => position
    :falling => -position
    :steady => 7
  }
}

fn count_handed_back<A: Copy + Owned>(
  job: Job<Int, A>,
  signal: Signal,
  size: Count,
  items: Int,
) -> Int {
  var feed = Feed.centered(size, job, needing: 1), handed = 0
  for position in 0..items { handed += feed.push(signal.at(position)).size }
  handed + feed.finish().size
}

fn run(call: Call, signal: Signal, size: Count, items: Int) -> Int {
  quartiles = [Quantile.percent(25), Quantile.percent(75)]
  match call {
    :medians => count_handed_back(Job.medians(less), signal, size, items)
    :quantile => count_handed_back(Job.quantile(quartiles[0], less), signal, size, items)
    :quantiles => count_handed_back(Job.quantiles(quartiles, less), signal, size, items)
    :ranks => count_handed_back(Job.ranks(less), signal, size, items)
    :flag_outliers => count_handed_back(Job.flag_outliers(middle_half, less), signal, size, items)
    :replace_outliers =>
      count_handed_back(Job.replace_outliers(middle_half, less), signal, size, items)
  }
}

test "a long feed hands back every position" {
  expect run(each(Call.all), each(Signal.all), 101, 1000) == 1000
}

// Gives a trailing window of `size` the whole numbers in 0..readings, and then `gap` missing items.
// Returns whether the last reading and each missing item got `median`.
fn keeps_its_median(size: Count, readings: Int, gap: Int, median: Int) -> Bool {
  var feed = Feed.trailing(size, Job.medians(less))
  for number in 0..readings - 1 { _ = feed.push(number) }
  for position in readings - 1..readings + gap {
    due = feed.push(if position < readings { position } else { none })
    if due != [rolling.Due { position, answer: median }] { return false }
  }

  true
}

test "a window by count keeps its median through a long gap" {
  expect keeps_its_median(1001, 10_000, 10_000, 9499)
}

// A reading each second, among them NaNs that get through, since the numbers never change.
fn run_by_time(items: Int) -> Int {
  var feed = TimedFeed.centered(50s, Job.medians(float_less)), handed = 0
  for second in 0..items {
    choices: List<F64?> = [nan, 1.0, none]
    handed += feed.push(Moment.from_seconds(second), choices[second % 3]).size
  }

  handed
}

test "a long feed by time is only ever its reach behind" { expect run_by_time(1000) == 949 }

// Gives a trailing window of 2 * half + 1 a 5 and a NaN in turn, `half` of each, and then the whole
// numbers in 0..readings. Returns whether each window that holds only those got its median.
fn recovers_from_nans(half: Count, readings: Int) -> Bool {
  var feed = Feed.trailing(2 * half + 1, Job.medians(float_less))
  for position in 0..2 * half {
    _ = feed.push(if position % 2 == 0 { 5.0 } else { nan })
  }

  for number in 0..readings {
    median = feed.push(F64(number))[0].answer
    if number >= 2 * half and median != F64(number - half) { return false }
  }

  true
}

test "a long window is right once its NaNs have left" { expect recovers_from_nans(500, 10_000) }

// Keeps a feed for each sensor. In turn, each has a long gap, whose positions all have to wait.
fn outlast_gaps(sensors: Int) -> Int {
  var feeds = List.filled_by(sensors, _ => Feed.centered(3, Job.medians(less))), handed = 0
  for edit feed in feeds {
    for _ in 0..5000 { handed += feed.push(none).size }
    handed += feed.push(7).size
  }

  handed
}

test "the positions of a gap are all due with the next reading" { expect outlast_gaps(2) == 10_000 }

// Cleans ten readings, `gap` missing items and one more reading, and counts the items it fills.
fn count_filled(gap: Int, longest_gap: Int) -> Int {
  var feed = Feed.trailing(10, Job.replace_outliers(middle_half, less, longest_gap: longest_gap))
  var answers = 0
  for position in 0..gap + 11 {
    item = if 10 <= position < 10 + gap { none } else { some(7) }
    answers += feed.push(item).count(due => due.answer == 7)
  }

  answers - 11
}

test "a long gap is filled whole or not at all" {
  expect count_filled(5000, 5000) == 5000 and count_filled(5000, 4999) == 0
}
