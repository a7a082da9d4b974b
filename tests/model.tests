// Compares the package with a slow model, written from SPEC.md, that sorts every window afresh.

import random
import rolling { Count, Quantile, Rank, UsualRange, Verdict, Window }

// Only the level is compared, so the position shows which of several tied readings was chosen.
data Reading { level: Int, position: Int }

fn is_lower(a: Reading, b: Reading) -> Bool { a.level < b.level }

type Shape = trailing(Count) | centered(Count) | trailing_time(Duration) | centered_time(Duration)
data Case { items: List<Reading?>, times: List<Moment>, shape: Shape, min_readings: Count }

// Generated lists are mostly too short to need a second batch, so cases are drawn from a seed.
fn draw_case(seed: u64) -> Case {
  var rng = random.new(seed)
  levels = [2, 6, 1000][rng.below(3)]
  percent_missing = [0, 20, 85][rng.below(3)]
  var items = List<Reading?>(), times = List<Moment>(), now = Moment.from_seconds(-50)
  for position in 0..rng.below(200) {
    reading = Reading { level: rng.below(levels), position }
    items.push(if rng.below(100) < percent_missing { none } else { reading })

    // Many times tie, and a rare long pause empties the window.
    now += if rng.below(40) == 0 { 30s } else { rng.below(3) * 1s }
    times.push(now)
  }

  size = 1 + rng.below([4, 12, 40][rng.below(3)])
  shapes: List<Shape> = [
    :trailing(size),
    :centered(size),
    :trailing_time(size * 1s),
    :centered_time((size - 1) * 1s),
  ]
  Case { items, times, shape: shapes[rng.below(4)], min_readings: 1 + rng.below(size) }
}

fn Case.window(self) -> Window {
  window = match @shape {
    :trailing(size) => Window.trailing(size)
    :centered(size) => Window.centered(size)
    :trailing_time(length) => Window.trailing_time(@times, length)
    :centered_time(radius) => Window.centered_time(@times, radius)
  }

  window.needing(@min_readings)
}

// The stably sorted window at a position, or none if it has too few readings.
fn Case.sorted_window(self, position: Int) -> List<Reading>? {
  so_far = @items[..position + 1].filter_map(item => item)
  later = @items[position + 1..].filter_map(item => item)
  now = @times[position]
  readings = match @shape {
    :trailing(size) => copy so_far.last_items(size)
    :centered(size) => so_far.last_items(size / 2 + 1) + later.first_items(size - size / 2 - 1)
    :trailing_time(length) => so_far.filter(reading => @times[reading.position] > now - length)
    :centered_time(radius) =>
      (so_far + later).filter(reading => (@times[reading.position] - now).abs() <= radius)
  }

  if readings.size < @min_readings { return none }
  readings.sorted_by(reading => (reading.level, reading.position))
}

fn at_or_below(sorted: [Reading], percent: Int) -> Reading {
  sorted[(sorted.size - 1) * percent / 100]
}

fn at_or_above(sorted: [Reading], percent: Int) -> Reading {
  sorted[((sorted.size - 1) * percent + 99) / 100]
}

test "medians agree with the model" (seed: u64) {
  case = draw_case(seed)
  expect rolling.medians(case.items, case.window(), is_lower) == List.filled_by(
    case.items.size,
    at => case.sorted_window(at).map(all => at_or_below(all, 50)),
  )
}

test "quantiles agree with the model" (seed: u64, first: rolling.Percent, second: rolling.Percent) {
  case = draw_case(seed)
  wanted = [Quantile.percent(first), Quantile.percent(second)]
  lower = rolling.quantiles(case.items, case.window(), wanted, is_lower)
  higher = rolling.quantile(case.items, case.window(), wanted[0], is_lower, :ceiling)
  expect lower.size == case.items.size and higher.size == case.items.size
  for position in 0..case.items.size {
    if case.sorted_window(position) is some(sorted) {
      expect lower[position] == [at_or_below(sorted, first), at_or_below(sorted, second)]
      expect higher[position] == at_or_above(sorted, first)
    } else {
      expect lower[position] is none and higher[position] is none
    }
  }
}

fn Case.rank(self, position: Int) -> Rank? {
  sorted = try @sorted_window(position)
  Rank { place: try sorted.find(try @items[position]), size: sorted.size }
}

test "ranks agree with the model" (seed: u64) {
  case = draw_case(seed)
  expect rolling.ranks(case.items, case.window(), is_lower)
    == List.filled_by(case.items.size, position => case.rank(position))
}

// The other readings in a reading's window, sorted, or none if it can't be judged.
fn Case.neighbors(self, position: Int) -> List<Reading>? {
  reading = try @items[position]
  others = (try @sorted_window(position)).filter(other => other != reading)
  if others.is_empty() { none } else { others }
}

fn Case.verdict(self, position: Int, low: Int, high: Int) -> Verdict? {
  level = (try @items[position]).level
  neighbors = try @neighbors(position)
  if level < at_or_below(neighbors, low).level { return :too_low }
  if level > at_or_above(neighbors, high).level { :too_high } else { :usual }
}

test "flags agree with the model" (seed: u64, first: rolling.Percent, second: rolling.Percent) {
  case = draw_case(seed)
  (low, high) = (min(first, second), max(first, second))
  usual = UsualRange.between(Quantile.percent(low), Quantile.percent(high))
  expect rolling.flag_outliers(case.items, case.window(), usual, is_lower)
    == List.filled_by(case.items.size, position => case.verdict(position, low, high))
}

test "replacements agree with the model" (
  seed: u64,
  first: rolling.Percent,
  second: rolling.Percent,
) {
  case = draw_case(seed)
  (low, high) = (min(first, second), max(first, second))
  var expected = copy case.items
  for position in 0..case.items.size {
    if case.verdict(position, low, high) != :usual and case.neighbors(position) is some(neighbors) {
      expected[position] = at_or_below(neighbors, 50)
    }
  }

  usual = UsualRange.between(Quantile.percent(low), Quantile.percent(high))
  expect rolling.replace_outliers(case.items, case.window(), usual, is_lower) == expected
}
