// Lists and windows that are far longer than the model's, and what they cost in comparisons.

import rolling { Window }
import ./calls { Call }
import ./helpers { middle_half }

const size = 20_000

fn scrambled(position: Int) -> Int { position * 7919 % 10_007 }

type Scene = short | long | growing | steady | gaps | bursts

fn Scene.readings(self) -> List<Int?> {
  List<Int?>.filled_by(size, at => match self {
    :steady => 7
    :gaps if at % 3000 < 2000 => none
    else => scrambled(at)
  })
}

// Each hour has 900 readings at once, and then 100 that are ten seconds apart.
fn time_in_burst(position: Int) -> Moment {
  Moment.epoch() + (position / 1000) * 1h + max(position % 1000 - 900, 0) * 10s
}

fn Scene.window(self) -> Window {
  match self {
    :short => Window.trailing(10)
    :long | :steady => Window.trailing(1000)
    :growing => Window.trailing(size).needing(1)
    :gaps => Window.centered(1001)
    :bursts => Window.trailing_time(List.filled_by(size, time_in_burst), 5s)
  }
}

// test/work.sh also measures all the work that this takes.
fn count_comparisons(call: Call, scene: Scene) -> Int {
  count_comparisons_on(scene.readings(), call, scene.window())
}

fn count_comparisons_on(readings: [Int?], call: Call, window: Window) -> Int {
  var comparisons = 0
  call.run(readings, window, (a, b) => {
    comparisons += 1
    a < b
  })

  comparisons
}

// Sorting a window of 1,000 afresh would take about 9,000 for each item.
test "no call sorts a window afresh" {
  call = each(Call.all)

  // To judge a reading, it's compared with both ends of its usual range.
  for_judging = if call is :flag_outliers | :replace_outliers { 2 } else { 0 }
  expect count_comparisons(call, each(Scene.all)) < (25 + for_judging) * size
}

test "a long window gives the median that sorting does" {
  medians = rolling.medians(
    List<Int?>.filled_by(size, at => scrambled(at)),
    Window.trailing(2001),
    (a, b) => a < b,
  )
  for position in 2000..size by 499 {
    expect medians[position]
      == List.filled_by(2001, age => scrambled(position - age)).sorted()[1000]
  }
}

test "a long gap doesn't make the readings after it cost more" {
  readings = List<Int?>.filled_by(size, at => scrambled(at))
  with_gap = readings[..5] + List<Int?>.filled(size, none) + readings[5..]
  (call, window) = (each(Call.all), Window.trailing(10))
  without_gap = count_comparisons_on(readings, call, window)
  expect count_comparisons_on(with_gap, call, window) <= without_gap + without_gap / 10
}

// Cleans ten readings and then `gap` missing items, and counts the items it fills.
fn count_filled(gap: Int, longest_gap: Int) -> Int {
  items = List<Int?>.filled(10, 7) + List<Int?>.filled(gap, none)
  cleaned = rolling.replace_outliers(
    items,
    Window.trailing(10),
    middle_half,
    (a, b) => a < b,
    longest_gap: longest_gap,
  )
  cleaned[10..].count(item => item == 7)
}

test "a long gap is filled whole or not at all" {
  expect count_filled(size, size) == size and count_filled(size, size - 1) == 0
}
