// Lists and windows that are far longer than the model's, and what they cost in comparisons.

import rolling { Window }

const size = 20_000

fn scrambled(position: Int) -> Int { position * 7919 % 10_007 }

// Sorting a window of 1,000 afresh would take about 9,000 for each item.
fn expect_few_comparisons(readings: [Int?], window: Window) {
  var comparisons = 0
  _ = rolling.medians(readings, window, (a, b) => {
    comparisons += 1
    a < b
  })

  expect comparisons < 25 * readings.size
}

test "a window that keeps growing isn't sorted afresh" {
  expect_few_comparisons(
    List<Int?>.filled_by(size, at => scrambled(at)),
    Window.trailing(size).needing(1),
  )
}

test "long gaps don't cause extra sorting" {
  readings = List<Int?>.filled_by(size, at => if at % 3000 < 2000 { none } else { scrambled(at) })
  expect_few_comparisons(readings, Window.centered(1001))
}

test "bursts and pauses don't cause extra sorting" {
  times =
    List.filled_by(size, at => Moment.epoch() + (at / 1000) * 1h + max(at % 1000 - 900, 0) * 10s)
  expect_few_comparisons(
    List<Int?>.filled_by(size, at => scrambled(at)),
    Window.trailing_time(times, 5s),
  )
}

test "a long window gives the median that sorting does" {
  medians = rolling.medians(
    List<Int?>.filled_by(size, at => scrambled(at)),
    Window.trailing(2001),
    (a, b) => a < b,
  )
  for position in 2000..size by 499 {
    expect medians[position]
      == List.filled_by(2001, age => scrambled(position - age)).sorted()[1000]
  }
}
