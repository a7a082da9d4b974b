// Cases for filling gaps that were worked out by hand.

import rolling { Window }
import ./helpers { Tagged, float_is_far, has_lower_number, is_far, less, middle_half, minute }

fn cleaned(items: [Int?], window: Window, longest_gap: Int) -> List<Int?> {
  rolling.replace_outliers(items, window, middle_half, less, is_far, longest_gap)
}

test "a gap is only filled if a limit is given" {
  items: List<Int?> = [20, 21, 950, none, 22, 24, 23]
  window = Window.centered(5).needing(3)
  expect cleaned(items, window, 1) == [20, 21, 22, 22, 22, 24, 23]
  expect cleaned(items, window, 0) == [20, 21, 22, none, 22, 24, 23]
  expect rolling.replace_outliers(items, window, middle_half, less, is_far)
    == [20, 21, 22, none, 22, 24, 23]
}

test "a gap that's longer than the limit stays missing, all of it" {
  items: List<Int?> = [10, 12, 11, none, none, 13, none, none, none, 14]
  window = Window.trailing(3)
  expect cleaned(items, window, 1) == items
  expect cleaned(items, window, 2) == [10, 12, 11, 11, 11, 13, none, none, none, 14]
  expect cleaned(items, window, each(3, Int.max_value()))
    == [10, 12, 11, 11, 11, 13, 12, 12, 12, 14]
}

test "filling takes three readings, even if the window needs fewer" {
  expect cleaned([950, none, 20, none, 21, none], Window.trailing(3).needing(1), 1)
    == [950, none, 20, none, 21, 21]
}

test "filling takes as many readings as the window needs" {
  expect cleaned([5, 6, 7, none, 8, none], Window.trailing(4), 1) == [5, 6, 7, none, 8, 6]
}

test "a gap at either end counts like any other, in items and not in time" {
  items: List<Int?> = [none, 13, 11, 12, none, none]
  window = Window.centered_time([0, 1, 2, 3, 6, 30].map(minute), 5m)
  expect cleaned(items, window, 1) == [12, 13, 11, 12, none, none]
  expect cleaned(items, window, 2) == [12, 13, 11, 12, 12, none]
}

test "a gap gets the very item that finding medians gives" {
  pairs = [(2.0, 'a'), (1.0, 'b'), (2.0, 'c'), (2.0, 'd')]
  records = pairs.map(((number, tag)) => some(Tagged { number, tag }))
  filled = rolling.replace_outliers(
    records + [none],
    Window.trailing(4),
    middle_half,
    has_lower_number,
    (reading, low, high) => float_is_far(reading.number, low.number, high.number),
    longest_gap: 1,
  )
  expect filled == records + [records[0]]
}

test "with no readings, there's nothing to fill with" {
  items = List<Int?>.filled(each(0..4), none)
  expect cleaned(items, Window.centered(3).needing(1), 5) == items
}
