// Two readings can't show which of them is wild, so it takes three in a window to judge one.

import rolling { Verdict, Window }
import ./helpers { is_far, less, middle_half, minute }

fn verdicts(readings: [Int?], window: Window) -> List<Verdict?> {
  rolling.flag_outliers(readings, window, middle_half, less, is_far)
}

fn cleaned(readings: [Int?], window: Window) -> List<Int?> {
  rolling.replace_outliers(readings, window, middle_half, less, is_far)
}

test "a wild first reading isn't copied over the second" {
  readings: List<Int?> = [950, 21, 22, 21, 22]
  window = Window.trailing_time([0, 1, 2, 3, 4].map(minute), 10m)
  expect cleaned(readings, window) == readings
  expect verdicts(readings, window) == [none, none, :usual, :usual, :usual]
}

test "a wild reading after an outage isn't copied over the next" {
  readings: List<Int?> = [20, 21, 22, -400, 22, 21, 22]
  window = Window.trailing_time([0, 1, 2, 60, 61, 62, 63].map(minute), 10m)
  expect cleaned(readings, window) == readings
  expect verdicts(readings, window) == [none, none, :usual, none, none, :usual, :usual]
}

test "a pair that's alone in its window doesn't change places" {
  readings: List<Int?> = [20, 21, 22, 950, 22, 20, 21, 22]
  window = Window.centered_time([0, 1, 2, 30, 31, 60, 61, 62].map(minute), 5m)
  expect cleaned(readings, window) == readings
  expect verdicts(readings, window) == [:usual, :usual, :usual, none, none, :usual, :usual, :usual]
}

test "it takes three readings even if the window needs fewer" {
  readings: List<Int?> = [21, 950, 22, 21, 22]
  window = Window.centered(3).needing(each(1, 2))
  expect cleaned(readings, window) == [21, 22, 22, 21, 22]
  expect verdicts(readings, window) == [none, :too_high, :usual, :usual, none]
}

test "a window of one or two never gives a verdict" {
  readings: List<Int?> = [21, 950, 22, 21]
  size = each(1, 2)
  window = each(Window.trailing(size), Window.centered(size))
  expect cleaned(readings, window) == readings
  expect verdicts(readings, window) == [none, none, none, none]
}

test "a window of two still gives medians and ranks" {
  readings: List<Int?> = [21, 950, 22, 21]
  window = Window.trailing(2)
  expect rolling.medians(readings, window, less) == [none, 21, 22, 21]
  expect rolling.ranks(readings, window, less).map(rank => rank?.place) == [none, 1, 0, 0]
}

test "missing readings don't count toward the three" {
  window = Window.centered_time([0, 1, 2, 3].map(minute), 5m)

  two: List<Int?> = [21, none, none, 950]
  expect cleaned(two, window) == two
  expect verdicts(two, window) == [none, none, none, none]

  three: List<Int?> = [21, none, 22, 950]
  expect cleaned(three, window) == [21, none, 22, 22]
  expect verdicts(three, window) == [:usual, none, :usual, :too_high]
}

test "judging starts at the third reading, or later if the window needs more" {
  readings: List<Int?> = [21, 22, 950, 21, -400]
  window = Window.trailing_time([0, 1, 2, 3, 4].map(minute), 10m)
  expect cleaned(readings, window) == [21, 22, 22, 21, 21]
  expect verdicts(readings, window) == [none, none, :too_high, :usual, :too_low]

  expect cleaned(readings, window.needing(4)) == [21, 22, 950, 21, 21]
  expect verdicts(readings, window.needing(4)) == [none, none, none, :usual, :too_low]
}
