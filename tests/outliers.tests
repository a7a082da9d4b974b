import rolling { Quantile, UsualRange, Window }
import ./helpers { is_far, less, middle_half }

const lowest_to_highest = UsualRange.between(Quantile.percent(0), Quantile.percent(100))

test "a reading is judged by the others in its window" {
  readings: List<Int?> = [20, 21, 950, 22, 21, -40, 21]
  expect rolling.flag_outliers(readings, Window.centered(3), lowest_to_highest, less)
    == [none, :usual, :too_high, :usual, :usual, :too_low, none]
}

test "a reading that ties with an end of the range is usual" {
  readings: List<Int?> = [5, 5, 5, 5]
  expect rolling.flag_outliers(readings, Window.centered(5).needing(1), middle_half, less)
    == [:usual, :usual, :usual, :usual]
}

test "a reading that's missing, alone or one of a pair isn't judged" {
  readings: List<Int?> = [1, none, 9, 20]
  expect rolling.flag_outliers(readings, Window.trailing(3).needing(1), middle_half, less)
    == [none, none, none, :too_high]
}

// Tukey's rule: an outlier is more than one and a half times the range's width outside it.
fn is_past_fence(reading: Int, low: Int, high: Int) -> Bool {
  2 * max(low - reading, reading - high) > 3 * (high - low)
}

test "is_far lets small departures pass" {
  (last, verdict) = each((6, rolling.Verdict.too_low), (7, :usual), (15, :usual), (16, :too_high))
  readings: List<Int?> = [10, 10, 11, 12, 12, last]
  expect rolling.flag_outliers(readings, Window.trailing(6), middle_half, less, is_past_fence)[5]
    == verdict
}

test "an outlier gets its neighbors' median, and all else is left alone" {
  readings: List<Int?> = [900, 10, 12, none, 950, 11, 10, 12, 11]
  expect rolling.replace_outliers(readings, Window.centered(5), middle_half, less, is_past_fence)
    == [900, 10, 12, none, 11, 11, 10, 12, 11]
}

// If later windows saw the replacements, the 50s would all be replaced, and the step would be lost.
test "a replacement doesn't affect later windows" {
  readings: List<Int?> = [1, 1, 50, 50, 50]
  expect rolling.replace_outliers(readings, Window.trailing(3), lowest_to_highest, less)
    == [1, 1, 1, 50, 50]
}

// The last 22 is above both of its neighbors, one of which is the wild reading.
test "a wild reading isn't copied over its neighbor" {
  readings: List<Int?> = [22, 22, -400, 22, 21, 21]
  expect rolling.replace_outliers(readings, Window.centered(3), lowest_to_highest, less)
    == [22, 22, 22, 21, 21, 21]
}

fn trend(step: Int) -> List<Int?> { List<Int?>.filled_by(1000, at => at * step) }

test "with no is_far, a trailing window replaces all of a steady rise or fall" {
  step = each(1, -1)
  readings = trend(step)
  cleaned = rolling.replace_outliers(readings, Window.trailing(101), lowest_to_highest, less)
  expect cleaned == readings[..100] + readings[50..950]
  expect cleaned[999] == 949 * step
}

test "a steady rise or fall is kept by a centered window, or by a margin that covers it" {
  readings = trend(each(1, -1))
  only_the_median = UsualRange.between(Quantile.percent(50), Quantile.percent(50))
  usual = each(lowest_to_highest, middle_half, only_the_median)
  expect rolling.replace_outliers(readings, Window.centered(each(3, 101)), usual, less) == readings
  expect rolling.replace_outliers(
    readings,
    Window.trailing(101),
    usual,
    less,
    (reading, low, high) => reading < low - 101 or reading > high + 101,
  ) == readings
}

test "two wild readings can hide each other in a short window" {
  readings: List<Int?> = [20, 21, 22, 950, 950, 21, 20, 22]
  expect rolling.replace_outliers(readings, Window.centered(5), middle_half, less, is_far)
    == readings
  expect rolling.replace_outliers(readings, Window.centered(7), middle_half, less, is_far)
    == [20, 21, 22, 21, 22, 21, 20, 22]
}

test "a window by count reaches back past an outage, and may replace a good reading" {
  earlier: List<Int?> = [20, 21, 22, 21, 20]
  outage = List<Int?>.filled(10, none)
  readings = earlier + outage + [60, 61, 62]
  expect rolling.replace_outliers(readings, Window.trailing(5), middle_half, less, is_far)
    == earlier + outage + [21, 61, 62]
}

test "a usual range needn't include the median, and a wild reading may then be copied" {
  readings: List<Int?> = [20, 21, 950]
  only_the_lowest = UsualRange.between(Quantile.percent(0), Quantile.percent(0))
  expect rolling.replace_outliers(readings, Window.centered(3), only_the_lowest, less)
    == [20, 950, 950]
}
