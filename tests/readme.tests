// The example in README.md.

import rolling { Quantile, UsualRange, Window }

fn less(a: Int, b: Int) -> Bool { a < b }

fn is_far(reading: Int, low: Int, high: Int) -> Bool { reading < low - 5 or reading > high + 5 }

test "smoothing and cleaning" {
  readings: List<Int?> = [20, 21, 950, none, 22, 24, 23]  // none is a missing reading.

  expect rolling.medians(readings, Window.trailing(3), less) == [none, none, 21, 21, 22, 24, 23]

  window = Window.centered(5).needing(3)
  usual = UsualRange.between(Quantile.percent(25), Quantile.percent(75))
  expect rolling.replace_outliers(readings, window, usual, less, is_far)
    == [20, 21, 22, none, 22, 24, 23]
}
