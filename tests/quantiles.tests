import rolling { Quantile, Window }
import ./helpers { less }

test "several quantiles come in the order that they were asked for" {
  readings: List<Int?> = [50, 10, 40, 20, 30, 60]
  wanted = [Quantile.percent(100), Quantile.percent(25), Quantile.percent(0)]
  expect rolling.quantiles(readings, Window.trailing(5), wanted, less)
    == [none, none, none, none, [50, 20, 10], [60, 20, 10]]
}

test "the upper median is the ceiling of a half" {
  readings: List<Int?> = [4, 1, 3, 2]
  window = Window.trailing(2)
  expect rolling.medians(readings, window, less) == [none, 1, 1, 2]
  expect rolling.quantile(readings, window, Quantile.percent(50), less, :ceiling) == [none, 4, 3, 3]
}

test ":half_even picks the nearer reading, or from halfway the one whose place is even" {
  (eighths, nearer) = each((1, 10), (3, 20), (5, 20), (7, 30), (2, 10), (6, 30))
  readings: List<Int?> = [30, 10, 20]
  window = Window.trailing(3)
  wanted = Quantile.ratio(eighths, 8)
  expect rolling.quantile(readings, window, wanted, less, :half_even) == [none, none, nearer]
  expect rolling.quantiles(readings, window, [wanted], less, :half_even) == [none, none, [nearer]]
}

test "asking for no quantiles still shows which windows have enough readings" {
  readings: List<Int?> = [4, 1]
  expect rolling.quantiles(readings, Window.trailing(2), [], less) == [none, List<Int>()]
}
