test "0 is the first place and 1 is the last, however it's rounded" {
  rounding = each(Round.all)
  expect Quantile.percent(0).place_among(7, rounding) == 0
  expect Quantile.percent(100).place_among(7, rounding) == 6
  expect Quantile.percent(50).place_among(1, rounding) == 0
}

test "a fraction that falls between two places is rounded as asked" {
  third = Quantile.ratio(1, 3)
  expect third.place_among(6, :floor) == 1
  expect third.place_among(6, :ceiling) == 2
  expect third.place_among(6, :half_up) == 2
  expect third.place_among(5, :half_up) == 1
}

// In floats, 0.29 * 100 is just under 29, and 0.07 * 100 is just over 7.
test "a fraction that falls on a place isn't rounded" {
  expect Quantile.percent(29).place_among(101, :floor) == 29
  expect Quantile.percent(7).place_among(101, :ceiling) == 7
}

test "huge terms don't overflow" {
  almost_all = Quantile.ratio(Int.max_value() - 1, Int.max_value())
  expect almost_all.place_among(1_000_001, :floor) == 999_999
}

test "quantiles are compared as fractions" {
  expect Quantile.ratio(1, 3).is_at_most(Quantile.percent(34))
  expect not Quantile.ratio(1, 3).is_at_most(Quantile.percent(33))
  expect Quantile.ratio(Int.max_value(), Int.max_value()).is_at_most(Quantile.percent(100))
}
