// Lets a test try the same thing on each of the package's calls.

import rolling { Quantile, UsualRange, Window }

pub type Call = medians | quantile | quantiles | ranks | flag_outliers | replace_outliers

// This is checked against its signature, so it only compiles while every call takes any item that
// can be copied, even one that holds a borrow.
pub fn Call.run<T: Copy>(self, items: [T?], window: Window, before: fn(T, T) -> Bool) {
  half = Quantile.percent(50)
  usual = UsualRange.between(half, half)
  match self {
    :medians => _ = rolling.medians(items, window, before)
    :quantile => _ = rolling.quantile(items, window, half, before)
    :quantiles => _ = rolling.quantiles(items, window, [half], before)
    :ranks => _ = rolling.ranks(items, window, before)
    :flag_outliers => _ = rolling.flag_outliers(items, window, usual, before)
    :replace_outliers => _ = rolling.replace_outliers(items, window, usual, before)
  }
}
