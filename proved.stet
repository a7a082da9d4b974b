// Rules that a user relies on, stated without the definitions that the package's own claims use for
// them. This file is only here for its proofs, and users can't import it.

part proved_feeds, proved_gaps, proved_nans
part proofs/proved, proofs/proved_feeds, proofs/proved_nans, proofs/pairs

import ./answers
import ./gaps
import ./outliers { neighbors_of }
import ./places { is_reading_at }
import ./rolling { Count, GapLength, Quantile, UsualRange, Window }
import ./windows { Span, count_readings }

// However many readings are missing, a trailing window has the latest `size` that aren't.
pub proof fn trailing_has_the_latest(items: [Int?], size: Count, position: Size) {
  spec window = Window.trailing(size)
  spec members = window.members(items, position)

  require position < items.size

  claim window.min_readings == size and window.fits(items.size)
  claim members.size == min(size, count_readings(items[..position + 1]))
  claim every member in members {
    member <= position and every later in member..position + 1 {
      items[later] is none or window.holds(items, position, later)
    }
  }

  range_list_join(0, position + 1, items.size)
  filter_none(range_list(position + 1, items.size), other => window.holds(items, position, other))
  counting_back(items, window, size, position, 0)
}

// A centered window has as many readings on each side as it should, if the list has them.
pub proof fn centered_has_both_sides(items: [Int?], size: Count, position: Size) {
  spec window = Window.centered(size)

  require position < items.size

  claim window.min_readings == size and window.fits(items.size)
  claim count_held(items, window, position, 0, position + 1)
    == min(size / 2 + 1, count_readings(items[..position + 1]))
  claim count_held(items, window, position, position + 1, items.size)
    == min((size - 1) / 2, count_readings(items[position + 1..]))

  counting_back(items, window, size / 2 + 1, position, 0)
  counting_ahead(items, window, (size - 1) / 2, position, items.size)
}

// A window measured by time has just the readings whose times are near enough.
pub proof fn time_decides(
  items: [Int?],
  times: List<Moment>,
  length: Duration,
  position: Size,
  other: Size,
) {
  require position < items.size, other < items.size, times.size == items.size, length >= 0s
  claim if length > 0s and Window.trailing_time(times, length) returns window {
    window.holds(items, position, other)
      == (items[other] is not none
        and other <= position
        and times[other].micros() > times[position].micros() - length.micros())
  }

  claim if Window.centered_time(times, length) returns window {
    window.holds(items, position, other)
      == (items[other] is not none
        and -length.micros() <= times[other].micros() - times[position].micros() <= length.micros())
  }
}

pub proof fn needing_only_sets_the_minimum(
  items: [Int?],
  window: Window,
  count: Count,
  position: Size,
  other: Size,
) {
  claim window.needing(count).min_readings == count
  claim window.needing(count).holds(items, position, other) == window.holds(items, position, other)
}

pub proof fn fractions_are_as_given(percent: rolling.Percent, numerator: Int, denominator: Int) {
  require 0 <= numerator <= denominator, denominator >= 1
  claim Quantile.percent(percent) == Quantile.ratio(percent, 100)
  claim Quantile.ratio(numerator, denominator).numerator == numerator
  claim Quantile.ratio(numerator, denominator).denominator == denominator
}

// A quantile is never a whole place from the exact fraction, and it's on the side that was asked
// for.
pub proof fn rounding_is_as_named(wanted: Quantile, size: Count, rounding: Round) {
  spec place = wanted.place(size, rounding)

  // How far the place is above the exact fraction, where `step` is one whole place.
  spec step = wanted.denominator
  spec error = place * step - (size - 1) * wanted.numerator

  claim -step < error < step
  claim if rounding is :floor { error <= 0 }
  claim if rounding is :ceiling { error >= 0 }
  claim if rounding is :half_even {
    2 * error.abs() < step or (2 * error.abs() == step and place % 2 == 0)
  }
}

pub proof fn range_is_as_given(low: Quantile, high: Quantile) {
  require low.numerator * high.denominator <= high.numerator * low.denominator
  claim UsualRange.between(low, high).low == low and UsualRange.between(low, high).high == high
}

// Wild readings can't carry the median off: at most half of the window is on either side of it.
pub proof fn median_is_in_the_middle(items: [Int?], window: Window, position: Size) {
  spec members = window.members(items, position)

  require position < items.size

  claim if rolling.medians(items, window, (a, b) => a < b) returns medians
      and medians[position] is some(median) {
    2 * members.count(at => items.get(at) is some(some(reading)) and reading < median)
        <= members.size
      and 2 * members.count(at => items.get(at) is some(some(reading)) and reading > median)
        <= members.size
  }
}

// Unless it's given a limit, cleaning a list never fills a gap or makes one, and a steady signal
// comes through untouched.
pub fn cleaning_is_harmless(items: [Int?], window: Window, usual: UsualRange) -> List<Int?>
    fails rolling.Problem {
  claim if succeeds {
    every position, item in items { (result[position] is none) == (item is none) }
  }

  claim if succeeds
      and (every a in items {
        every b in items { a is none or b is none or a == b }
      }) {
    result == items
  }

  rolling.replace_outliers(items, window, usual, (a, b) => a < b)
}

// At most half of the window is on either side of a replacement or a filled item. The table `far`
// can stand for any `is_far`.
pub proof fn replacement_is_in_the_middle(
  items: [Int?],
  window: Window,
  usual: UsualRange,
  far: Set<(Int, Int, Int)>,
  longest_gap: GapLength,
  position: Size,
) {
  spec members = window.members(items, position)

  require position < items.size

  // The usual range includes the median.
  require 2 * usual.low.numerator <= usual.low.denominator
  require 2 * usual.high.numerator >= usual.high.denominator

  claim if rolling.replace_outliers(
    items,
    window,
    usual,
    (a, b) => a < b,
    (x, low, high) => far.has((x, low, high)),
    longest_gap,
  ) returns cleaned
      and cleaned[position] != items[position]
      and cleaned[position] is some(replacement) {
    2 * members.count(at => items.get(at) is some(some(reading)) and reading < replacement)
        <= members.size
      and 2 * members.count(at => items.get(at) is some(some(reading)) and reading > replacement)
        <= members.size
  }

  if members.has(position) and members.size > 1 and items[position] is some(own) {
    medians_of_neighbors(own, position, items, members, usual)
  }

  prove every median: Int {
    if is_at(median, (members.size - 1) / 2, items, members) {
      is_in_the_middle(median, items, members)
    }
  } by {
    splits_at(median, (members.size - 1) / 2, items, members)
  }
}

// Whatever the window, a lone wild reading is never copied over another or into a gap. The one at
// `wild` is lone if it's above all the other readings in the window at `position`, or below them
// all.
pub proof fn wild_reading_never_spreads(
  items: [Int?],
  window: Window,
  usual: UsualRange,
  far: Set<(Int, Int, Int)>,
  longest_gap: GapLength,
  position: Size,
  wild: Size,
) {
  spec members = window.members(items, position)
  spec others = neighbors_of(wild, members)

  require position < items.size, wild < items.size, wild != position

  // The usual range includes the median.
  require 2 * usual.low.numerator <= usual.low.denominator
  require 2 * usual.high.numerator >= usual.high.denominator

  claim if rolling.replace_outliers(
    items,
    window,
    usual,
    (a, b) => a < b,
    (x, low, high) => far.has((x, low, high)),
    longest_gap,
  ) returns cleaned
      and cleaned[position] != items[position]
      and items[wild] is some(value)
      and (others.all(at => items.get(at) is some(some(reading)) and reading < value)
        or others.all(at => items.get(at) is some(some(reading)) and reading > value)) {
    cleaned[position] != items[wild]
  }

  replacement_is_in_the_middle(items, window, usual, far, longest_gap, position)
  if items[wild] is some(value) { lone_is_not_in_the_middle(value, wild, items, members) }
}

// `<=` is refused as soon as there's a reading to compare.
pub fn medians_by_at_most(items: [Int?], window: Window) -> List<Int?> fails rolling.Problem {
  claim if items.any(item => item is not none) { fails }

  rolling.medians(items, window, (a, b) => a <= b)
}

// A NaN is refused if two numbers differ, and one is the first reading or they're at most four
// positions apart. Floats with no NaN among them never are.
pub fn medians_of_floats(items: [F64?], window: Window, earlier: Size, later: Size) -> List<F64?>
    fails rolling.Problem {
  spec has_nan = any item in items { item is some(value) and value.is_nan() }

  claim if window.fits(items.size) and not has_nan { succeeds }
  claim if has_nan
      and items.get(earlier) is some(some(a))
      and items.get(later) is some(some(b))
      and (a < b or a > b)
      and earlier < later
      and (earlier == 0 or later - earlier <= 4) {
    fails
  }

  rolling.medians(items, window, (a, b) => a < b)
}

// After `nan_as_missing`, floats are never refused, and no answer is a NaN.
pub fn medians_without_nans(values: [F64], window: Window) -> List<F64?> fails rolling.Problem {
  claim never panics
  claim succeeds == window.fits(values.size)
  claim if succeeds {
    every answer in result { not (answer is some(value) and value.is_nan()) }
  }

  rolling.medians(rolling.nan_as_missing(values), window, (a, b) => a < b)
}

// The other ways to make a window or a range have this claim themselves.
pub fn make_any_setting(
  size: Count,
  needed: Count,
  percent: rolling.Percent,
  part: Int,
  whole: Int,
) {
  require 0 <= part <= whole and whole >= 1
  claim never panics

  _ = Window.trailing(size).needing(needed)
  _ = Quantile.percent(percent)
  _ = Quantile.ratio(part, whole)
}

pub type Call = medians | quantile | quantiles | ranks | flag_outliers | replace_outliers

// A generic function is proved for the comparisons that it's called with. These tables can stand
// for any comparison and any `is_far`, on items that are just labels. Even if they're no order at
// all, each call returns or is refused.
pub fn call_with_any_comparison(
  call: Call,
  items: [Int?],
  window: Window,
  one: Quantile,
  several: [Quantile],
  rounding: Round,
  usual: UsualRange,
  lower: Set<(Int, Int)>,
  far: Set<(Int, Int, Int)>,
  longest_gap: GapLength,
) fails rolling.Problem {
  claim never panics
  claim terminates

  match call {
    :medians => _ = rolling.medians(items, window, (a, b) => lower.has((a, b)))
    :quantile => _ = rolling.quantile(items, window, one, (a, b) => lower.has((a, b)), rounding)
    :quantiles =>
      _ = rolling.quantiles(items, window, several, (a, b) => lower.has((a, b)), rounding)
    :ranks => _ = rolling.ranks(items, window, (a, b) => lower.has((a, b)))
    :flag_outliers => _ = rolling.flag_outliers(
      items,
      window,
      usual,
      (a, b) => lower.has((a, b)),
      (x, low, high) => far.has((x, low, high)),
    )
    :replace_outliers => _ = rolling.replace_outliers(
      items,
      window,
      usual,
      (a, b) => lower.has((a, b)),
      (x, low, high) => far.has((x, low, high)),
      longest_gap,
    )
  }
}
