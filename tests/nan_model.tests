// Lets NaNs through in every way that they can get in, and compares each window that holds none
// with the model in model.tests, which sorts it afresh.

import random
import rolling { Job, UsualRange }
import ./any_feed { AnyFeed }
import ./feed_model { schedule }
import ./model { Case, Fraction, Limit, Reading, draw_case, in_order, is_far_by_position }

// A reading at this level ties with every other, as a NaN does.
const nan = -1

fn is_lower(a: Reading, b: Reading) -> Bool {
  a.level != nan and b.level != nan and a.level < b.level
}

// A case whose NaNs all come before any change shows, so that a feed takes them. A list only does
// if none ever shows. Until one does, the level can still change behind four NaNs in a row, so long
// as the first reading is a NaN too.
fn draw_with_nans(seed: u64, never_shows: Bool) -> Case {
  var case = draw_case(seed), rng = random.new(seed +% 1)
  case.items.truncate(70)
  case.times.truncate(70)
  shows_at = if never_shows { case.items.size } else { rng.below(30) }
  (levels, starts_with_nan) = ([2, 6, 1000][rng.below(3)], rng.below(3) > 0)
  var level = rng.below(levels), is_nan = starts_with_nan, nans_in_a_row = 0
  for position, item in copy case.items {
    if item is none { continue }
    if position >= shows_at or (starts_with_nan and nans_in_a_row >= 4) {
      level = rng.below(levels)
    }

    is_nan = is_nan and position < shows_at
    case.items[position] = Reading { level: if is_nan { nan } else { level }, position }
    nans_in_a_row = if is_nan { nans_in_a_row + 1 } else { 0 }
    if rng.below(3) == 0 { is_nan = not is_nan }
  }

  case
}

// The positions whose answers a user can rely on.
fn without_nans(case: Case) -> List<Int> {
  List
    .filled_by(case.items.size, position => position)
    .filter(position => case.sorted_window(position)?.any(reading => reading.level == nan) != true)
}

// A feed's answers. Unless it fills gaps, each has to come just when it's due.
fn fed<A: Copy + Owned + Equal>(case: Case, job: Job<Reading, A>, fills: Bool = false) -> List<A?> {
  played = AnyFeed.new(case, job).play(case.items, case.times)
  expect fills or played.handed == schedule(case, played.answers())
  played.answers()
}

type Way = list | feed | feed_that_never_shows_a_change

// Few cases put a NaN just where it could do harm, so these try several for each seed.

test "no NaN spoils the median, a quantile or the rank in a window that doesn't hold it" (
  seed: u64,
  fraction: Fraction,
  rounding: Round,
) {
  way = each(Way.all)
  case = draw_with_nans(seed +% u64(each(0..8)), way is not :feed)
  (items, window, wanted) = (case.items, case.window(), fraction.quantile())
  (medians, quantile, quantiles, ranks) = if way is :list {
    (
      rolling.medians(items, window, is_lower),
      rolling.quantile(items, window, wanted, is_lower, rounding),
      rolling.quantiles(items, window, [wanted], is_lower, rounding),
      rolling.ranks(items, window, is_lower),
    )
  } else {
    (
      fed(case, Job.medians(is_lower)),
      fed(case, Job.quantile(wanted, is_lower, rounding)),
      fed(case, Job.quantiles([wanted], is_lower, rounding)),
      fed(case, Job.ranks(is_lower)),
    )
  }

  for at in without_nans(case) {
    sorted = case.sorted_window(at)
    expect medians[at] == sorted.map(all => model.median(all))
    expect quantile[at] == sorted.map(all => model.pick(all, fraction, rounding))
    expect quantiles[at] == sorted.map(all => [fraction].map(one => model.pick(all, one, rounding)))
    expect ranks[at] == case.rank(at)
  }
}

test "no NaN spoils the verdict or the cleaning in a window that doesn't hold it" (
  seed: u64,
  first: Fraction,
  second: Fraction,
  limit: Limit,
) {
  way = each(Way.all)
  case = draw_with_nans(seed +% u64(each(0..8)), way is not :feed)
  (items, window) = (case.items, case.window())
  (low, high) = in_order(first, second)
  usual = UsualRange.between(low.quantile(), high.quantile())
  (verdicts, cleaned) = if way is :list {
    (
      rolling.flag_outliers(items, window, usual, is_lower, is_far_by_position),
      rolling.replace_outliers(items, window, usual, is_lower, is_far_by_position, limit),
    )
  } else {
    (
      fed(case, Job.flag_outliers(usual, is_lower, is_far_by_position)),
      fed(case, Job.replace_outliers(usual, is_lower, is_far_by_position, limit), fills: true),
    )
  }

  for at in without_nans(case) {
    expect verdicts[at] == case.verdict(at, low, high, is_far_by_position)
    expect cleaned[at] == match items[at] {
      none => case.filled(at, limit)
      some(_) => case.cleaned(at, low, high, is_far_by_position)
    }
  }
}
