// Finds the median, any quantile or an item's own rank within every sliding window of a list.
//
// Each function takes the items, where none is a missing reading, a window, and a comparison such
// as `(a, b) => a < b`. It returns one answer for each position, which is none if that position's
// window has too few readings.
//
// For items that come one at a time, give a `Job` to a `Feed` or a `TimedFeed`.

pub module

import ./comparisons { is_plainly_faulty }
import ./feeds
import ./fractions
import ./gaps
import ./jobs
import ./outliers
import ./places { is_order, is_placed, is_reading_at }
import ./problems
import ./sorted_window { SortedWindow }
import ./streams
import ./windows { Span }

pub type Count = windows.Count
pub type Window = windows.Window
pub type Percent = fractions.Percent
pub type Quantile = fractions.Quantile
pub type UsualRange = outliers.UsualRange
pub type Verdict = outliers.Verdict
pub type GapLength = gaps.GapLength
pub type Problem = problems.Problem
pub type Job<T, A> = jobs.Job<T, A>
pub type Feed<T, A> = feeds.Feed<T, A>
pub type TimedFeed<T, A> = feeds.TimedFeed<T, A>
pub type Due<A> = streams.Due<A>

// Where a reading stands among the `size` readings of its window. The lowest has place 0, and of
// readings that tie, the earlier has the lower place.
pub data Rank { place: Size, size: Size }

// Prepares floats for the other functions, by treating each NaN as a missing reading.
pub fn nan_as_missing(values: [F64]) -> List<F64?> {
  claim result.size == values.size
  claim every position, value in values {
    identical(result[position], if value.is_nan() { none } else { some(value) })
  }

  values.map(value => if value.is_nan() { none } else { value })
}

// The middle reading of each window, or the lower of the two in the middle.
pub fn medians<T: Copy>(items: [T?], window: Window, before: fn(T, T) -> Bool) -> List<T?>
    fails Problem {
  from items
  claim if window.fits(items.size) and is_order(items, before) { succeeds }
  claim if succeeds { not is_plainly_faulty(items, before) }
  claim if succeeds { result.size == items.size and window.fits(items.size) }
  claim if succeeds {
    every position, answer in result {
      members = window.members(items, position)
      match answer {
        none => members.size < window.min_readings
        some(reading) => members.size >= window.min_readings
          and is_reading_at(reading, (members.size - 1) / 2, items, members, before)
      }
    }
  }

  quantile(items, window, Quantile.percent(50), before)
}

// The reading that's `wanted` of the way up each window. If that falls between two readings,
// `rounding` chooses one: `:floor` the lower, `:ceiling` the higher and `:half_even` the nearer.
pub fn quantile<T: Copy>(
  items: [T?],
  window: Window,
  wanted: Quantile,
  before: fn(T, T) -> Bool,
  rounding: Round = :floor,
) -> List<T?> fails Problem {
  from items
  claim if window.fits(items.size) and is_order(items, before) { succeeds }
  claim if succeeds { not is_plainly_faulty(items, before) }
  claim if succeeds { result.size == items.size and window.fits(items.size) }
  claim if succeeds {
    every position, answer in result {
      is_quantile(answer, position, items, window, wanted, before, rounding)
    }
  }

  var sorted = SortedWindow.new(items, window, before), answers = List<T?>()
  for position in 0..items.size {
    invariant sorted.can_go_to(position, items)  // For users' proofs, so don't prune it.
    invariant sorted.is_ready_for(position, items, window, before)
    invariant answers.size == position

    sorted.slide_to(position, before)
    if sorted.size() < window.min_readings {
      answers.push(none)
    } else {
      answers.push(sorted.reading_at(items, wanted.place_among(sorted.size(), rounding)))
    }
  }

  answers
}

// Like `quantile`, but finds several in one pass. Each answer lists them in the order of `wanted`.
pub fn quantiles<T: Copy>(
  items: [T?],
  window: Window,
  wanted: [Quantile],
  before: fn(T, T) -> Bool,
  rounding: Round = :floor,
) -> List<List<T>?> fails Problem {
  from items
  claim if window.fits(items.size) and is_order(items, before) { succeeds }
  claim if succeeds { not is_plainly_faulty(items, before) }
  claim if succeeds { result.size == items.size and window.fits(items.size) }
  claim if succeeds {
    every position, answer in result {
      are_quantiles(answer, position, items, window, wanted, before, rounding)
    }
  }

  var sorted = SortedWindow.new(items, window, before), answers = List<List<T>?>()
  for position in 0..items.size {
    invariant sorted.can_go_to(position, items)  // For users' proofs, so don't prune it.
    invariant sorted.is_ready_for(position, items, window, before)
    invariant answers.size == position

    // Each answer so far is right.
    invariant every done, answer in answers {
      are_quantiles(answer, done, items, window, wanted, before, rounding)
    }

    sorted.slide_to(position, before)
    if sorted.size() < window.min_readings {
      answers.push(none)
    } else {
      answers.push(
        wanted.map(one => copy sorted.reading_at(items, one.place_among(sorted.size(), rounding)))
      )
    }
  }

  answers
}

// Each reading's own rank in its window. A missing reading has none.
pub fn ranks<T>(items: [T?], window: Window, before: fn(T, T) -> Bool) -> List<Rank?>
    fails Problem {
  claim if window.fits(items.size) and is_order(items, before) { succeeds }
  claim if succeeds { not is_plainly_faulty(items, before) }
  claim if succeeds { result.size == items.size and window.fits(items.size) }
  claim if succeeds {
    every position, answer in result { is_rank(answer, position, items, window, before) }
  }

  var sorted = SortedWindow.new(items, window, before), answers = List<Rank?>()
  for position in 0..items.size {
    invariant sorted.can_go_to(position, items)  // For users' proofs, so don't prune it.
    invariant sorted.is_ready_for(position, items, window, before)
    invariant answers.size == position

    sorted.slide_to(position, before)
    if sorted.size() >= window.min_readings and sorted.place_of(position) is some(place) {
      answers.push(Rank { place, size: sorted.size() })
    } else {
      answers.push(none)
    }
  }

  answers
}

// Says whether each reading is outside the usual range of the other readings in its window. There's
// no verdict on one that's missing, or whose window has fewer than three readings, counting itself,
// even if the window needs fewer.
//
// To let small departures pass, give `is_far`. It gets a reading that's outside the range, and the
// range's low and high ends, and the reading is only flagged if it returns true.
pub fn flag_outliers<T>(
  items: [T?],
  window: Window,
  usual: UsualRange,
  before: fn(T, T) -> Bool,
  is_far: fn(T, T, T) -> Bool = any_distance,
) -> List<Verdict?> fails Problem {
  claim if window.fits(items.size) and is_order(items, before) { succeeds }
  claim if succeeds { not is_plainly_faulty(items, before) }
  claim if succeeds { result.size == items.size and window.fits(items.size) }
  claim if succeeds {
    every position, answer in result {
      is_verdict(answer, position, items, window, usual, before, is_far)
    }
  }

  var sorted = SortedWindow.new(items, window, before), verdicts = List<Verdict?>()
  for position in 0..items.size {
    invariant sorted.can_go_to(position, items)  // For users' proofs, so don't prune it.
    invariant sorted.is_ready_for(position, items, window, before)
    invariant verdicts.size == position

    sorted.slide_to(position, before)
    if sorted.size() < window.min_readings {
      verdicts.push(none)
    } else {
      verdicts.push(outliers.judge(position, sorted, usual, before, is_far))
    }
  }

  verdicts
}

// A copy of the items in which each reading that `flag_outliers` would flag is replaced by the
// median of the other readings in its window. If two are in the middle, it's the higher for a
// reading that's too high, and the lower for one that's too low. Windows only ever hold the
// original readings.
//
// In a gap of at most `longest_gap` missing items, each becomes the median of its own window, if
// that has as many readings as a verdict takes. A longer gap stays missing, all of it.
pub fn replace_outliers<T: Copy>(
  items: [T?],
  window: Window,
  usual: UsualRange,
  before: fn(T, T) -> Bool,
  is_far: fn(T, T, T) -> Bool = any_distance,
  longest_gap: GapLength = 0,
) -> List<T?> fails Problem {
  from items
  claim if window.fits(items.size) and is_order(items, before) { succeeds }
  claim if succeeds { not is_plainly_faulty(items, before) }
  claim if succeeds { result.size == items.size and window.fits(items.size) }
  claim if succeeds {
    every position, answer in result {
      if items[position] is none {
        is_filled(answer, position, items, window, before, longest_gap)
      } else {
        is_cleaned(answer, position, items, window, usual, before, is_far)
      }
    }
  }

  var sorted = SortedWindow.new(items, window, before), cleaned = List<T?>()
  var gap = Span { start: 0, end: 0 }
  for position, item in items {
    invariant sorted.can_go_to(position, items)  // For users' proofs, so don't prune it.
    invariant cleaned.size == position
    invariant gap.start <= position and (position >= gap.end or gaps.is_gap(gap, items))
    invariant position < gap.end or not gaps.are_missing(items, position - 1, position + 1)

    sorted.slide_to(position, before)
    if item is none {
      if position >= gap.end { gap = gaps.gap_from(items, position) }
      proof gaps.length_decides(gap, items, position, longest_gap)
      if gaps.can_fill(gap, longest_gap, sorted.size(), window.min_readings) {
        cleaned.push(sorted.reading_at(items, (sorted.size() - 1) / 2))
      } else {
        cleaned.push(none)
      }
    } else if sorted.size() >= window.min_readings
        and outliers.judge(position, sorted, usual, before, is_far) is some(verdict)
        and verdict is not :usual {
      proof outliers.leaving_one_out(sorted, position, before)
      cleaned.push(outliers.neighbors_median(items, position, verdict, sorted))
    } else {
      cleaned.push(item)
    }
  }

  cleaned
}

// The default for `is_far`: any reading outside the usual range is an outlier.
pub fn any_distance<T>(_reading: T, _low: T, _high: T) -> Bool {
  claim result

  true
}

// The claims above say that each position has the right answer, by these definitions.

spec fn is_quantile<T: Exact>(
  answer: T?,
  position: Int,
  items: [T?],
  window: Window,
  wanted: Quantile,
  before: fn(T, T) -> Bool,
  rounding: Round,
) -> Bool {
  members = window.members(items, position)
  reading = answer else return members.size < window.min_readings
  members.size >= window.min_readings
    and is_reading_at(reading, wanted.place(members.size, rounding), items, members, before)
}

internal spec fn are_quantiles<T: Exact>(
  answer: List<T>?,
  position: Int,
  items: [T?],
  window: Window,
  wanted: [Quantile],
  before: fn(T, T) -> Bool,
  rounding: Round,
) -> Bool {
  members = window.members(items, position)
  readings = answer else return members.size < window.min_readings
  members.size >= window.min_readings
    and readings.size == wanted.size
    and every at, reading in readings {
      is_reading_at(reading, wanted[at].place(members.size, rounding), items, members, before)
    }
}

internal spec fn is_rank<T: Exact>(
  answer: Rank?,
  position: Int,
  items: [T?],
  window: Window,
  before: fn(T, T) -> Bool,
) -> Bool {
  members = window.members(items, position)
  rank = answer else return members.size < window.min_readings or not members.has(position)
  members.has(position)
    and rank.place < rank.size
    and rank.size == members.size
    and members.size >= window.min_readings
    and is_placed(position, rank.place, items, members, before)
}

internal spec fn is_verdict<T>(
  answer: Verdict?,
  position: Int,
  items: [T?],
  window: Window,
  usual: UsualRange,
  before: fn(T, T) -> Bool,
  is_far: fn(T, T, T) -> Bool,
) -> Bool {
  members = window.members(items, position)
  can_judge = members.has(position) and members.size >= max(window.min_readings, 3)
  verdict = answer else return not can_judge
  can_judge and outliers.is_fair(verdict, position, items, members, usual, before, is_far)
}

// It only reads the original items, so no replacement can affect another.
internal spec fn is_cleaned<T>(
  answer: T?,
  position: Int,
  items: [T?],
  window: Window,
  usual: UsualRange,
  before: fn(T, T) -> Bool,
  is_far: fn(T, T, T) -> Bool,
) -> Bool {
  neighbors = outliers.neighbors_of(position, window.members(items, position))
  is_kept = identical(items.get(position), some(answer))
  is_lower_median = answer is some(reading)
    and is_reading_at(reading, (neighbors.size - 1) / 2, items, neighbors, before)
  is_upper_median =
    answer is some(reading) and is_reading_at(reading, neighbors.size / 2, items, neighbors, before)
  (is_kept and is_verdict(none, position, items, window, usual, before, is_far))
    or (is_kept and is_verdict(:usual, position, items, window, usual, before, is_far))
    or (is_lower_median and is_verdict(:too_low, position, items, window, usual, before, is_far))
    or (is_upper_median and is_verdict(:too_high, position, items, window, usual, before, is_far))
}

// Whether `answer` is what the missing item at `position` should become.
internal spec fn is_filled<T>(
  answer: T?,
  position: Int,
  items: [T?],
  window: Window,
  before: fn(T, T) -> Bool,
  longest_gap: Int,
) -> Bool {
  members = window.members(items, position)
  can_fill = gaps.is_in_short_gap(items, position, longest_gap)
    and members.size >= max(window.min_readings, 3)
  reading = answer else return not can_fill
  can_fill and is_reading_at(reading, (members.size - 1) / 2, items, members, before)
}
