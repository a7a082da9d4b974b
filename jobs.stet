// What a feed works out for each position. Each job follows the call on lists of the same name.

part proofs/jobs

import ./answers
import ./fractions { Quantile }
import ./gaps { GapLength, is_in_short_gap }
import ./outliers { UsualRange, Verdict, neighbor_place }
import ./places { is_order, sorted_place, sorts_ahead }
import ./rolling { Rank, any_distance }
import ./trees { Entry, Tree, belongs_at, is_sorted_from, times_held }
import ./windows { Count, Window }

// A job on items of type T, whose answers are of type A. Many feeds can be given the same one.
//
// It keeps its functions, so they have to be named ones, such as `less` or `is_far(_, _, _, 5)`,
// and not closures.
pub type Job<T: Copy + Owned, A> {
  internal readonly before: fn(T, T) -> Bool,
  internal readonly answer: fn(View<T>) -> A?,
  internal readonly longest_gap: GapLength = 0,  // The longest that it fills.
}

// The window around the position that's being answered. It borrows the feed's tree.
internal data View<T> {
  sorted: read Tree<T>,
  position: Size,
  item: T?,
  min_readings: Count,
  is_to_be_filled: Bool,
}

// Whether it has what `window` holds at its position in a list of these items.
internal spec fn View.shows(self, items: [T?], window: Window, before: fn(T, T) -> Bool) -> Bool {
  identical(items.get(@position), some(@item))
    and @min_readings == window.min_readings
    and window.reaches(items, @position, @position)
    and is_sorted_from(@sorted.entries(), items, before)
    and every other in 0..items.size {
      times_held(@sorted.entries(), other) == Int(window.holds(items, @position, other))
    }
}

// Whether it's to be filled just if it should be, in a list of these items.
internal spec fn View.knows_its_gap(self, items: [T?], longest_gap: Int) -> Bool {
  @is_to_be_filled
    == (is_in_short_gap(items, @position, longest_gap) and @sorted.size() >= max(@min_readings, 3))
}

fn View.has_enough(self) -> Bool { @sorted.size() >= @min_readings }

// The middle reading of each window, or the lower of the two in the middle.
pub fn Job.medians<T: Copy + Owned>(take before: fn(T, T) -> Bool) -> Job<T, T> {
  Job.quantile(Quantile.percent(50), before)
}

// The reading that's `wanted` of the way up each window.
pub fn Job.quantile<T: Copy + Owned>(
  wanted: Quantile,
  take before: fn(T, T) -> Bool,
  rounding: Round = :floor,
) -> Job<T, T> {
  Job { before, answer: find_quantile(_, wanted, rounding) }
}

// Like `quantile`, but finds several. Each answer lists them in the order of `wanted`.
pub fn Job.quantiles<T: Copy + Owned>(
  wanted: [Quantile],
  take before: fn(T, T) -> Bool,
  rounding: Round = :floor,
) -> Job<T, List<T>> {
  Job { before, answer: find_quantiles(_, wanted, rounding) }
}

// Each reading's own rank in its window. A missing reading has none.
pub fn Job.ranks<T: Copy + Owned>(take before: fn(T, T) -> Bool) -> Job<T, Rank> {
  Job { before, answer: find_rank(_, before) }
}

// Says whether each reading is outside the usual range of the other readings in its window.
pub fn Job.flag_outliers<T: Copy + Owned>(
  usual: UsualRange,
  take before: fn(T, T) -> Bool,
  take is_far: fn(T, T, T) -> Bool = any_distance,
) -> Job<T, Verdict> {
  Job { before, answer: find_verdict(_, usual, before, is_far) }
}

// Each item, or the median of the other readings in its window if it would be flagged.
//
// It also fills each gap of at most `longest_gap` missing items. One that might be filled isn't due
// until its gap has ended or is too long, whatever the window.
pub fn Job.replace_outliers<T: Copy + Owned>(
  usual: UsualRange,
  take before: fn(T, T) -> Bool,
  take is_far: fn(T, T, T) -> Bool = any_distance,
  longest_gap: GapLength = 0,
) -> Job<T, T> {
  Job { before, answer: find_cleaned(_, usual, before, is_far), longest_gap }
}

fn find_quantile<T: Copy + Owned>(view: View<T>, wanted: Quantile, rounding: Round) -> T? {
  if not view.has_enough() { return none }
  view.sorted.reading_at(wanted.place_among(view.sorted.size(), rounding))
}

fn find_quantiles<T: Copy + Owned>(view: View<T>, wanted: [Quantile], rounding: Round) -> List<T>? {
  if not view.has_enough() { return none }
  wanted.map(one => copy view.sorted.reading_at(one.place_among(view.sorted.size(), rounding)))
}

fn find_rank<T: Copy + Owned>(view: View<T>, before: fn(T, T) -> Bool) -> Rank? {
  claim if view.is_searchable(before) { result == view.rank() }

  reading = try view.item
  if not view.has_enough() { return none }
  Rank { place: view.sorted.place_of(view.position, reading, before), size: view.sorted.size() }
}

fn find_verdict<T: Copy + Owned>(
  view: View<T>,
  usual: UsualRange,
  before: fn(T, T) -> Bool,
  is_far: fn(T, T, T) -> Bool,
) -> Verdict? {
  claim if view.is_searchable(before) { result == view.verdict(usual, before, is_far) }

  reading = try view.item
  Rank { place, size } = try find_rank(view, before)
  if size < outliers.fewest_to_judge { return none }

  low = view.sorted.reading_at(neighbor_place(usual.low, :floor, place, size))
  high = view.sorted.reading_at(neighbor_place(usual.high, :ceiling, place, size))
  outliers.verdict_on(reading, low, high, before, is_far)
}

fn find_cleaned<T: Copy + Owned>(
  view: View<T>,
  usual: UsualRange,
  before: fn(T, T) -> Bool,
  is_far: fn(T, T, T) -> Bool,
) -> T? {
  claim if view.is_searchable(before) { identical(result, view.cleaned(usual, before, is_far)) }

  if view.is_to_be_filled { return find_quantile(view, Quantile.percent(50), :floor) }

  verdict = find_verdict(view, usual, before, is_far) else return view.item
  if verdict is :usual { return view.item }

  Rank { place, size } = find_rank(view, before) else panic("a reading that was judged has a rank")
  view.sorted.reading_at(outliers.replacement_place(verdict, place, size))
}
