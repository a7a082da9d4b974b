// What a feed works out for each position. Each job follows the call on lists of the same name.

import ./fractions { Quantile }
import ./trees { Tree }
import ./windows { Count }

// A job on items of type T, whose answers are of type A. Many feeds can be given the same one.
//
// It keeps its functions, so they have to be named ones, such as `less` or `is_far(_, _, _, 5)`,
// and not closures.
pub type Job<T: Copy + Owned, A> {
  internal readonly before: fn(T, T) -> Bool,
  internal readonly answer: fn(View<T>) -> A?,
}

// The window around the position that's being answered.
internal data View<T> { sorted: Tree<T>, position: Size, item: T?, min_readings: Count }

fn View.has_enough(self) -> Bool { @sorted.size() >= @min_readings }

// The middle reading of each window, or the lower of the two in the middle.
pub fn Job.medians<T: Copy + Owned>(take before: fn(T, T) -> Bool) -> Job<T, T> {
  Job.quantile(Quantile.percent(50), before)
}

// The reading that's `wanted` of the way up each window.
pub fn Job.quantile<T: Copy + Owned>(
  wanted: Quantile,
  take before: fn(T, T) -> Bool,
  rounding: Round = :floor,
) -> Job<T, T> {
  Job { before, answer: find_quantile(_, wanted, rounding) }
}

// Like `quantile`, but finds several. Each answer lists them in the order of `wanted`.
pub fn Job.quantiles<T: Copy + Owned>(
  wanted: [Quantile],
  take before: fn(T, T) -> Bool,
  rounding: Round = :floor,
) -> Job<T, List<T>> {
  Job { before, answer: find_quantiles(_, wanted, rounding) }
}

fn find_quantile<T: Copy + Owned>(view: View<T>, wanted: Quantile, rounding: Round) -> T? {
  if not view.has_enough() { return none }
  view.sorted.reading_at(wanted.place_among(view.sorted.size(), rounding))
}

fn find_quantiles<T: Copy + Owned>(view: View<T>, wanted: [Quantile], rounding: Round) -> List<T>? {
  if not view.has_enough() { return none }
  wanted.map(one => copy view.sorted.reading_at(one.place_among(view.sorted.size(), rounding)))
}
