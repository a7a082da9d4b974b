// Judges a reading against its neighbors, which are the other readings in its window.

import ./fractions { Quantile }
import ./sorted_window { SortedWindow }

// The stretch between two quantiles of a reading's neighbors, including both ends. An end that
// falls between two neighbors is rounded outward, so that doubt is in the reading's favor.
pub type UsualRange { pub readonly low: Quantile, pub readonly high: Quantile }
  where low.is_at_most(high)

pub fn UsualRange.between(low: Quantile, high: Quantile) -> UsualRange {
  require low.is_at_most(high)

  UsualRange { low, high }
}

pub type Verdict = too_low | usual | too_high

// Judges the reading at `position`, which `sorted` has slid to. Returns none if it's missing or has
// no neighbors.
internal fn judge<T>(
  position: Size,
  sorted: SortedWindow<T>,
  usual: UsualRange,
  before: fn(T, T) -> Bool,
  is_far: fn(T, T, T) -> Bool,
) -> Verdict? {
  reading = try sorted.items[position]
  own = try sorted.place_of(position)
  if sorted.size() == 1 { return none }

  low = sorted.reading_at(neighbor_place(usual.low, :floor, own, sorted.size()))
  high = sorted.reading_at(neighbor_place(usual.high, :ceiling, own, sorted.size()))
  if before(reading, low) and is_far(reading, low, high) { return :too_low }
  if before(high, reading) and is_far(reading, low, high) { return :too_high }
  :usual
}

// The median of the neighbors of a reading that `judge` has given a verdict on.
internal fn neighbors_median<T>(position: Size, sorted: SortedWindow<T>) -> read T {
  own = sorted.place_of(position) else panic("a reading that was judged isn't missing")
  sorted.reading_at(neighbor_place(Quantile.percent(50), :floor, own, sorted.size()))
}

// The place, in a sorted window of `size` readings, of a quantile of all but the one at `own`.
fn neighbor_place(wanted: Quantile, rounding: Round, own: Int, size: Int) -> Int {
  place = wanted.place_among(size - 1, rounding)
  if place < own { place } else { place + 1 }
}
