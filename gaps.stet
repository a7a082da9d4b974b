// Decides which missing items cleaning fills. A gap is a whole run of missing items in a row.

import ./outliers { fewest_to_judge }
import ./windows { Count, Span }

// A number of missing items in a row.
pub type GapLength = Int where it >= 0

// Whether an item of `gap` is filled, if its window holds this many readings.
internal fn can_fill(
  gap: Span,
  longest_gap: GapLength,
  readings: Int,
  min_readings: Count,
) -> Bool {
  gap.end - gap.start <= longest_gap and readings >= max(min_readings, fewest_to_judge)
}

// The gap whose first item is at `start`.
internal fn gap_from<T>(items: [T?], start: Size) -> Span {
  require start <= items.size

  var end = start
  while end < items.size and items[end] is none { end += 1 }
  Span { start, end }
}
