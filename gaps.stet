// Decides which missing items cleaning fills. A gap is a whole run of missing items in a row.

part proofs/gaps

import ./outliers { fewest_to_judge }
import ./windows { Count, Span }

// A number of missing items in a row.
pub type GapLength = Int where it >= 0

// Whether an item of `gap` is filled, if its window holds this many readings.
internal fn can_fill(
  gap: Span,
  longest_gap: GapLength,
  readings: Int,
  min_readings: Count,
) -> Bool {
  gap.end - gap.start <= longest_gap and readings >= max(min_readings, fewest_to_judge)
}

// The gap whose first item is at `start`.
internal fn gap_from<T>(items: [T?], start: Size) -> Span {
  require start <= items.size
  claim result.start == start and are_missing(items, start, result.end)
  claim not is_missing(items, result.end)

  var end = start
  while end < items.size and items[end] is none { end += 1 }
  Span { start, end }
}

// The claims about filling use these definitions.

internal spec fn is_missing<T: Exact>(items: [T?], position: Int) -> Bool {
  items.get(position) is some(none)
}

internal spec fn are_missing<T: Exact>(items: [T?], start: Int, end: Int) -> Bool {
  0 <= start <= end <= items.size and every position in start..end { items[position] is none }
}

// Whether the item at `position` is missing, and in no run of more than `longest_gap` that are.
internal spec fn is_in_short_gap<T: Exact>(items: [T?], position: Int, longest_gap: Int) -> Bool {
  is_missing(items, position) and every start in 0..=position {
    every end in position + 1..=items.size {
      if are_missing(items, start, end) { end - start <= longest_gap }
    }
  }
}

// Whether `gap` is a whole run of missing items.
internal spec fn is_gap<T: Exact>(gap: Span, items: [T?]) -> Bool {
  are_missing(items, gap.start, gap.end)
    and not is_missing(items, gap.start - 1)
    and not is_missing(items, gap.end)
}
