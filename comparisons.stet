// Catches the two usual ways in which a comparison isn't an order: `<=` in place of `<`, and a NaN
// among floats. Either would silently give wrong answers, and a NaN could spoil windows that it
// isn't even in. To catch every faulty comparison, we'd have to try every three readings.

import ./places { is_lower, is_order }
import ./problems { Problem }

internal fn check_comparison<T>(items: [T?], before: fn(T, T) -> Bool) fails Problem {
  claim if is_order(items, before) { succeeds }

  unequal = find_unequal_pair(items, before)
  for position, item in items {
    if item is none { continue }
    if is_before(items, position, position, before) { fail :before_itself(position) }

    // Anything in an order is above the lower of two readings or below the higher. A NaN is
    // neither.
    if unequal is some((low, high))
        and not is_before(items, low, position, before)
        and not is_before(items, position, high, before) {
      fail :unordered(position)
    }
  }
}

// The positions of two readings, of which the first is lower. Comparing each with the first reading
// finds a pair if there is one, unless that's a NaN, so each is compared with the previous one too.
fn find_unequal_pair<T>(items: [T?], before: fn(T, T) -> Bool) -> (Size, Size)? {
  claim if result is some((low, high)) { is_lower(items, low, high, before) }

  first = try items.find_where(item => item is not none)
  var previous = first
  for position, item in items {
    if item is none { continue }
    for other in [first, previous] {
      if is_before(items, other, position, before) { return (other, position) }
      if is_before(items, position, other, before) { return (position, other) }
    }

    previous = position
  }

  none
}

// Compares the readings at two positions.
internal inline fn is_before<T>(items: [T?], a: Size, b: Size, before: fn(T, T) -> Bool) -> Bool {
  items[a] is some(x) and items[b] is some(y) and before(x, y)
}
