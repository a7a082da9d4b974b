// Catches the two usual ways in which a comparison isn't an order: `<=` in place of `<`, and a NaN
// among floats. Either would silently give wrong answers, and a NaN could spoil windows that it
// isn't even in. To catch every faulty comparison, we'd have to try every three readings.

import ./places { is_lower, is_order }
import ./problems { Problem }

// A NaN ties with everything, so it only stands out beside two readings that differ. To be sure of
// finding those, we'd have to compare every pair in a steady signal. So each reading is compared
// with the first, and with this many before it.
const look_back = 4

internal fn check_comparison<T>(items: [T?], before: fn(T, T) -> Bool) fails Problem {
  claim if is_order(items, before) { succeeds }

  unequal = find_unequal_pair(items, before)
  for position, item in items {
    if item is none { continue }
    if is_before(items, position, position, before) { fail :before_itself(position) }

    // Anything in an order is above the lower of two readings or below the higher. A NaN is
    // neither.
    if unequal is some((low, high))
        and not is_before(items, low, position, before)
        and not is_before(items, position, high, before) {
      fail :unordered(position)
    }
  }
}

// The positions of two readings, of which the first is lower. Comparing each with the first reading
// finds a pair if there is one, unless that's a NaN, so each is compared with recent ones too.
fn find_unequal_pair<T>(items: [T?], before: fn(T, T) -> Bool) -> (Size, Size)? {
  claim if result is some((low, high)) { is_lower(items, low, high, before) }

  first = try items.find_where(item => item is not none)
  var recent = [first; look_back], seen = 0
  for position, item in items {
    if item is none { continue }
    if unequal_pair(items, first, position, before) is some(pair) { return pair }
    for other in recent {
      if unequal_pair(items, other, position, before) is some(pair) { return pair }
    }

    recent[seen % look_back] = position
    seen += 1
  }

  none
}

// The two positions, with that of the lower reading first, or none if the readings tie.
inline fn unequal_pair<T>(
  items: [T?],
  a: Size,
  b: Size,
  before: fn(T, T) -> Bool,
) -> (Size, Size)? {
  if is_before(items, a, b, before) { return (a, b) }
  if is_before(items, b, a, before) { (b, a) } else { none }
}

// Compares the readings at two positions.
internal inline fn is_before<T>(items: [T?], a: Size, b: Size, before: fn(T, T) -> Bool) -> Bool {
  items[a] is some(x) and items[b] is some(y) and before(x, y)
}
