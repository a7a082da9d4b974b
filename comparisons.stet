// Catches the two usual ways in which a comparison isn't an order: `<=` in place of `<`, and a NaN
// among floats. Either would silently give wrong answers, and a NaN could spoil windows that it
// isn't even in. To catch every faulty comparison, we'd have to try every three readings.

import ./problems { Problem }

internal fn check_comparison<T>(items: [T?], before: fn(T, T) -> Bool) fails Problem {
  unequal = find_unequal_pair(items, before)
  for position, item in items {
    reading = item else continue
    if before(reading, reading) { fail :before_itself(position) }

    // Anything in an order is above the lower of two readings or below the higher. A NaN is
    // neither.
    if unequal is some((low, high)) and not before(low, reading) and not before(reading, high) {
      fail :unordered(position)
    }
  }
}

// Two readings of which the first is before the second. Comparing each with the first reading finds
// a pair if there is one, unless that's a NaN, so each is compared with the previous one too.
fn find_unequal_pair<T>(items: [T?], before: fn(T, T) -> Bool) -> (read T, read T)? {
  first: read T = try try items.first_where(item => item is not none)
  var previous: read T = first
  for item in items {
    reading = item else continue
    if before(first, reading) { return (first, reading) }
    if before(reading, first) { return (reading, first) }
    if before(previous, reading) { return (previous, reading) }
    if before(reading, previous) { return (reading, previous) }
    previous = reading
  }

  none
}
