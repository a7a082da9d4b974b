// Says what's refused. These checks catch the two usual ways in which a comparison isn't an order:
// `<=` in place of `<`, and a NaN among floats. Either would silently give wrong answers. To catch
// every faulty comparison, we'd have to try every three readings.
//
// A NaN only gets through while the readings are steady, which means that none has been seen to
// differ from another. orders.stet says how readings are ordered then.

part proofs/comparisons

import ./places { differ, has_a_place, is_lower, is_order, is_order_but_for_nans, ties_with_all }
import ./problems { Problem }
import ./windows { count_readings }

// A NaN ties with everything, so it only stands out beside two readings that differ. To be sure of
// finding those, we'd have to compare every pair in a steady signal. So each reading is compared
// with the first, and with this many before it.
const look_back = 4

// Whether the comparison has one of the two faults that every call has to refuse.
pub spec fn is_plainly_faulty<T: Exact>(items: [T?], before: fn(T, T) -> Bool) -> Bool {
  any position in 0..items.size {
    is_lower(items, position, position, before)
      or (ties_with_all(items, position, before) and shows_a_change(items, before))
  }
}

// Whether some reading differs from the first, or from one of the four before it.
pub spec fn shows_a_change<T: Exact>(items: [T?], before: fn(T, T) -> Bool) -> Bool {
  any later in 0..items.size {
    any earlier in 0..later {
      differ(items, earlier, later, before)
        and (count_readings(items[..earlier]) == 0 or count_readings(items[earlier..later]) <= 4)
    }
  }
}

// Refuses a reading that shows either fault. `unequal` is two readings that differ, with the lower
// first, or none while the readings are steady.
inline fn check_reading<T>(
  reading: T,
  position: Size,
  unequal: (read T, read T)?,
  before: fn(T, T) -> Bool,
) fails Problem {
  if before(reading, reading) { fail :before_itself(position) }

  // Anything in an order is above the lower of two readings or below the higher. A NaN is neither.
  if unequal is some((low, high)) and not before(low, reading) and not before(reading, high) {
    fail :unordered(position)
  }
}

// Checks each of a list's readings, given what `find_unequal_pair` found among them.
internal fn check_list<T>(items: [T?], unequal: (read T, read T)?, before: fn(T, T) -> Bool)
    fails Problem {
  spec is_found = is_found_in(unequal, items, before)

  claim if is_found and is_order(items, before) { succeeds }
  claim if is_found and succeeds { not is_plainly_faulty(items, before) }

  // With two readings that differ, no NaN gets through.
  claim if is_found and succeeds and unequal is not none {
    is_order(items, before) or not is_order_but_for_nans(items, before)
  }

  for position, item in items {
    if item is some(reading) { check_reading(reading, position, unequal, before) }
  }
}

// Two readings that differ, with the lower first. Comparing each with the first reading finds a
// pair if there is one, unless that's a NaN, so each is compared with recent ones too.
internal fn find_unequal_pair<T>(items: [T?], before: fn(T, T) -> Bool) -> (read T, read T)? {
  from items
  claim is_found_in(result, items, before)

  first = try items.find_where(item => item is not none)
  var recent = [first; look_back], seen = 0
  for position, item in items {
    invariant seen == count_readings(items[..position])
    invariant every earlier in 0..position {
      if items[earlier] is not none and seen - count_readings(items[..earlier]) <= look_back {
        recent[count_readings(items[..earlier]) % look_back] == earlier
      }
    }

    invariant every later in 0..position {
      every earlier in 0..later {
        if earlier == first or count_readings(items[earlier..later]) <= look_back {
          not differ(items, earlier, later, before)
        }
      }
    }

    if item is none { continue }
    if unequal_pair(items, first, position, before) is some(pair) { return pair }
    for other in recent {
      if unequal_pair(items, other, position, before) is some(pair) { return pair }
    }

    recent[seen % look_back] = position
    seen += 1
  }

  none
}

// The readings at two positions, with the lower first, or none if they tie.
inline fn unequal_pair<T>(
  items: [T?],
  a: Size,
  b: Size,
  before: fn(T, T) -> Bool,
) -> (read T, read T)? {
  from items

  first = try items[a]
  second = try items[b]
  if before(first, second) { return (first, second) }
  if before(second, first) { (second, first) } else { none }
}

// What a feed remembers of the readings that it has taken, to make the same checks on the next.
internal type Sample<T> =
  // The first reading, and then up to `look_back` of the latest.
  | steady(List<T>)
  | changed(Change<T>)

// The reading at `position` was the first to differ from a steady one. `low` and `high` are those
// two in order, so neither is a NaN. In a rise, the steady one is `low`.
internal data Change<T> { position: Size, low: T, high: T, is_rise: Bool }

// The steady reading that it changed from.
internal fn Change.level(self) -> read T {
  if @is_rise { @low } else { @high }
}

internal fn Sample.change(self) -> read Change<T>? {
  if self is :changed(change) { change } else { none }
}

// Whether it's what's remembered of these items.
internal spec fn Sample.is_of(self, items: [T?], before: fn(T, T) -> Bool) -> Bool {
  match self {
    :changed(change) => change.is_first_in(items, before)
    :steady(seen) => not shows_a_change(items, before)
      and has_first_and_latest(seen, items)
      and every reading in seen { is_among(reading, items) }
      and all_tie(seen, before)
  }
}

internal fn Sample.check(self, reading: T, position: Size, before: fn(T, T) -> Bool) fails Problem {
  match self {
    :steady(_) => check_reading(reading, position, none, before)
    :changed(Change { low, high, .. }) => check_reading(reading, position, (low, high), before)
  }
}

internal fn Sample.add<T: Copy + Owned>(
  edit self,
  reading: T,
  position: Size,
  taken: ProofOnly<List<T?>>,
  before: fn(T, T) -> Bool,
) {
  claim if (old self).is_of(taken, before)
      and position == taken.size
      and not (old self).refuses(reading, before) {
    @is_of(taken + [some(reading)], before)
  }

  claim follows(@change(), (old self).change(), position)

  :steady(seen) = edit self else return
  if seen.first_where(other => before(other, reading)) is some(lower) {
    self = :changed(Change { position, low: copy lower, high: reading, is_rise: true })
  } else if seen.first_where(other => before(reading, other)) is some(higher) {
    self = :changed(Change { position, low: reading, high: copy higher, is_rise: false })
  } else {
    if seen.size > look_back { seen.remove(1) }
    seen.push(reading)
  }
}
