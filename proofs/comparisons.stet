part of comparisons

spec fn is_among<T>(reading: T, items: [T?]) -> Bool {
  any position in 0..items.size { identical(items[position], some(reading)) }
}

spec fn has_first_and_latest<T>(seen: [T], items: [T?]) -> Bool {
  total = count_readings(items)
  seen.size == min(total, look_back + 1) and every position, item in items {
    earlier = count_readings(items[..position])
    item is none
      or ((earlier != 0 or identical(seen.get(0), item))
        and (total - earlier > look_back
          or identical(seen.get(seen.size - (total - earlier)), item)))
  }
}

proof fn still_among<T>(items: [T?], next: T?) {
  claim every reading: T {
    if is_among(reading, items) or identical(next, some(reading)) {
      is_among(reading, items + [next])
    }
  }

  prove identical((items + [next])[items.size], next)
  prove every position, item in items { identical((items + [next])[position], item) }
}

// An item that ties with all that's remembered shows no change.
proof fn still_steady<T>(seen: [T], items: [T?], next: T?, before: fn(T, T) -> Bool) {
  spec longer = items + [next]

  require has_first_and_latest(seen, items), not shows_a_change(items, before)
  require if next is some(reading) {
    every other in seen { not before(other, reading) and not before(reading, other) }
  }

  claim not shows_a_change(longer, before)

  prove every later in 0..longer.size {
    every earlier in 0..later {
      if count_readings(longer[..earlier]) == 0 or count_readings(longer[earlier..later]) <= 4 {
        not differ(longer, earlier, later, before)
      }
    }
  } by {
    prove identical(longer[..earlier], items[..earlier])
    prove identical(longer[earlier..later], items[earlier..later])
    if later < items.size {
      prove differ(longer, earlier, later, before) == differ(items, earlier, later, before)
    } else {
      prove count_readings(items)
        == count_readings(items[..earlier]) + count_readings(items[earlier..later])
    }
  }
}

proof fn still_latest<T>(seen: [T], items: [T?], next: T?) {
  spec longer = items + [next]

  require has_first_and_latest(seen, items)

  claim match next {
    none => has_first_and_latest(seen, longer)
    some(reading) => has_first_and_latest(
      (if seen.size > look_back { seen.without(1) } else { seen }) + [reading],
      longer,
    )
  }

  prove count_readings(longer) == count_readings(items) + Int(next is not none)
  prove every position in 0..longer.size {
    count_readings(longer[..position]) == count_readings(items[..position])
  }

  prove every position, item in items {
    item is none or count_readings(items[..position]) < count_readings(items)
  }
}

proof fn one_more_reading<T>(sample: Sample<T>, items: [T?], reading: T, before: fn(T, T) -> Bool) {
  spec longer = items + [some(reading)]

  claim every other: T {
    if is_among(other, items) { is_among(other, longer) }
  }

  claim is_among(reading, longer)
  claim if sample is :steady(seen) and sample.is_of(items, before) {
    has_first_and_latest(
      (if seen.size > look_back { seen.without(1) } else { seen }) + [reading],
      longer,
    )
      and (not shows_a_change(longer, before)
        or any other in seen { before(other, reading) or before(reading, other) })
  }

  still_among(items, some(reading))
  if sample is :steady(seen) and sample.is_of(items, before) {
    still_latest(seen, items, some(reading))
    if every other in seen { not before(other, reading) and not before(reading, other) } {
      still_steady(seen, items, some(reading), before)
    }
  }
}

internal proof fn Sample.ignores_a_gap(self, items: [T?], before: fn(T, T) -> Bool) {
  require @is_of(items, before)
  claim @is_of(items + [none], before)

  still_among(items, none)
  if self is :steady(seen) {
    still_latest(seen, items, none)
    still_steady(seen, items, none, before)
  }
}

// Its two readings that differ catch a NaN, and no reading that has a place in an order.
internal proof fn Sample.tells_nans(self, items: [T?], reading: T, before: fn(T, T) -> Bool) {
  spec longer = items + [some(reading)]
  spec is_caught =
    self is :changed(low, high) and not before(low, reading) and not before(reading, high)

  require @is_of(items, before)

  claim if is_order(longer, before) { not is_caught and not before(reading, reading) }
  claim if shows_a_change(items, before) and ties_with_all(longer, items.size, before) { is_caught }

  prove is_lower(longer, items.size, items.size, before) == before(reading, reading)
  if self is :changed(low, high) {
    prove every a in 0..items.size {
      every b in 0..items.size {
        if identical(items[a], some(low)) and identical(items[b], some(high)) {
          is_lower(longer, a, b, before)
            and is_lower(longer, a, items.size, before) == before(low, reading)
            and is_lower(longer, items.size, b, before) == before(reading, high)
        }
      }
    }
  }
}
