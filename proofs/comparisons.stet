part of comparisons

spec fn is_among<T>(reading: T, items: [T?]) -> Bool {
  any position in 0..items.size { identical(items[position], some(reading)) }
}

spec fn has_first_and_latest<T>(seen: [T], items: [T?]) -> Bool {
  total = count_readings(items)
  seen.size == min(total, look_back + 1) and every position, item in items {
    earlier = count_readings(items[..position])
    item is none
      or ((earlier != 0 or identical(seen.get(0), item))
        and (total - earlier > look_back
          or identical(seen.get(seen.size - (total - earlier)), item)))
  }
}

internal proof fn Sample.ignores_a_gap(self, items: [T?], before: fn(T, T) -> Bool) {
  require @is_of(items, before)
  claim @is_of(items + [none], before)
}

// Its two readings that differ catch a NaN, and no reading that has a place in an order.
internal proof fn Sample.tells_nans(self, items: [T?], reading: T, before: fn(T, T) -> Bool) {
  spec longer = items + [some(reading)]
  spec is_caught = self is :changed(Change { low, high, .. })
    and not before(low, reading)
    and not before(reading, high)

  require @is_of(items, before)

  claim if is_order(longer, before) { not is_caught and not before(reading, reading) }
  claim if shows_a_change(items, before) and ties_with_all(longer, items.size, before) { is_caught }
}
