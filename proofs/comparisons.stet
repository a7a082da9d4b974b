part of comparisons

spec fn is_among<T>(reading: T, items: [T?]) -> Bool {
  any position in 0..items.size { identical(items[position], some(reading)) }
}

// Whether it's two of the readings, with the lower first, or is none and they show no change.
internal spec fn is_found_in<T>(
  unequal: (read T, read T)?,
  items: [T?],
  before: fn(T, T) -> Bool,
) -> Bool {
  (low, high) = unequal else return not shows_a_change(items, before)
  before(low, high) and is_among(low, items) and is_among(high, items)
}

spec fn has_first_and_latest<T>(seen: [T], items: [T?]) -> Bool {
  total = count_readings(items)
  seen.size == min(total, look_back + 1) and every position, item in items {
    earlier = count_readings(items[..position])
    item is none
      or ((earlier != 0 or identical(seen.get(0), item))
        and (total - earlier > look_back
          or identical(seen.get(seen.size - (total - earlier)), item)))
  }
}

spec fn all_tie<T>(seen: [T], before: fn(T, T) -> Bool) -> Bool {
  every a in seen {
    every b in seen { not before(a, b) }
  }
}

internal spec fn Change.is_first_in(self, items: [T?], before: fn(T, T) -> Bool) -> Bool {
  opaque

  before(@low, @high)
    and is_among(@low, items)
    and is_among(@high, items)
    and is_steady_until(items, @position, before)
    and (every at in 0..@position {
      // The last of the steady readings ties with the level.
      if items[at] is some(last) and count_readings(items[at + 1..@position]) == 0 {
        not before(last, @level()) and not before(@level(), last)
      }
    })
    and every at in @position..items.size {
      if items[at] is some(reading) { before(@low, reading) or before(reading, @high) }
    }
}

internal spec fn Sample.refuses(self, reading: T, before: fn(T, T) -> Bool) -> Bool {
  before(reading, reading)
    or (self is :changed(change)
      and not before(change.low, reading)
      and not before(reading, change.high))
}

// Whether it's the first change in these items, or is none and they show no change.
internal spec fn is_first_change<T>(
  first_change: read Change<T>?,
  items: [T?],
  before: fn(T, T) -> Bool,
) -> Bool {
  change = first_change else return not shows_a_change(items, before)
  change.is_first_in(items, before)
}

// Whether a first change of `earlier` may become `later` by taking the reading at `position`.
internal spec fn follows<T>(
  later: read Change<T>?,
  earlier: read Change<T>?,
  position: Int,
) -> Bool {
  if earlier is not none { return identical(later, earlier) }
  change = later else return true
  change.position == position
}

// With no NaN from `first` to the change, the reading there ties with the level.
internal proof fn Change.is_level_with(self, first: Int, items: [T?], before: fn(T, T) -> Bool) {
  require @is_first_in(items, before), 0 <= first < @position
  require every at in first..@position { has_a_place(items, at, before) }
  decreases @position - first
  claim if items[first] is some(reading) {
    not before(reading, @level()) and not before(@level(), reading)
  }

  if range_list(first + 1, @position).first_where(at => items.get(at) is some(some(_)))
      is some(next) {
    @is_level_with(next, items, before)
    steady_readings_tie(items, @position, first, next, -1, before)
  }
}

internal proof fn Sample.ignores_a_gap(self, items: [T?], before: fn(T, T) -> Bool) {
  require @is_of(items, before)
  claim @is_of(items + [none], before)
}

// Its two readings that differ catch a NaN, and no reading that has a place in an order.
internal proof fn Sample.tells_nans(self, items: [T?], reading: T, before: fn(T, T) -> Bool) {
  spec longer = items + [some(reading)]
  spec is_caught = self is :changed(Change { low, high, .. })
    and not before(low, reading)
    and not before(reading, high)

  require @is_of(items, before)

  claim if is_order(longer, before) { not is_caught and not before(reading, reading) }
  claim if shows_a_change(items, before) and ties_with_all(longer, items.size, before) { is_caught }
}

// Whether each reading before `end` ties with the two before it.
internal spec fn is_steady_until<T: Exact>(
  items: [T?],
  end: Int,
  before: fn(T, T) -> Bool,
) -> Bool {
  0 <= end <= items.size and every later in 0..end {
    every earlier in 0..later {
      if count_readings(items[earlier..later]) <= 2 { not differ(items, earlier, later, before) }
    }
  }
}

// Ties carry along steady readings that aren't NaNs, even past one at `skipped` that may be.
internal proof fn steady_readings_tie<T: Exact>(
  items: [T?],
  end: Int,
  first: Int,
  last: Int,
  skipped: Int,
  before: fn(T, T) -> Bool,
) {
  require is_steady_until(items, end, before), 0 <= first < last < end
  require every between in first + 1..last {
    between == skipped or has_a_place(items, between, before)
  }

  decreases last - first
  claim not differ(items, first, last, before)

  if range_list(first + 1, last).first_where(at => at != skipped and items.get(at) is some(some(_)))
      is some(between) {
    steady_readings_tie(items, end, first, between, skipped, before)
    steady_readings_tie(items, end, between, last, skipped, before)
    prove has_a_place(items, between, before)
  } else {
    prove every at in first + 1..last { at == skipped or items[at] is none } by {
      prove range_list(first + 1, last)[at - first - 1] == at
    }

    if first < skipped < last {
      prove count_readings(items[first + 1..skipped]) == 0
      prove count_readings(items[skipped + 1..last]) == 0
    } else {
      prove count_readings(items[first + 1..last]) == 0
    }

    prove count_readings(items[first..last]) <= 2
  }
}
