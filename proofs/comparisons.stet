part of comparisons

spec fn is_among<T>(reading: T, items: [T?]) -> Bool {
  any position in 0..items.size { identical(items[position], some(reading)) }
}

// Whether it's two of the readings, with the lower first, or is none and they show no change.
internal spec fn is_found_in<T>(
  unequal: (read T, read T)?,
  items: [T?],
  before: fn(T, T) -> Bool,
) -> Bool {
  (low, high) = unequal else return not shows_a_change(items, before)
  before(low, high) and is_among(low, items) and is_among(high, items)
}

spec fn has_first_and_latest<T>(seen: [T], items: [T?]) -> Bool {
  total = count_readings(items)
  seen.size == min(total, look_back + 1) and every position, item in items {
    earlier = count_readings(items[..position])
    item is none
      or ((earlier != 0 or identical(seen.get(0), item))
        and (total - earlier > look_back
          or identical(seen.get(seen.size - (total - earlier)), item)))
  }
}

spec fn all_tie<T>(seen: [T], before: fn(T, T) -> Bool) -> Bool {
  every a in seen {
    every b in seen { not before(a, b) }
  }
}

spec fn Change.is_first_in(self, items: [T?], before: fn(T, T) -> Bool) -> Bool {
  opaque

  before(@low, @high)
    and is_among(@low, items)
    and is_among(@high, items)
    and (identical(@level, @low) or identical(@level, @high))
    and is_steady_until(items, @position, before)
    and (every at in 0..@position {
      // The last of the steady readings ties with the level.
      if items[at] is some(last) and count_readings(items[at + 1..@position]) == 0 {
        not before(last, @level) and not before(@level, last)
      }
    })
    and every at in @position..items.size {
      if items[at] is some(reading) { before(@low, reading) or before(reading, @high) }
    }
}

internal spec fn Sample.refuses(self, reading: T, before: fn(T, T) -> Bool) -> Bool {
  before(reading, reading)
    or (self is :changed(change)
      and not before(change.low, reading)
      and not before(reading, change.high))
}

// Whether it's what `earlier` may become by taking the reading at `position`.
internal spec fn Sample.follows(self, earlier: Sample<T>, position: Int) -> Bool {
  if earlier is :changed(_) { return identical(self, earlier) }
  :changed(change) = self else return true
  change.position == position
}

// What an entry is sorted by.
spec fn Change.value_of(self, entry: Entry<T>) -> T {
  if entry.position < @position { @level } else { entry.reading }
}

spec fn Sample.is_lower(self, a: Entry<T>, b: Entry<T>, before: fn(T, T) -> Bool) -> Bool {
  self is :changed(change) and before(change.value_of(a), change.value_of(b))
}

spec fn Sample.sorts_ahead(self, a: Entry<T>, b: Entry<T>, before: fn(T, T) -> Bool) -> Bool {
  @is_lower(a, b, before) or (a.position < b.position and not @is_lower(b, a, before))
}

// Whether the entries are readings from these items, stably sorted with the steady ones at one
// level.
internal spec fn Sample.has_sorted(
  self,
  entries: [Entry<T>],
  items: [T?],
  before: fn(T, T) -> Bool,
) -> Bool {
  opaque

  are_from(entries, items)
    and (not is_order_but_for_nans(items, before) or @is_in_order(entries, before))
}

spec fn Sample.is_in_order(self, entries: [Entry<T>], before: fn(T, T) -> Bool) -> Bool {
  opaque

  every later in 0..entries.size {
    every earlier in 0..later { @sorts_ahead(entries[earlier], entries[later], before) }
  }
}

spec fn is_placed_value<T>(value: T, items: [T?], before: fn(T, T) -> Bool) -> Bool {
  any at in 0..items.size {
    identical(items[at], some(value)) and has_a_place(items, at, before)
  }
}

// No entry is sorted by a NaN.
proof fn Change.gives_a_place(self, entry: Entry<T>, items: [T?], before: fn(T, T) -> Bool) {
  require @is_first_in(items, before), is_order_but_for_nans(items, before)
  require identical(items.get(entry.position), some(some(entry.reading)))
  claim is_placed_value(@value_of(entry), items, before)
}

// So the entries are in an order, even if the readings aren't.
proof fn Sample.is_an_order(
  self,
  a: Entry<T>,
  b: Entry<T>,
  c: Entry<T>,
  items: [T?],
  before: fn(T, T) -> Bool,
) {
  require @is_of(items, before), is_order_but_for_nans(items, before)
  require identical(items.get(a.position), some(some(a.reading)))
  require identical(items.get(b.position), some(some(b.reading)))
  require identical(items.get(c.position), some(some(c.reading)))
  claim not (@is_lower(a, c, before) and @is_lower(c, a, before))
  claim if @is_lower(a, c, before) { @is_lower(a, b, before) or @is_lower(b, c, before) }
  claim if a.position < c.position { @puts_below(c, a, before) == @is_lower(c, a, before) }

  if self is :changed(change) {
    change.gives_a_place(a, items, before)
    change.gives_a_place(c, items, before)
  }
}

internal proof fn Sample.sorts_the_newest(
  self,
  entries: [Entry<T>],
  place: Int,
  newest: Entry<T>,
  items: [T?],
  before: fn(T, T) -> Bool,
) {
  spec longer = entries[..place] + [newest] + entries[place..]

  require 0 <= place <= entries.size
  require place == 0 or not @puts_below(newest, entries[place - 1], before)
  require place == entries.size or @puts_below(newest, entries[place], before)
  require identical(items.get(newest.position), some(some(newest.reading)))
  require every entry in entries { entry.position < newest.position }
  require @is_of(items, before), @has_sorted(entries, items, before)

  claim @has_sorted(longer, items, before)

  if is_order_but_for_nans(items, before) {
    prove every at in 0..place { @sorts_ahead(entries[at], newest, before) } by {
      @is_an_order(entries[at], entries[at], entries[place - 1], items, before)
    }

    prove every at in place..entries.size { @sorts_ahead(newest, entries[at], before) } by {
      @is_an_order(entries[place], entries[at], entries[at], items, before)
    }
  }
}

internal proof fn Sample.sorts_the_rest(
  self,
  entries: [Entry<T>],
  place: Int,
  items: [T?],
  before: fn(T, T) -> Bool,
) {
  require 0 <= place < entries.size, @has_sorted(entries, items, before)
  claim @has_sorted(entries[..place] + entries[place + 1..], items, before)
}

// The first change leaves the entries in order, since they're all steady.
internal proof fn Sample.keeps_sorted(
  self,
  earlier: Sample<T>,
  entries: [Entry<T>],
  items: [T?],
  item: T?,
  before: fn(T, T) -> Bool,
) {
  require earlier.has_sorted(entries, items, before), @is_of(items + [item], before)
  require @follows(earlier, items.size)
  claim @has_sorted(entries, items + [item], before)
}

// With no NaN from `first` to the change, the reading there ties with the level.
proof fn Change.is_level_with(self, first: Int, items: [T?], before: fn(T, T) -> Bool) {
  require @is_first_in(items, before), 0 <= first < @position
  require every at in first..@position { has_a_place(items, at, before) }
  decreases @position - first
  claim if items[first] is some(reading) {
    not before(reading, @level) and not before(@level, reading)
  }

  if range_list(first + 1, @position).first_where(at => items.get(at) is some(some(_)))
      is some(next) {
    @is_level_with(next, items, before)
    steady_readings_tie(items, @position, first, next, -1, before)
  }
}

// With no NaN from one entry to another, they're sorted just as their readings would be.
internal proof fn Sample.sorts_as_the_readings(
  self,
  a: Entry<T>,
  b: Entry<T>,
  items: [T?],
  before: fn(T, T) -> Bool,
) {
  require @is_of(items, before), is_order_but_for_nans(items, before), a.position < b.position
  require identical(items.get(a.position), some(some(a.reading)))
  require identical(items.get(b.position), some(some(b.reading)))
  require every at in a.position..=b.position { has_a_place(items, at, before) }
  claim @is_lower(a, b, before) == before(a.reading, b.reading)
  claim @is_lower(b, a, before) == before(b.reading, a.reading)

  match self {
    :steady(_) => {
      steady_readings_tie(items, items.size, a.position, b.position, -1, before)
    }
    :changed(change) => {
      change.gives_a_place(a, items, before)
      if b.position < change.position {
        steady_readings_tie(items, change.position, a.position, b.position, -1, before)
      } else if a.position < change.position {
        change.is_level_with(a.position, items, before)
        prove has_a_place(items, a.position, before)
      }
    }
  }
}

// The entries of a window, which leaves out no reading between two of its own.
internal proof fn Sample.sorts_a_window(
  self,
  entries: [Entry<T>],
  items: [T?],
  before: fn(T, T) -> Bool,
) {
  spec positions = trees.positions_of(entries)

  require @is_of(items, before), @has_sorted(entries, items, before)
  require every a in entries {
    every b in entries {
      every at in a.position..=b.position {
        items.get(at) is not some(some(_)) or positions.has(at)
      }
    }
  }

  claim is_sorted_from(entries, items, before)

  if places.can_sort(items, positions, before) {
    prove is_order_but_for_nans(items, before)
    prove every at in positions { has_a_place(items, at, before) }
    prove every later in 0..entries.size {
      every earlier in 0..later {
        places.sorts_ahead(items, entries[earlier].position, entries[later].position, before)
      }
    } by {
      spec (a, b) = (entries[earlier], entries[later])
      prove @sorts_ahead(a, b, before)
      if a.position < b.position {
        @sorts_as_the_readings(a, b, items, before)
      } else {
        @sorts_as_the_readings(b, a, items, before)
      }
    }
  }
}

internal proof fn Sample.ignores_a_gap(self, items: [T?], before: fn(T, T) -> Bool) {
  require @is_of(items, before)
  claim @is_of(items + [none], before)
}

// Its two readings that differ catch a NaN, and no reading that has a place in an order.
internal proof fn Sample.tells_nans(self, items: [T?], reading: T, before: fn(T, T) -> Bool) {
  spec longer = items + [some(reading)]
  spec is_caught = self is :changed(Change { low, high, .. })
    and not before(low, reading)
    and not before(reading, high)

  require @is_of(items, before)

  claim if is_order(longer, before) { not is_caught and not before(reading, reading) }
  claim if shows_a_change(items, before) and ties_with_all(longer, items.size, before) { is_caught }
}

// Whether each reading before `end` ties with the two before it.
internal spec fn is_steady_until<T: Exact>(
  items: [T?],
  end: Int,
  before: fn(T, T) -> Bool,
) -> Bool {
  0 <= end <= items.size and every later in 0..end {
    every earlier in 0..later {
      if count_readings(items[earlier..later]) <= 2 { not differ(items, earlier, later, before) }
    }
  }
}

// Ties carry along steady readings that aren't NaNs, even past one at `skipped` that may be.
internal proof fn steady_readings_tie<T: Exact>(
  items: [T?],
  end: Int,
  first: Int,
  last: Int,
  skipped: Int,
  before: fn(T, T) -> Bool,
) {
  require is_steady_until(items, end, before), 0 <= first < last < end
  require every between in first + 1..last {
    between == skipped or has_a_place(items, between, before)
  }

  decreases last - first
  claim not differ(items, first, last, before)

  if range_list(first + 1, last).first_where(at => at != skipped and items.get(at) is some(some(_)))
      is some(between) {
    steady_readings_tie(items, end, first, between, skipped, before)
    steady_readings_tie(items, end, between, last, skipped, before)
    prove has_a_place(items, between, before)
  } else {
    prove every at in first + 1..last { at == skipped or items[at] is none } by {
      prove range_list(first + 1, last)[at - first - 1] == at
    }

    if first < skipped < last {
      prove count_readings(items[first + 1..skipped]) == 0
      prove count_readings(items[skipped + 1..last]) == 0
    } else {
      prove count_readings(items[first + 1..last]) == 0
    }

    prove count_readings(items[first..last]) <= 2
  }
}
