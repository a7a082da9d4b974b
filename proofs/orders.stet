part of orders

// Two of the readings at `members`, which have all of those between them but one at `skipped`.
internal proof fn ListOrder.sorts_two<T: Exact>(
  self,
  items: [T?],
  members: [Int],
  first: Int,
  last: Int,
  skipped: Int,
  before: fn(T, T) -> Bool,
) {
  require @suits(items, before), places.can_sort(items, members, before)
  require 0 <= first < last < items.size
  require every between in first + 1..last {
    between == skipped or items[between] is none or members.has(between)
  }

  claim if self is :as_they_came {
    not differ(items, first, last, before)
  } else {
    is_order(items, before)
  }

  if self is :as_they_came {
    prove every between in first + 1..last {
      between == skipped or has_a_place(items, between, before)
    }

    comparisons.steady_readings_tie(items, items.size, first, last, skipped, before)
  }
}

// What an entry is sorted by.
spec fn value_of<T>(change: Change<T>, entry: Entry<T>) -> T {
  if entry.position < change.position { change.level() } else { entry.reading }
}

spec fn is_put_lower<T>(
  first_change: read Change<T>?,
  a: Entry<T>,
  b: Entry<T>,
  before: fn(T, T) -> Bool,
) -> Bool {
  first_change is some(change) and before(value_of(change, a), value_of(change, b))
}

spec fn is_put_ahead<T>(
  first_change: read Change<T>?,
  a: Entry<T>,
  b: Entry<T>,
  before: fn(T, T) -> Bool,
) -> Bool {
  is_put_lower(first_change, a, b, before)
    or (a.position < b.position and not is_put_lower(first_change, b, a, before))
}

// Whether the entries are readings from these items, stably sorted with the steady ones at one
// level.
internal spec fn has_sorted<T>(
  first_change: read Change<T>?,
  entries: [Entry<T>],
  items: [T?],
  before: fn(T, T) -> Bool,
) -> Bool {
  opaque

  are_from(entries, items)
    and (not is_order_but_for_nans(items, before) or are_in_order(first_change, entries, before))
}

spec fn are_in_order<T>(
  first_change: read Change<T>?,
  entries: [Entry<T>],
  before: fn(T, T) -> Bool,
) -> Bool {
  opaque

  every later in 0..entries.size {
    every earlier in 0..later {
      is_put_ahead(first_change, entries[earlier], entries[later], before)
    }
  }
}

spec fn is_placed_value<T>(value: T, items: [T?], before: fn(T, T) -> Bool) -> Bool {
  any at in 0..items.size {
    identical(items[at], some(value)) and has_a_place(items, at, before)
  }
}

// No entry is sorted by a NaN.
proof fn gives_a_place<T>(
  change: Change<T>,
  entry: Entry<T>,
  items: [T?],
  before: fn(T, T) -> Bool,
) {
  require change.is_first_in(items, before), is_order_but_for_nans(items, before)
  require identical(items.get(entry.position), some(some(entry.reading)))
  claim is_placed_value(value_of(change, entry), items, before)
}

// So the entries are in an order, even if the readings aren't.
proof fn is_an_order<T>(
  first_change: read Change<T>?,
  a: Entry<T>,
  b: Entry<T>,
  c: Entry<T>,
  items: [T?],
  before: fn(T, T) -> Bool,
) {
  require is_first_change(first_change, items, before), is_order_but_for_nans(items, before)
  require identical(items.get(a.position), some(some(a.reading)))
  require identical(items.get(b.position), some(some(b.reading)))
  require identical(items.get(c.position), some(some(c.reading)))
  claim not (is_put_lower(first_change, a, c, before) and is_put_lower(first_change, c, a, before))
  claim if is_put_lower(first_change, a, c, before) {
    is_put_lower(first_change, a, b, before) or is_put_lower(first_change, b, c, before)
  }

  claim if a.position < c.position {
    puts_below(c, a, first_change, before) == is_put_lower(first_change, c, a, before)
  }

  // Neither end is sorted by a NaN.
  if first_change is some(change) {
    gives_a_place(change, a, items, before)
    gives_a_place(change, c, items, before)
  }
}

internal proof fn sorts_the_newest<T>(
  first_change: read Change<T>?,
  entries: [Entry<T>],
  place: Int,
  newest: Entry<T>,
  items: [T?],
  before: fn(T, T) -> Bool,
) {
  spec longer = entries[..place] + [newest] + entries[place..]

  require 0 <= place <= entries.size
  require place == 0 or not puts_below(newest, entries[place - 1], first_change, before)
  require place == entries.size or puts_below(newest, entries[place], first_change, before)
  require identical(items.get(newest.position), some(some(newest.reading)))
  require every entry in entries { entry.position < newest.position }
  require is_first_change(first_change, items, before),
    has_sorted(first_change, entries, items, before)

  claim has_sorted(first_change, longer, items, before)

  if is_order_but_for_nans(items, before) {
    prove every at in 0..place { is_put_ahead(first_change, entries[at], newest, before) } by {
      is_an_order(first_change, entries[at], entries[at], entries[place - 1], items, before)
    }

    prove every at in place..entries.size {
      is_put_ahead(first_change, newest, entries[at], before)
    } by {
      is_an_order(first_change, entries[place], entries[at], entries[at], items, before)
    }
  }
}

internal proof fn sorts_the_rest<T>(
  first_change: read Change<T>?,
  entries: [Entry<T>],
  place: Int,
  items: [T?],
  before: fn(T, T) -> Bool,
) {
  require 0 <= place < entries.size, has_sorted(first_change, entries, items, before)
  claim has_sorted(first_change, entries[..place] + entries[place + 1..], items, before)
}

// The first change leaves the entries in order, since they're all steady.
internal proof fn keeps_sorted<T>(
  first_change: read Change<T>?,
  earlier: read Change<T>?,
  entries: [Entry<T>],
  items: [T?],
  item: T?,
  before: fn(T, T) -> Bool,
) {
  require has_sorted(earlier, entries, items, before),
    is_first_change(first_change, items + [item], before)
  require comparisons.follows(first_change, earlier, items.size)
  claim has_sorted(first_change, entries, items + [item], before)
}

// With no NaN from one entry to another, they're sorted just as their readings would be.
proof fn sorts_as_the_readings<T>(
  first_change: read Change<T>?,
  a: Entry<T>,
  b: Entry<T>,
  items: [T?],
  before: fn(T, T) -> Bool,
) {
  require is_first_change(first_change, items, before),
    is_order_but_for_nans(items, before),
    a.position < b.position
  require identical(items.get(a.position), some(some(a.reading)))
  require identical(items.get(b.position), some(some(b.reading)))
  require every at in a.position..=b.position { has_a_place(items, at, before) }
  claim is_put_lower(first_change, a, b, before) == before(a.reading, b.reading)
  claim is_put_lower(first_change, b, a, before) == before(b.reading, a.reading)

  match first_change {
    none => {
      comparisons.steady_readings_tie(items, items.size, a.position, b.position, -1, before)
    }
    some(change) => {
      gives_a_place(change, a, items, before)
      if b.position < change.position {
        comparisons.steady_readings_tie(items, change.position, a.position, b.position, -1, before)
      } else if a.position < change.position {
        change.is_level_with(a.position, items, before)
      }
    }
  }
}

// The entries of a window, which leaves out no reading between two of its own.
internal proof fn sorts_a_window<T>(
  first_change: read Change<T>?,
  entries: [Entry<T>],
  items: [T?],
  before: fn(T, T) -> Bool,
) {
  spec positions = trees.positions_of(entries)

  require is_first_change(first_change, items, before),
    has_sorted(first_change, entries, items, before)
  require every a in entries {
    every b in entries {
      every at in a.position..=b.position {
        items.get(at) is not some(some(_)) or positions.has(at)
      }
    }
  }

  claim is_sorted_from(entries, items, before)

  if places.can_sort(items, positions, before) {
    prove is_order_but_for_nans(items, before)
    prove every at in positions { has_a_place(items, at, before) }
    prove every later in 0..entries.size {
      every earlier in 0..later {
        sorts_ahead(items, entries[earlier].position, entries[later].position, before)
      }
    } by {
      spec (a, b) = (entries[earlier], entries[later])
      prove is_put_ahead(first_change, a, b, before)
      if a.position < b.position {
        sorts_as_the_readings(first_change, a, b, items, before)
      } else {
        sorts_as_the_readings(first_change, b, a, items, before)
      }
    }
  }
}
