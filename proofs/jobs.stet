part of jobs

// A table can stand for any comparison, even one that's no order at all.
internal fn is_lower_in(a: Int, b: Int, lower: Set<(Int, Int)>) -> Bool { lower.has((a, b)) }

// A call of a stored function is proved for each one that the program stores. This has every
// program's proofs cover every comparison of Ints, even in one that stores none, such as the demo.
internal fn job_by_table(lower: Set<(Int, Int)>) -> Job<Int, Int> {
  claim never panics

  Job.medians(is_lower_in(_, _, lower))
}

// Whether the entries are the readings at `members`, each at its place in a stable sort.
spec fn are_placed<T>(
  entries: [Entry<T>],
  items: [T?],
  members: [Int],
  before: fn(T, T) -> Bool,
) -> Bool {
  entries.size == members.size and every place, entry in entries {
    members.has(entry.position)
      and identical(items.get(entry.position), some(some(entry.reading)))
      and is_placed(entry.position, place, items, members, before)
  }
}

proof fn sorted_entries_are_placed<T>(
  entries: [Entry<T>],
  items: [T?],
  members: [Int],
  before: fn(T, T) -> Bool,
) {
  spec positions = entries.map(entry => Int(entry.position))

  require is_sorted_from(entries, items, before)
  require every position in 0..items.size {
    times_held(entries, position) == members.count_of(position)
  }

  require every member in members { 0 <= member < items.size }

  claim are_placed(entries, items, members, before)

  prove every position in positions + members {
    positions.count_of(position) == members.count_of(position)
  } by {
    prove positions.count_of(position) == times_held(entries, position)
  }

  prove is_permutation(positions, members)
  prove every entry in entries { members.has(entry.position) }
  if is_order(items, before) {
    prove every place, entry in entries {
      sorted_place(items, members, entry.position, before) == place
    } by {
      prove every at, other in positions {
        sorts_ahead(items, other, entry.position, before) == (at < place)
      }

      prove positions[..place].count(other => sorts_ahead(items, other, entry.position, before))
        == place
      prove positions[place..].count(other => sorts_ahead(items, other, entry.position, before))
        == 0
      prove sorted_place(items, positions, entry.position, before) == place
    }
  }
}

proof fn members_appear_once<T>(items: [T?], window: Window, position: Int) {
  claim every other in 0..items.size {
    window.members(items, position).count_of(other) == Int(window.holds(items, position, other))
  }
}

proof fn View.gives_places(self, items: [T?], window: Window, before: fn(T, T) -> Bool) {
  spec members = window.members(items, @position)

  require @shows(items, window, before)

  claim are_placed(@sorted.entries(), items, members, before)
  claim members.has(@position) == (@item is not none)

  members_appear_once(items, window, @position)
  sorted_entries_are_placed(@sorted.entries(), items, members, before)
}

// The search finds the view's own reading, if the comparison is an order.
proof fn View.finds_its_own(
  self,
  reading: T,
  own: Int,
  items: [T?],
  window: Window,
  before: fn(T, T) -> Bool,
) {
  spec entries = @sorted.entries()

  require @shows(items, window, before), is_order(items, before), identical(@item, some(reading))
  require 0 <= own < entries.size, entries[own].position == @position

  claim @sorted.place_of(@position, reading, before) == own

  prove belongs_at(own, @position, reading, entries, before)
}

internal proof fn View.has_right_quantile<T: Copy + Owned>(
  self,
  items: [T?],
  window: Window,
  wanted: Quantile,
  before: fn(T, T) -> Bool,
  rounding: Round,
) {
  require @shows(items, window, before)
  claim rolling.is_quantile(
    find_quantile(self, wanted, rounding),
    @position,
    items,
    window,
    wanted,
    before,
    rounding,
  )

  @gives_places(items, window, before)
}

internal proof fn View.has_right_quantiles<T: Copy + Owned>(
  self,
  items: [T?],
  window: Window,
  wanted: [Quantile],
  before: fn(T, T) -> Bool,
  rounding: Round,
) {
  require @shows(items, window, before)
  claim rolling.are_quantiles(
    find_quantiles(self, wanted, rounding),
    @position,
    items,
    window,
    wanted,
    before,
    rounding,
  )

  @gives_places(items, window, before)
}

internal proof fn View.has_right_rank<T: Copy + Owned>(
  self,
  items: [T?],
  window: Window,
  before: fn(T, T) -> Bool,
) {
  require @shows(items, window, before)
  claim rolling.is_rank(find_rank(self, before), @position, items, window, before)
  claim if is_order(items, before) and find_rank(self, before) is some(rank) {
    rank.place < @sorted.size() and @sorted.entries()[rank.place].position == @position
  }

  @gives_places(items, window, before)
  if is_order(items, before) and @item is some(reading) {
    prove times_held(@sorted.entries(), @position) == 1
    if @sorted.entries().find_where(entry => entry.position == @position) is some(own) {
      @finds_its_own(reading, own, items, window, before)
    }
  }
}

// Leaving out the view's own reading, at `own`, moves each one above it down a place.
proof fn View.gives_neighbors(
  self,
  own: Int,
  items: [T?],
  window: Window,
  before: fn(T, T) -> Bool,
) {
  spec entries = @sorted.entries()
  spec members = window.members(items, @position)
  spec neighbors = outliers.neighbors_of(@position, members)
  spec others = entries[..own] + entries[own + 1..]

  require @shows(items, window, before), 0 <= own < entries.size, entries[own].position == @position

  claim neighbors.size == entries.size - 1
  claim every place in 0..neighbors.size {
    is_reading_at(entries[place + Int(place >= own)].reading, place, items, neighbors, before)
  }

  members_appear_once(items, window, @position)
  prove every other in 0..items.size {
    times_held(others, other) == times_held(entries, other) - Int(other == @position)
  }

  prove every other in 0..items.size {
    neighbors.count_of(other) == if other == @position { 0 } else { members.count_of(other) }
  }

  sorted_entries_are_placed(others, items, neighbors, before)
  prove every place in 0..neighbors.size {
    identical(others[place], entries[place + Int(place >= own)])
  }
}

internal proof fn View.has_right_verdict<T: Copy + Owned>(
  self,
  items: [T?],
  window: Window,
  usual: UsualRange,
  before: fn(T, T) -> Bool,
  is_far: fn(T, T, T) -> Bool,
) {
  require @shows(items, window, before), is_order(items, before)
  claim rolling.is_verdict(
    find_verdict(self, usual, before, is_far),
    @position,
    items,
    window,
    usual,
    before,
    is_far,
  )

  @gives_places(items, window, before)
  @has_right_rank(items, window, before)
  if find_rank(self, before) is some(rank) and rank.size >= 3 {
    @gives_neighbors(rank.place, items, window, before)
    neighbors = outliers.neighbors_of(@position, window.members(items, @position))
    low = @sorted.reading_at(neighbor_place(usual.low, :floor, rank.place, rank.size))
    high = @sorted.reading_at(neighbor_place(usual.high, :ceiling, rank.place, rank.size))
    prove is_reading_at(low, usual.low.place(neighbors.size, :floor), items, neighbors, before)
    prove is_reading_at(high, usual.high.place(neighbors.size, :ceiling), items, neighbors, before)
  }
}

internal proof fn View.is_rightly_cleaned<T: Copy + Owned>(
  self,
  items: [T?],
  window: Window,
  usual: UsualRange,
  before: fn(T, T) -> Bool,
  is_far: fn(T, T, T) -> Bool,
) {
  require @shows(items, window, before), is_order(items, before)
  claim rolling.is_cleaned(
    find_cleaned(self, usual, before, is_far),
    @position,
    items,
    window,
    usual,
    before,
    is_far,
  )

  @has_right_verdict(items, window, usual, before, is_far)
  @has_right_rank(items, window, before)
  if find_rank(self, before) is some(rank) { @gives_neighbors(rank.place, items, window, before) }
}
