part of jobs

// A table can stand for any comparison, even one that's no order at all, and for any `is_far`.
internal fn is_lower_in(a: Int, b: Int, lower: Set<(Int, Int)>) -> Bool { lower.has((a, b)) }

internal fn is_far_in(reading: Int, low: Int, high: Int, far: Set<(Int, Int, Int)>) -> Bool {
  far.has((reading, low, high))
}

// A call of a stored function is proved for each one that the program stores. This has every
// program's proofs cover every function on Ints, even in one that stores none, such as the demo.
internal fn job_by_tables(
  usual: UsualRange,
  lower: Set<(Int, Int)>,
  far: Set<(Int, Int, Int)>,
) -> Job<Int, Int> {
  claim never panics

  Job.replace_outliers(usual, is_lower_in(_, _, lower), is_far_in(_, _, _, far))
}

// The answers that a view gives by looking up places, if its own reading can be found.

spec fn View.own_place(self) -> Int {
  @sorted.entries().find_where(entry => entry.position == @position) else 0
}

internal spec fn View.is_searchable(self, before: fn(T, T) -> Bool) -> Bool {
  reading = @item else return true
  0 <= @own_place() < @sorted.size()
    and belongs_at(@own_place(), @position, reading, @sorted.entries(), before)
}

spec fn View.neighbor(self, place: Int) -> T? {
  entry = try @sorted.entries().get(place + Int(place >= @own_place()))
  entry.reading
}

internal spec fn View.rank(self) -> Rank? {
  if @item is none or @sorted.size() < @min_readings or not 0 <= @own_place() < @sorted.size() {
    return none
  }

  Rank { place: @own_place(), size: @sorted.size() }
}

internal spec fn View.verdict(
  self,
  usual: UsualRange,
  before: fn(T, T) -> Bool,
  is_far: fn(T, T, T) -> Bool,
) -> Verdict? {
  reading = try @item
  if @sorted.size() < max(@min_readings, 3) { return none }

  low = try @neighbor(usual.low.place(@sorted.size() - 1, :floor))
  high = try @neighbor(usual.high.place(@sorted.size() - 1, :ceiling))
  if not is_far(reading, low, high) { return :usual }
  if before(reading, low) { :too_low } else if before(high, reading) { :too_high } else { :usual }
}

internal spec fn View.cleaned(
  self,
  usual: UsualRange,
  before: fn(T, T) -> Bool,
  is_far: fn(T, T, T) -> Bool,
) -> T? {
  if @is_to_be_filled {
    if @sorted.size() < @min_readings { return none }
    return (try @sorted.entries().get((@sorted.size() - 1) / 2)).reading
  }

  match @verdict(usual, before, is_far) {
    some(:too_low) => @neighbor((@sorted.size() - 2) / 2)
    some(:too_high) => @neighbor((@sorted.size() - 1) / 2)
    some(:usual) | none => @item
  }
}

// Whether each of the readings at `members` is the entry at its place in a stable sort.
internal spec fn are_placed<T>(
  entries: [Entry<T>],
  items: [T?],
  members: [Int],
  before: fn(T, T) -> Bool,
) -> Bool {
  entries.size == members.size and every member in members {
    entries.get(sorted_place(items, members, member, before)) is some(entry)
      and entry.position == member
      and identical(items.get(member), some(some(entry.reading)))
  }
}

proof fn sorted_entries_are_placed<T>(
  entries: [Entry<T>],
  items: [T?],
  members: [Int],
  before: fn(T, T) -> Bool,
) {
  spec positions = entries.map(entry => Int(entry.position))

  require is_order(items, before), is_sorted_from(entries, items, before)
  require every position in 0..items.size {
    times_held(entries, position) == members.count_of(position)
  }

  require every member in members { 0 <= member < items.size }

  claim every place, entry in entries {
    sorted_place(items, members, entry.position, before) == place
  } by {
    prove every at, other in positions {
      sorts_ahead(items, other, entry.position, before) == (at < place)
    }

    prove positions[place..].count(other => sorts_ahead(items, other, entry.position, before)) == 0
  }

  claim are_placed(entries, items, members, before)

  prove is_permutation(positions, members)
}

proof fn entry_is_at<T>(
  place: Int,
  entries: [Entry<T>],
  items: [T?],
  members: [Int],
  before: fn(T, T) -> Bool,
) {
  require is_order(items, before), is_sorted_from(entries, items, before), 0 <= place < entries.size
  require every position in 0..items.size {
    times_held(entries, position) == members.count_of(position)
  }

  require every member in members { items.get(member) is some(some(_)) }

  claim identical(answers.reading_at(place, items, members, before), some(entries[place].reading))

  sorted_entries_are_placed(entries, items, members, before)
  prove members.has(entries[place].position)
  answers.one_reading_is_at(place, items, members, before)
}

internal proof fn View.gives_places(self, items: [T?], window: Window, before: fn(T, T) -> Bool) {
  spec entries = @sorted.entries()
  spec members = window.members(items, @position)

  require is_order(items, before), @shows(items, window, before)

  claim are_placed(entries, items, members, before)
  claim members.has(@position) == (@item is not none)
  claim @is_searchable(before)
  claim @item is none or entries[@own_place()].position == @position

  windows.members_appear_once(items, window, @position)
  sorted_entries_are_placed(entries, items, members, before)
}

// Leaving out the view's own reading moves each one above it down a place.
proof fn View.gives_neighbor(
  self,
  place: Int,
  items: [T?],
  window: Window,
  before: fn(T, T) -> Bool,
) {
  spec (entries, own) = (@sorted.entries(), @own_place())
  spec members = window.members(items, @position)
  spec neighbors = outliers.neighbors_of(@position, members)
  spec others = entries[..own] + entries[own + 1..]

  require is_order(items, before), @shows(items, window, before), @item is not none

  claim neighbors.size == @sorted.size() - 1
  claim if 0 <= place < neighbors.size {
    @neighbor(place) is not none
      and identical(@neighbor(place), answers.reading_at(place, items, neighbors, before))
  }

  windows.members_appear_once(items, window, @position)
  prove every other in 0..items.size {
    times_held(others, other) == times_held(entries, other) - Int(other == @position)
  }

  sorted_entries_are_placed(others, items, neighbors, before)
  if 0 <= place < neighbors.size { entry_is_at(place, others, items, neighbors, before) }
}

// A view gives the one right answer.

internal proof fn View.gives_the_verdict(
  self,
  items: [T?],
  window: Window,
  usual: UsualRange,
  before: fn(T, T) -> Bool,
  is_far: fn(T, T, T) -> Bool,
) {
  require is_order(items, before), @shows(items, window, before)
  claim @verdict(usual, before, is_far)
    == answers.verdict_at(@position, items, window, usual, before, is_far)

  @gives_places(items, window, before)
  if @item is not none and @sorted.size() >= 3 {
    spec neighbors = outliers.neighbors_of(@position, window.members(items, @position))
    spec (low, high) =
      (usual.low.place(neighbors.size, :floor), usual.high.place(neighbors.size, :ceiling))
    @gives_neighbor(low, items, window, before)
    @gives_neighbor(high, items, window, before)
    prove 0 <= low < neighbors.size and 0 <= high < neighbors.size
  }
}

internal proof fn View.gives_the_cleaning(
  self,
  items: [T?],
  window: Window,
  usual: UsualRange,
  before: fn(T, T) -> Bool,
  is_far: fn(T, T, T) -> Bool,
  longest_gap: Int,
) {
  require is_order(items, before), @shows(items, window, before), @knows_its_gap(items, longest_gap)
  claim identical(
    @cleaned(usual, before, is_far),
    if @item is none {
      answers.filled_at(@position, items, window, before, longest_gap)
    } else {
      answers.cleaned_at(@position, items, window, usual, before, is_far)
    },
  )

  @gives_places(items, window, before)
  @gives_the_verdict(items, window, usual, before, is_far)
  if @item is not none {
    @gives_neighbor((@sorted.size() - 2) / 2, items, window, before)
    @gives_neighbor((@sorted.size() - 1) / 2, items, window, before)
  } else if @is_to_be_filled {
    entry_is_at(
      (@sorted.size() - 1) / 2,
      @sorted.entries(),
      items,
      window.members(items, @position),
      before,
    )
  }
}

// What a call on a list claims of an answer leaves only the one that the view gives.

internal proof fn View.has_the_only_rank(
  self,
  answer: Rank?,
  items: [T?],
  window: Window,
  before: fn(T, T) -> Bool,
) {
  require is_order(items, before), @shows(items, window, before)
  require rolling.is_rank(answer, @position, items, window, before)
  claim answer == @rank()

  @gives_places(items, window, before)
}

internal proof fn View.has_the_only_quantiles<T: Copy + Owned>(
  self,
  answer: List<T>?,
  items: [T?],
  window: Window,
  wanted: [Quantile],
  before: fn(T, T) -> Bool,
  rounding: Round,
) {
  require is_order(items, before), @shows(items, window, before)
  require rolling.are_quantiles(answer, @position, items, window, wanted, before, rounding)
  claim identical(answer, find_quantiles(self, wanted, rounding))

  @gives_places(items, window, before)
}
