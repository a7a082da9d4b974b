part of proved

// The reading that a stable sort of those at `members` puts at `place`.
spec fn reading_at<T>(place: Int, items: [T?], members: [Int], before: fn(T, T) -> Bool) -> T? {
  opaque

  at = try members.find_where(
    member => places.sorted_place(items, members, member, before) == place
  )
  try items.get(members[at])
}

proof fn one_reading_is_at<T>(place: Int, items: [T?], members: [Int], before: fn(T, T) -> Bool) {
  require is_order(items, before), every member in members { items.get(member) is some(some(_)) }
  claim every member in members {
    if places.is_placed(member, place, items, members, before) {
      identical(items.get(member), some(reading_at(place, items, members, before)))
    }
  }

  claim every answer: T {
    if is_reading_at(answer, place, items, members, before) {
      identical(reading_at(place, items, members, before), some(answer))
    }
  }

  places.places_follow_the_order(items, members, before)
}

// What cleaning gives for the real reading at `position`, whatever the limit on gaps.
spec fn cleaned_reading<T>(
  position: Int,
  items: [T?],
  window: Window,
  usual: UsualRange,
  before: fn(T, T) -> Bool,
  is_far: fn(T, T, T) -> Bool,
) -> T? {
  members = window.members(items, position)
  neighbors = neighbors_of(position, members)
  reading = try (try items.get(position))
  if not members.has(position) or members.size < max(window.min_readings, 3) { return reading }

  low = try reading_at(usual.low.place(neighbors.size, :floor), items, neighbors, before)
  high = try reading_at(usual.high.place(neighbors.size, :ceiling), items, neighbors, before)
  if not is_far(reading, low, high) { return reading }
  if before(reading, low) {
    return reading_at((neighbors.size - 1) / 2, items, neighbors, before)
  }

  if before(high, reading) {
    return reading_at(neighbors.size / 2, items, neighbors, before)
  }

  reading
}

proof fn is_not_beyond_both<T>(
  position: Int,
  low: Int,
  high: Int,
  items: [T?],
  members: [Int],
  before: fn(T, T) -> Bool,
) {
  require is_order(items, before), every member in members { items.get(member) is some(some(_)) }
  require low <= high
  claim if items.get(position) is some(some(reading))
      and reading_at(low, items, members, before) is some(bottom)
      and reading_at(high, items, members, before) is some(top) {
    not (before(reading, bottom) and before(top, reading))
  }

  places.places_follow_the_order(items, members, before)
}

// What a call on a list claims of a real reading leaves only one answer.
proof fn has_one_answer<T>(
  answer: T?,
  position: Int,
  items: [T?],
  window: Window,
  usual: UsualRange,
  before: fn(T, T) -> Bool,
  is_far: fn(T, T, T) -> Bool,
) {
  spec neighbors = neighbors_of(position, window.members(items, position))
  spec low = usual.low.place(neighbors.size, :floor)
  spec high = usual.high.place(neighbors.size, :ceiling)

  require is_order(items, before)
  require rolling.is_cleaned(answer, position, items, window, usual, before, is_far)

  claim identical(answer, cleaned_reading(position, items, window, usual, before, is_far))

  outliers.ends_are_in_order(usual, neighbors.size)
  is_not_beyond_both(position, low, high, items, neighbors, before)
  one_reading_is_at(low, items, neighbors, before)
  one_reading_is_at(high, items, neighbors, before)
  one_reading_is_at((neighbors.size - 1) / 2, items, neighbors, before)
  one_reading_is_at(neighbors.size / 2, items, neighbors, before)
}

spec fn median_of<T>(position: Int, items: [T?], window: Window, before: fn(T, T) -> Bool) -> T? {
  members = window.members(items, position)
  if members.size < window.min_readings { return none }
  reading_at((members.size - 1) / 2, items, members, before)
}

// These make the real calls, and claim the very item at each position, so that two can be compared.

fn list_medians(items: [Int?], window: Window, before: fn(Int, Int) -> Bool) -> List<Int?>
    fails Problem {
  claim if succeeds { result.size == items.size }
  claim every position in 0..items.size {
    if succeeds and is_order(items, before) {
      result[position] == median_of(position, items, window, before)
    }
  } by {
    one_reading_is_at(
      (window.members(items, position).size - 1) / 2,
      items,
      window.members(items, position),
      before,
    )
  }

  rolling.medians(items, window, before)
}

fn list_cleaned(
  items: [Int?],
  window: Window,
  usual: UsualRange,
  before: fn(Int, Int) -> Bool,
  is_far: fn(Int, Int, Int) -> Bool,
  longest_gap: GapLength,
) -> List<Int?> fails Problem {
  claim if succeeds { result.size == items.size }
  claim every position, item in items {
    if succeeds and is_order(items, before) and item is not none {
      result[position] == cleaned_reading(position, items, window, usual, before, is_far)
    }
  } by {
    has_one_answer(result[position], position, items, window, usual, before, is_far)
  }

  claim every position in 0..items.size {
    if succeeds and is_order(items, before) and gaps.is_in_short_gap(items, position, longest_gap) {
      result[position]
        == if window.members(items, position).size >= 3 {
          median_of(position, items, window, before)
        } else {
          none
        }
    }
  } by {
    one_reading_is_at(
      (window.members(items, position).size - 1) / 2,
      items,
      window.members(items, position),
      before,
    )
  }

  rolling.replace_outliers(items, window, usual, before, is_far, longest_gap)
}
