part of answers

internal proof fn one_reading_is_at<T>(
  place: Int,
  items: [T?],
  members: [Int],
  before: fn(T, T) -> Bool,
) {
  require is_order(items, before), every member in members { items.get(member) is some(some(_)) }
  claim every member in members {
    if is_placed(member, place, items, members, before) {
      identical(items.get(member), some(reading_at(place, items, members, before)))
    }
  }

  claim every answer: T {
    if is_reading_at(answer, place, items, members, before) {
      identical(reading_at(place, items, members, before), some(answer))
    }
  }

  places.places_follow_the_order(items, members, before)
}

// No reading is both below one of the readings at `members` and above a later one.
proof fn is_not_beyond_both<T>(
  position: Int,
  low: Int,
  high: Int,
  items: [T?],
  members: [Int],
  before: fn(T, T) -> Bool,
) {
  require is_order(items, before), every member in members { items.get(member) is some(some(_)) }
  require low <= high
  claim if items.get(position) is some(some(reading))
      and reading_at(low, items, members, before) is some(bottom)
      and reading_at(high, items, members, before) is some(top) {
    not (before(reading, bottom) and before(top, reading))
  }

  places.places_follow_the_order(items, members, before)
}

// What a call on a list claims of an answer leaves only one.

internal proof fn has_one_verdict<T>(
  answer: Verdict?,
  position: Int,
  items: [T?],
  window: Window,
  usual: UsualRange,
  before: fn(T, T) -> Bool,
  is_far: fn(T, T, T) -> Bool,
) {
  spec neighbors = neighbors_of(position, window.members(items, position))
  spec low = usual.low.place(neighbors.size, :floor)
  spec high = usual.high.place(neighbors.size, :ceiling)

  require is_order(items, before)

  claim if rolling.is_verdict(answer, position, items, window, usual, before, is_far) {
    answer == verdict_at(position, items, window, usual, before, is_far)
  }

  outliers.ends_are_in_order(usual, neighbors.size)
  is_not_beyond_both(position, low, high, items, neighbors, before)
  one_reading_is_at(low, items, neighbors, before)
  one_reading_is_at(high, items, neighbors, before)
}

internal proof fn has_one_cleaning<T>(
  answer: T?,
  position: Int,
  items: [T?],
  window: Window,
  usual: UsualRange,
  before: fn(T, T) -> Bool,
  is_far: fn(T, T, T) -> Bool,
) {
  spec neighbors = neighbors_of(position, window.members(items, position))

  require is_order(items, before)
  require rolling.is_cleaned(answer, position, items, window, usual, before, is_far)

  claim identical(answer, cleaned_at(position, items, window, usual, before, is_far))

  // `is_cleaned` has a case for each of these, and only one of them can hold.
  has_one_verdict(none, position, items, window, usual, before, is_far)
  has_one_verdict(:usual, position, items, window, usual, before, is_far)
  has_one_verdict(:too_low, position, items, window, usual, before, is_far)
  has_one_verdict(:too_high, position, items, window, usual, before, is_far)
  one_reading_is_at((neighbors.size - 1) / 2, items, neighbors, before)
  one_reading_is_at(neighbors.size / 2, items, neighbors, before)
}

internal proof fn has_one_median<T>(
  position: Int,
  items: [T?],
  window: Window,
  before: fn(T, T) -> Bool,
) {
  spec members = window.members(items, position)

  require is_order(items, before)

  claim every answer: T {
    if members.size >= window.min_readings
        and is_reading_at(answer, (members.size - 1) / 2, items, members, before) {
      identical(median_at(position, items, window, before), some(answer))
    }
  }

  one_reading_is_at((members.size - 1) / 2, items, members, before)
}
