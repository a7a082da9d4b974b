// The one right answer at each position, given a sound comparison. Only claims use these
// definitions.
//
// The calls in rolling.stet claim that each answer is right, and proofs/answers.stet shows that
// only the one here is. That's what lets a proof compare two calls, or a call and a feed.

part proofs/answers

import ./gaps { is_in_short_gap }
import ./outliers { UsualRange, Verdict, neighbors_of }
import ./places { is_order, is_placed, is_reading_at, sorted_place }
import ./rolling
import ./windows { Window }

// The reading that a stable sort of those at `members` puts at `place`.
internal spec fn reading_at<T>(
  place: Int,
  items: [T?],
  members: [Int],
  before: fn(T, T) -> Bool,
) -> T? {
  opaque

  at = try members.find_where(member => sorted_place(items, members, member, before) == place)
  try items.get(members[at])
}

internal spec fn median_at<T>(
  position: Int,
  items: [T?],
  window: Window,
  before: fn(T, T) -> Bool,
) -> T? {
  members = window.members(items, position)
  if members.size < window.min_readings { return none }
  reading_at((members.size - 1) / 2, items, members, before)
}

internal spec fn verdict_at<T>(
  position: Int,
  items: [T?],
  window: Window,
  usual: UsualRange,
  before: fn(T, T) -> Bool,
  is_far: fn(T, T, T) -> Bool,
) -> Verdict? {
  members = window.members(items, position)
  neighbors = neighbors_of(position, members)
  reading = try (try items.get(position))
  if not members.has(position) or members.size < max(window.min_readings, 3) { return none }

  low = try reading_at(usual.low.place(neighbors.size, :floor), items, neighbors, before)
  high = try reading_at(usual.high.place(neighbors.size, :ceiling), items, neighbors, before)
  if not is_far(reading, low, high) { return :usual }
  if before(reading, low) { :too_low } else if before(high, reading) { :too_high } else { :usual }
}

// What cleaning gives for a real reading, whatever the limit on gaps.
internal spec fn cleaned_at<T>(
  position: Int,
  items: [T?],
  window: Window,
  usual: UsualRange,
  before: fn(T, T) -> Bool,
  is_far: fn(T, T, T) -> Bool,
) -> T? {
  neighbors = neighbors_of(position, window.members(items, position))
  match verdict_at(position, items, window, usual, before, is_far) {
    some(:too_low) => reading_at((neighbors.size - 1) / 2, items, neighbors, before)
    some(:too_high) => reading_at(neighbors.size / 2, items, neighbors, before)
    some(:usual) | none => try items.get(position)
  }
}

// What cleaning gives for a missing item.
internal spec fn filled_at<T>(
  position: Int,
  items: [T?],
  window: Window,
  before: fn(T, T) -> Bool,
  longest_gap: Int,
) -> T? {
  can_fill =
    is_in_short_gap(items, position, longest_gap) and window.members(items, position).size >= 3
  if can_fill { median_at(position, items, window, before) } else { none }
}
