// Judges a reading against its neighbors, which are the other readings in its window.

part proofs/outliers

import ./fractions { Quantile }
import ./places { is_placed, is_reading_at }
import ./sorted_window { SortedWindow }

// The stretch between two quantiles of a reading's neighbors, including both ends. An end that
// falls between two neighbors is rounded outward, so that doubt is in the reading's favor.
pub type UsualRange { pub readonly low: Quantile, pub readonly high: Quantile }
  where low.is_at_most(high)

pub fn UsualRange.between(low: Quantile, high: Quantile) -> UsualRange {
  require low.is_at_most(high)
  claim never panics

  UsualRange { low, high }
}

pub type Verdict = too_low | usual | too_high

// Two readings can't show which of them is wild.
internal const fewest_to_judge = 3

internal spec fn neighbors_of(position: Int, members: [Int]) -> [Int] {
  members.filter(member => member != position)
}

// Whether `verdict` is the right one for the reading at `position`, in a window of these members.
internal spec fn is_fair<T>(
  verdict: Verdict,
  position: Int,
  items: [T?],
  members: [Int],
  usual: UsualRange,
  before: fn(T, T) -> Bool,
  is_far: fn(T, T, T) -> Bool,
) -> Bool {
  neighbors = neighbors_of(position, members)
  reading = (items.get(position) else none) else return false
  any low: T {
    any high: T {
      is_reading_at(low, usual.low.place(neighbors.size, :floor), items, neighbors, before)
        and is_reading_at(
          high,
          usual.high.place(neighbors.size, :ceiling),
          items,
          neighbors,
          before,
        )
        and match verdict {
          :too_low => before(reading, low) and is_far(reading, low, high)
          :too_high => before(high, reading) and is_far(reading, low, high)
          :usual =>
            not (before(reading, low) or before(high, reading)) or not is_far(reading, low, high)
        }
    }
  }
}

// Judges the reading at `position`, which `sorted` has slid to. Returns none if it's missing or has
// fewer than two neighbors.
internal fn judge<T>(
  position: Size,
  sorted: SortedWindow<T>,
  usual: UsualRange,
  before: fn(T, T) -> Bool,
  is_far: fn(T, T, T) -> Bool,
) -> Verdict? {
  proved require sorted.spans(position)
  claim if sorted.is_at(position, before) {
    (result is not none) == (sorted.members().has(position) and sorted.members().size >= 3)
  }

  claim if sorted.is_at(position, before) and result is some(verdict) {
    is_fair(verdict, position, sorted.items, sorted.members(), usual, before, is_far)
  }

  reading = try sorted.items[position]
  own = try sorted.place_of(position)
  if sorted.size() < fewest_to_judge { return none }

  proof leaving_one_out(sorted, position, before)
  low = sorted.reading_at(sorted.items, neighbor_place(usual.low, :floor, own, sorted.size()))
  high = sorted.reading_at(sorted.items, neighbor_place(usual.high, :ceiling, own, sorted.size()))
  spec neighbors = neighbors_of(position, sorted.members())
  prove if sorted.is_at(position, before) {
    is_reading_at(low, usual.low.place(neighbors.size, :floor), sorted.items, neighbors, before)
      and is_reading_at(
        high,
        usual.high.place(neighbors.size, :ceiling),
        sorted.items,
        neighbors,
        before,
      )
  }

  verdict_on(reading, low, high, before, is_far)
}

// The verdict on a reading whose usual range runs from `low` to `high`.
internal fn verdict_on<T>(
  reading: T,
  low: T,
  high: T,
  before: fn(T, T) -> Bool,
  is_far: fn(T, T, T) -> Bool,
) -> Verdict {
  if before(reading, low) and is_far(reading, low, high) { return :too_low }
  if before(high, reading) and is_far(reading, low, high) { return :too_high }
  :usual
}

// The median of the neighbors of a reading that `judge` has flagged.
internal fn neighbors_median<T>(
  items: [T?],
  position: Size,
  verdict: Verdict,
  sorted: SortedWindow<T>,
) -> read T {
  from items
  proved require identical(items, sorted.items)
    and sorted.spans(position)
    and sorted.members().has(position)
    and sorted.members().size > 1
  claim never panics
  claim any member in sorted.members() {
    member != position
      and identical(sorted.items.get(member), some(some(result)))
      and place_without(sorted, position, member)
        == (sorted.members().size - 2 + Int(verdict is :too_high)) / 2
  }

  own = sorted.place_of(position) else panic("a reading that was judged isn't missing")
  sorted.reading_at(items, replacement_place(verdict, own, sorted.size()))
}

// The place of the neighbors' median. Of two in the middle, it's the one on the flagged reading's
// side, since with only two neighbors the other may be wild itself.
internal fn replacement_place(verdict: Verdict, own: Int, size: Int) -> Int {
  require size >= 2

  rounding: Round = if verdict is :too_high { :ceiling } else { :floor }
  neighbor_place(Quantile.percent(50), rounding, own, size)
}

// The place, in a sorted window of `size` readings, of a quantile of all but the one at `own`.
internal fn neighbor_place(wanted: Quantile, rounding: Round, own: Int, size: Int) -> Int {
  require size >= 2

  place = wanted.place_among(size - 1, rounding)
  if place < own { place } else { place + 1 }
}
