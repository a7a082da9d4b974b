// Says how far each of the four windows reaches. Lists and feeds both get that from here.
//
// Every position has a mark, which is its time in microseconds, or else the number of readings up
// to and including it. So marks never go down, and several positions may share one.

import ./gaps { are_missing, is_in_short_gap }
import ./windows { Count }

// A window has its own position, the earlier ones whose marks are at most `back` lower, and the
// later ones whose marks are at most `ahead` higher. A feed knows that it has the whole window once
// an item has come whose mark is at least `delay` higher.
internal data Reach { back: Int, ahead: Int, delay: Int } where back >= 0

internal fn Reach.trailing(size: Count) -> Reach { Reach { back: size - 1, ahead: 0, delay: 0 } }

// An even size has one more reading before the position than after it.
internal fn Reach.centered(size: Count) -> Reach {
  later = (size - 1) / 2
  Reach { back: size / 2, ahead: later, delay: later }
}

// It leaves out a reading that's exactly `length` older. It also leaves out later items that have
// the position's own time, which is why it reaches -1 ahead and not 0.
internal fn Reach.trailing_time(length: Duration) -> Reach {
  require length > 0s

  Reach { back: length.micros() - 1, ahead: -1, delay: 0 }
}

// Times may tie, so only an item that's beyond the window shows that no more of it can come.
internal fn Reach.centered_time(radius: Duration) -> Reach {
  require radius >= 0s

  Reach { back: radius.micros(), ahead: radius.micros(), delay: radius.micros() + 1 }
}

// The claims about lists and feeds use these definitions.

// Whether a reading at `other` would be in the window at `position`.
internal spec fn Reach.covers(self, marks: [Int], position: Int, other: Int) -> Bool {
  0 <= position < marks.size
    and 0 <= other < marks.size
    and if other <= position {
      marks[position] - marks[other] <= @back
    } else {
      marks[other] - marks[position] <= @ahead
    }
}

internal spec fn Reach.is_due(self, marks: [Int], position: Int) -> Bool {
  0 <= position < marks.size and marks[marks.size - 1] - marks[position] >= @delay
}

internal spec fn Reach.count_held<T: Exact>(self, items: [T?], marks: [Int], position: Int) -> Int {
  range_list(0, items.size)
    .count(other => items.get(other) is some(some(_)) and @covers(marks, position, other))
}

// Whether `position` would be filled if these items were all, but no reading has ended its gap.
internal spec fn Reach.is_undecided<T: Exact>(
  self,
  items: [T?],
  marks: [Int],
  position: Int,
  min_readings: Int,
  longest_gap: Int,
) -> Bool {
  is_in_short_gap(items, position, longest_gap)
    and are_missing(items, position, items.size)
    and @count_held(items, marks, position) >= max(min_readings, 3)
}
