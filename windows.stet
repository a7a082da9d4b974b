// Says which positions of a list are in the window around each of them.

part proofs/windows

import ./problems { Problem }
import ./reaches { Reach }

pub type Count = Int where it >= 1

// Which readings are around each position, and how many of them it takes to give an answer.
pub type Window { extent: Extent, pub readonly min_readings: Count }

type Extent =
  | trailing(size: Count)
  | centered(size: Count)
  | trailing_time(times: Times, length: Length)
  | centered_time(times: Times, radius: Radius)

type Times = List<Moment> where it.is_sorted()
type Length = Duration where it > 0s
type Radius = Duration where it >= 0s

// The positions of the readings in the window at `position`.
pub spec fn Window.members<T: Exact>(self, items: [T?], position: Int) -> [Int] {
  range_list(0, items.size).filter(other => @holds(items, position, other))
}

pub spec fn Window.holds<T: Exact>(self, items: [T?], position: Int, other: Int) -> Bool {
  items.get(other) is some(some(_)) and @reaches(items, position, other)
}

// Whether a reading at `other` would be in the window at `position`. The sums in reaches.stet are
// proved against this, so it doesn't use them.
pub spec fn Window.reaches<T: Exact>(self, items: [T?], position: Int, other: Int) -> Bool {
  @fits(items.size) and 0 <= position < items.size and 0 <= other < items.size and match @extent {
    :trailing(size) => if other <= position {
      count_readings(items[other + 1..position + 1]) < size
    } else {
      count_readings(items[position + 1..other + 1]) == 0
    }
    :centered(size) => if other <= position {
      count_readings(items[other + 1..position + 1]) <= size / 2
    } else {
      count_readings(items[position + 1..other + 1]) <= (size - 1) / 2
    }
    :trailing_time(times, length) => other <= position and times[position] - times[other] < length
    :centered_time(times, radius) => (times[position] - times[other]).abs() <= radius
  }
}

// Whether it can be laid along a list of this size.
pub spec fn Window.fits(self, size: Int) -> Bool {
  match @extent {
    :trailing(_) | :centered(_) => true
    :trailing_time(times, _) | :centered_time(times, _) => times.size == size
  }
}

pub spec fn count_readings<T: Exact>(items: [T?]) -> Int { items.count(item => item is not none) }

// The last `size` readings, up to and including each position. It needs them all to give an answer.
pub fn Window.trailing(size: Count) -> Window {
  Window { extent: :trailing(size), min_readings: size }
}

// The `size` readings around each position. It needs them all to give an answer. An even size has
// one more reading before the position than after it.
pub fn Window.centered(size: Count) -> Window {
  claim never panics

  Window { extent: :centered(size), min_readings: size }
}

// The readings up to and including each position that are less than `length` older than it. `times`
// has each item's time, in order. One reading is enough for an answer, other than a verdict.
pub fn Window.trailing_time(take times: List<Moment>, length: Duration) -> Window fails Problem {
  require length > 0s
  claim never panics
  claim succeeds == (old times).is_sorted()
  claim if succeeds { result.min_readings == 1 and result.fits(old times.size) }

  Window { extent: :trailing_time(in_order(times), length), min_readings: 1 }
}

// The readings whose times are at most `radius` before or after each position's. `times` has each
// item's time, in order. One reading is enough for an answer, other than a verdict.
pub fn Window.centered_time(take times: List<Moment>, radius: Duration) -> Window fails Problem {
  require radius >= 0s
  claim never panics
  claim succeeds == (old times).is_sorted()
  claim if succeeds { result.min_readings == 1 and result.fits(old times.size) }

  Window { extent: :centered_time(in_order(times), radius), min_readings: 1 }
}

fn in_order(take times: List<Moment>) -> Times {
  for position in 1..times.size {
    if times[position] < times[position - 1] { fail Problem.time_goes_back(position) }
  }

  times
}

// The same window, but it gives an answer wherever it has at least `min_readings` readings. A
// verdict always takes at least three.
pub fn Window.needing(take self, min_readings: Count) -> Window { Window { ..self, min_readings } }

// The positions in start..end.
internal data Span { start: Size, end: Size }

internal spec fn Span.count_in<T: Exact>(self, items: [T?]) -> Int {
  if @start <= @end <= items.size { count_readings(items[@start..@end]) } else { 0 }
}

// A window laid along one list, with the mark of each position.
internal type Ruler { marks: List<Int>, reach: Reach }
  claim never_falls(@marks) and can_be_subtracted(@marks)

spec fn can_be_subtracted(marks: [Int]) -> Bool {
  every mark in marks { -(1 << 62) < mark < 1 << 62 }
}

internal spec fn never_falls(marks: [Int]) -> Bool {
  every later in 0..marks.size {
    every earlier in 0..later { marks[earlier] <= marks[later] }
  }
}

internal spec fn Ruler.size(self) -> Int { @marks.size }

internal spec fn Ruler.reaches(self, position: Int, other: Int) -> Bool {
  @reach.covers(@marks, position, other)
}

internal spec fn Ruler.measures<T: Exact>(self, window: Window, items: [T?]) -> Bool {
  window.fits(items.size) and @marks.size == items.size and every position in 0..items.size {
    every other in 0..items.size {
      @reaches(position, other) == window.reaches(items, position, other)
    }
  }
}

internal fn Window.lay_along<T>(self, items: [T?]) -> Ruler {
  claim succeeds == @fits(items.size)
  claim if succeeds { result.measures(self, items) }

  match @extent {
    :trailing(size) => Ruler { marks: running_counts(items), reach: Reach.trailing(size) }
    :centered(size) => Ruler { marks: running_counts(items), reach: Reach.centered(size) }
    :trailing_time(times, length) => Ruler {
      marks: microseconds(times, items.size),
      reach: Reach.trailing_time(length),
    }
    :centered_time(times, radius) => Ruler {
      marks: microseconds(times, items.size),
      reach: Reach.centered_time(radius),
    }
  }
}

fn microseconds(times: Times, item_count: Size) -> List<Int> {
  claim succeeds == (times.size == item_count)
  claim if succeeds {
    result.size == times.size and never_falls(result) and can_be_subtracted(result)
  }

  claim if succeeds {
    every position, time in times { result[position] == time.micros() }
  }

  if times.size != item_count { fail Problem.sizes_differ(item_count, times.size) }
  times.map(time => time.micros())
}

// The number of readings up to and including each position.
fn running_counts<T>(items: [T?]) -> List<Int> {
  claim result.size == items.size and never_falls(result) and can_be_subtracted(result)
  claim every position in 0..items.size {
    result[position] == count_readings(items[..position + 1])
  }

  var counts = List<Int>(), count = 0
  for item in items {
    if item is not none { count += 1 }
    counts.push(count)
  }

  counts
}

// Whether neither end of `span` is past that end of the window at `position`.
internal spec fn Ruler.is_behind(self, span: Span, position: Int) -> Bool {
  span.start <= position
    and span.end <= @marks.size
    and (span.start == 0 or not @reaches(position, span.start - 1))
    and (span.end <= position + 1 or @reaches(position, span.end - 1))
}

// The window at `position`. Neither end ever moves back, so the search starts from `previous`,
// which is the window at an earlier position, or 0..0.
internal fn Ruler.span_at(self, position: Size, previous: Span) -> Span {
  proved require position < @size() and @is_behind(previous, position)
  claim never panics
  claim every other in 0..@marks.size {
    (result.start <= other < result.end) == @reaches(position, other)
  }

  claim previous.start <= result.start <= position < result.end <= @marks.size
    and previous.end <= result.end
    and @is_behind(result, position + 1)

  mark = @marks[position]
  var start = previous.start, end = max(previous.end, position + 1)
  while mark - @marks[start] > @reach.back { start += 1 }
  while end < @marks.size and @marks[end] - mark <= @reach.ahead { end += 1 }
  Span { start, end }
}
