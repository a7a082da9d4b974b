// Says which positions of a list are in the window around each of them.

import ./problems { Problem }

pub type Count = Int where it >= 1

// Which readings are around each position, and how many of them it takes to give an answer.
pub type Window { extent: Extent, pub readonly min_readings: Count }

type Extent =
  // `so_far` counts readings up to and including the position, and `later` those after it.
  | by_count(so_far: Count, later: Int)
  | trailing_time(times: Times, length: Duration)
  | centered_time(times: Times, radius: Duration)

type Times = List<Moment> where it.is_sorted()

// The last `size` readings, up to and including each position. It needs them all to give an answer.
pub fn Window.trailing(size: Count) -> Window {
  Window { extent: :by_count(size, 0), min_readings: size }
}

// The `size` readings around each position. It needs them all to give an answer. An even size has
// one more reading before the position than after it.
pub fn Window.centered(size: Count) -> Window {
  later = (size - 1) / 2
  Window { extent: :by_count(size - later, later), min_readings: size }
}

// The readings up to and including each position that are less than `length` older than it. `times`
// has each item's time, in order. One reading is enough for an answer.
pub fn Window.trailing_time(take times: List<Moment>, length: Duration) -> Window fails Problem {
  require length > 0s

  Window { extent: :trailing_time(in_order(times), length), min_readings: 1 }
}

// The readings whose times are at most `radius` before or after each position's. `times` has each
// item's time, in order. One reading is enough for an answer.
pub fn Window.centered_time(take times: List<Moment>, radius: Duration) -> Window fails Problem {
  require radius >= 0s

  Window { extent: :centered_time(in_order(times), radius), min_readings: 1 }
}

fn in_order(take times: List<Moment>) -> Times {
  for position in 1..times.size {
    if times[position] < times[position - 1] { fail Problem.time_goes_back(position) }
  }

  times
}

// The same window, but it gives an answer wherever it has at least `min_readings` readings.
pub fn Window.needing(take self, min_readings: Count) -> Window { Window { ..self, min_readings } }

// The positions in start..end.
internal data Span { start: Size, end: Size }

// A window laid along one list. Each position has a mark, and the marks never go down. A window
// reaches `back` below its position's mark and `ahead` above it.
internal type Ruler { marks: List<Int>, back: Int, ahead: Int }

internal fn Window.lay_along<T>(self, items: [T?]) -> Ruler {
  match @extent {
    :by_count(so_far, later) => Ruler {
      marks: running_counts(items),
      back: so_far - 1,
      ahead: later,
    }

    // Reaching -1 ahead leaves out even the later items that have the same time.
    :trailing_time(times, length) => Ruler {
      marks: microseconds(times, items.size),
      back: length.micros() - 1,
      ahead: -1,
    }
    :centered_time(times, radius) => Ruler {
      marks: microseconds(times, items.size),
      back: radius.micros(),
      ahead: radius.micros(),
    }
  }
}

fn microseconds(times: Times, item_count: Size) -> List<Int> {
  if times.size != item_count { fail Problem.sizes_differ(item_count, times.size) }
  times.map(time => time.micros())
}

// The number of readings up to and including each position.
fn running_counts<T>(items: [T?]) -> List<Int> {
  var counts = List<Int>(), count = 0
  for item in items {
    if item is not none { count += 1 }
    counts.push(count)
  }

  counts
}

// The window at `position`. Neither end ever moves back, so the search starts from `previous`,
// which is the window at an earlier position, or 0..0.
internal fn Ruler.span_at(self, position: Size, previous: Span) -> Span {
  mark = @marks[position]
  var start = previous.start, end = max(previous.end, position + 1)
  while mark - @marks[start] > @back { start += 1 }
  while end < @marks.size and @marks[end] - mark <= @ahead { end += 1 }
  Span { start, end }
}
