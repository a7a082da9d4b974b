// The readings in the window at each position.
fn contents(window: Window, items: [Int?]) -> List<List<Int>> {
  ruler = window.lay_along(items)
  var span = Span { start: 0, end: 0 }, found = List<List<Int>>()
  for position in 0..items.size {
    span = ruler.span_at(position, span)
    found.push(items[span.start..span.end].filter_map(item => item))
  }

  found
}

test "a trailing window ends at its position" {
  expect contents(Window.trailing(2), [1, 2, 3]) == [[1], [1, 2], [2, 3]]
}

test "a centered window of even size leans back" {
  expect contents(Window.centered(3), [1, 2, 3, 4]) == [[1, 2], [1, 2, 3], [2, 3, 4], [3, 4]]
  expect contents(Window.centered(4), [1, 2, 3, 4]) == [[1, 2], [1, 2, 3], [1, 2, 3, 4], [2, 3, 4]]
}

test "a window reaches past gaps to get its count" {
  items: List<Int?> = [none, 1, none, none, 2, 3]
  expect contents(Window.trailing(2), items) == [[], [1], [1], [1], [1, 2], [2, 3]]
  expect contents(Window.centered(3), items) == [[1], [1, 2], [1, 2], [1, 2], [1, 2, 3], [2, 3]]
}

test "a window may be far larger than the list" {
  expect contents(Window.trailing(Int.max_value()), [1, 2]) == [[1], [1, 2]]
  expect contents(Window.centered(Int.max_value()), [1, 2]) == [[1, 2], [1, 2]]
}

fn at_seconds(seconds: [Int]) -> List<Moment> { seconds.map(second => Moment.from_seconds(second)) }

test "a trailing time drops a reading that's exactly its length old" {
  window = Window.trailing_time(at_seconds([0, 9, 10, 60]), 10s)
  expect contents(window, [1, 2, 3, 4]) == [[1], [1, 2], [2, 3], [4]]
  expect contents(window, [1, none, 3, none]) == [[1], [1], [3], []]
}

test "a centered time has the readings at both of its ends" {
  window = Window.centered_time(at_seconds([0, 10, 20, 31]), 10s)
  expect contents(window, [1, 2, 3, 4]) == [[1, 2], [1, 2, 3], [2, 3], [4]]
}

test "only a centered window has later readings with the same time" {
  times = at_seconds([5, 5, 5])
  expect contents(Window.trailing_time(times, 1us), [1, 2, 3]) == [[1], [1, 2], [1, 2, 3]]
  expect contents(Window.centered_time(times, 0s), [1, 2, 3]) == [[1, 2, 3], [1, 2, 3], [1, 2, 3]]
}

test "the first and last times that there are can be measured" {
  times = [-(1 << 59), 1 << 59].filter_map(micros => Moment.checked_from_micros(micros))
  longest = times[1] - times[0]
  expect contents(Window.trailing_time(times, longest), [1, 2]) == [[1], [2]]
  expect contents(Window.centered_time(times, longest), [1, 2]) == [[1, 2], [1, 2]]
}

test "times that go back are refused" {
  expect Window.trailing_time(at_seconds([1, 3, 2]), 1s) fails :time_goes_back(2)
  expect Window.centered_time(at_seconds([1, 0]), 1s) fails :time_goes_back(1)
}

test "each item needs exactly one time" {
  window = Window.trailing_time(at_seconds([1, 2]), 1s)
  expect contents(window, [1, 2, 3]) fails :sizes_differ(3, 2)
  expect contents(window, [1]) fails :sizes_differ(1, 2)
}
