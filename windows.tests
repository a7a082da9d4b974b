// The readings in the window at each position.
fn contents(window: Window, items: [Int?]) -> List<List<Int>> {
  ruler = window.lay_along(items)
  var span = Span { start: 0, end: 0 }, found = List<List<Int>>()
  for position in 0..items.size {
    span = ruler.span_at(position, span)
    found.push(items[span.start..span.end].filter_map(item => item))
  }

  found
}

test "a trailing window ends at its position" {
  expect contents(Window.trailing(2), [1, 2, 3]) == [[1], [1, 2], [2, 3]]
}

test "a centered window of even size leans back" {
  expect contents(Window.centered(3), [1, 2, 3, 4]) == [[1, 2], [1, 2, 3], [2, 3, 4], [3, 4]]
  expect contents(Window.centered(4), [1, 2, 3, 4]) == [[1, 2], [1, 2, 3], [1, 2, 3, 4], [2, 3, 4]]
}

test "a window reaches past gaps to get its count" {
  items: List<Int?> = [none, 1, none, none, 2, 3]
  expect contents(Window.trailing(2), items) == [[], [1], [1], [1], [1, 2], [2, 3]]
  expect contents(Window.centered(3), items) == [[1], [1, 2], [1, 2], [1, 2], [1, 2, 3], [2, 3]]
}

test "a window may be far larger than the list" {
  expect contents(Window.trailing(Int.max_value()), [1, 2]) == [[1], [1, 2]]
  expect contents(Window.centered(Int.max_value()), [1, 2]) == [[1, 2], [1, 2]]
}
