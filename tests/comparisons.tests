import rolling { Problem, Window }
import ./calls { Call }

test "a comparison with <= is refused, even if no window has enough readings" {
  readings: List<Int?> = [none, 1, 2]
  window = Window.trailing(each(1, 2, 9))
  expect each(Call.all).run(readings, window, (a, b) => a <= b) fails :before_itself(1)
}

test "a window with the wrong number of times is refused" {
  times = [Moment.epoch(), Moment.epoch()]
  window = each(Window.trailing_time(copy times, 1s), Window.centered_time(copy times, 1s))
  size = each(0, 1, 3)
  expect each(Call.all)
      .run(List<Int?>.filled(size, 7), window, (a, b) => a < b) fails :sizes_differ(items, 2)
    and items == size
}

test "the two zeros tie, and the one that's chosen keeps its sign" {
  zeros: List<F64?> = [0.0, -0.0, 0.0]
  expect rolling.medians(zeros, Window.trailing(3), (a, b) => a < b)[2]?.bits() == (-0.0).bits()
}

test "a descending comparison counts from the top" {
  readings: List<Int?> = [1, 2, 3]
  expect rolling.medians(readings, Window.trailing(2), (a, b) => a > b) == [none, 2, 3]
}

// Rock, paper and scissors beat each other in a circle. The -1 is below them all, which hides that
// from the check.
test "a faulty comparison that isn't caught still gives readings from each window" (
  hands: List<u8>,
) {
  items = List<(Int, Int)?>.filled_by(
    hands.size,
    at => (at, if at == 0 { -1 } else { Int(hands[at]) % 3 }),
  )
  answers = rolling.medians(
    items,
    Window.trailing(3),
    (a, b) => (a.1 + 1) % 3 == b.1 or (a.1 == -1 and b.1 >= 0),
  )
  for position in 2..items.size {
    expect answers[position] is some((at, _)) and position - 2 <= at <= position
  }
}

test "each problem says what to look at" {
  expect "{Problem.time_goes_back(4)}" == "the time at position 4 is earlier than the one before it"
  expect "{Problem.sizes_differ(3, 2)}"
    == "each item needs one time, but the lists' sizes are 3 and 2"
  expect "{Problem.before_itself(0)}"
    == "the item at position 0 comes before itself, so compare with < and not <="
  expect "{Problem.unordered(7)}"
    == "the item at position 7 has no place in the order, as happens with a NaN or a comparison that has a tolerance"
}

test "a comparison with a tolerance isn't blamed on a NaN alone" {
  readings: List<Int?> = [0, 2, 1, 3]
  expect rolling.medians(readings, Window.trailing(3), (a, b) => a + 1 < b) fails problem
    and "{problem}"
      == "the item at position 2 has no place in the order, as happens with a NaN or a comparison that has a tolerance"
}

test "a tolerance that goes unnoticed isn't refused" {
  readings = List<Int?>.filled_by(2000, at => at * 37 % 101)
  expect rolling.medians(readings, Window.trailing(101), (a, b) => a + 1 < b) succeeds
}
