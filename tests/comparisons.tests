import rolling { Problem, Window }

const nan = F64.nan()

fn medians_of(readings: [F64?]) -> List<F64?> {
  rolling.medians(readings, Window.trailing(3), (a, b) => a < b)
}

test "a comparison with <= is refused" {
  readings: List<Int?> = [none, 1, 2]
  expect rolling.medians(readings, Window.trailing(2), (a, b) => a <= b) fails :before_itself(1)
}

test "a NaN is refused, wherever it is" {
  expect medians_of([nan, 2.0, 1.0]) fails :unordered(0)
  expect medians_of([nan, 1.0, 2.0]) fails :unordered(0)
  expect medians_of([2.0, nan, 1.0]) fails :unordered(1)
  expect medians_of([1.0, none, 2.0, nan]) fails :unordered(3)
}

test "a NaN can be treated as missing" {
  readings = rolling.nan_as_missing([3.0, nan, F64.infinity(), 1.0])
  expect medians_of(readings) == [none, none, none, 3.0]
}

test "the two zeros tie, and the one that's chosen keeps its sign" {
  expect medians_of([0.0, -0.0, 0.0])[2]?.bits() == (-0.0).bits()
}

test "a descending comparison counts from the top" {
  readings: List<Int?> = [1, 2, 3]
  expect rolling.medians(readings, Window.trailing(2), (a, b) => a > b) == [none, 2, 3]
}

// Rock, paper and scissors beat each other in a circle. The -1 is below them all, which hides that
// from the check.
test "a faulty comparison that isn't caught still gives readings from each window" (
  hands: List<u8>,
) {
  items = List<(Int, Int)?>.filled_by(
    hands.size,
    at => (at, if at == 0 { -1 } else { Int(hands[at]) % 3 }),
  )
  answers = rolling.medians(
    items,
    Window.trailing(3),
    (a, b) => (a.1 + 1) % 3 == b.1 or (a.1 == -1 and b.1 >= 0),
  )
  for position in 2..items.size {
    expect answers[position] is some((at, _)) and position - 2 <= at <= position
  }
}

test "each problem says what to look at" {
  expect "{Problem.time_goes_back(4)}" == "the time at position 4 is earlier than the one before it"
  expect "{Problem.sizes_differ(3, 2)}"
    == "each item needs one time, but the lists' sizes are 3 and 2"
  expect "{Problem.before_itself(0)}"
    == "the item at position 0 comes before itself, so compare with < and not <="
  expect "{Problem.unordered(7)}"
    == "the item at position 7 has no place in the order, as happens with a NaN"
}
