import rolling { Problem, Window }
import ./calls { Call }
import ./helpers { nan }

fn medians_of(readings: [F64?]) -> List<F64?> {
  rolling.medians(readings, Window.trailing(3), (a, b) => a < b)
}

fn run_on_floats(call: Call, readings: [F64?]) {
  call.run(readings, Window.trailing(3), (a, b) => a < b)
}

test "a comparison with <= is refused, even if no window has enough readings" {
  readings: List<Int?> = [none, 1, 2]
  window = Window.trailing(each(1, 2, 9))
  expect each(Call.all).run(readings, window, (a, b) => a <= b) fails :before_itself(1)
}

test "a NaN is refused, wherever it is" {
  call = each(Call.all)
  expect run_on_floats(call, [nan, 2.0, 1.0]) fails :unordered(0)
  expect run_on_floats(call, [nan, 1.0, 2.0]) fails :unordered(0)
  expect run_on_floats(call, [2.0, nan, 1.0]) fails :unordered(1)
  expect run_on_floats(call, [1.0, none, 2.0, nan]) fails :unordered(3)
}

test "NaNs that alternate with numbers are refused" {
  expect run_on_floats(each(Call.all), [nan, 9.0, nan, 1.0, nan, 5.0]) fails :unordered(0)
}

test "three NaNs in a row don't hide a change, whatever is missing among them" {
  readings =
    List<F64?>.filled(each(1..10), nan) + [9.0, nan, none, none, nan, none, nan, each(1.0, 10.0)]
  expect run_on_floats(each(Call.all), readings) fails :unordered(0)
}

test "no number of NaNs hides a change from the first reading" {
  readings: List<F64?> = [none, 9.0]
  expect run_on_floats(
    each(Call.all),
    readings + List<F64?>.filled(100, nan) + [each(1.0, 10.0)],
  ) fails :unordered(2)
}

test "a short list is refused just when it has a NaN and two numbers that differ" {
  choices: List<F64?> = [none, nan, 1.0, 2.0]
  for code in 0..4.pow(5) {
    readings = List.filled_by(5, at => copy choices[code / 4.pow(at) % 4])
    if readings.find_where(item => item?.is_nan() == true) is some(first_nan)
        and readings.has(1.0)
        and readings.has(2.0) {
      expect medians_of(readings) fails :unordered(at) and at == first_nan
    } else {
      expect medians_of(readings) succeeds
    }
  }
}

test "a window with the wrong number of times is refused" {
  times = [Moment.epoch(), Moment.epoch()]
  window = each(Window.trailing_time(copy times, 1s), Window.centered_time(copy times, 1s))
  size = each(0, 1, 3)
  expect each(Call.all)
      .run(List<Int?>.filled(size, 7), window, (a, b) => a < b) fails :sizes_differ(items, 2)
    and items == size
}

test "a NaN can be treated as missing" {
  readings = rolling.nan_as_missing([3.0, nan, F64.infinity(), 1.0])
  expect medians_of(readings) == [none, none, none, 3.0]
}

test "the two zeros tie, and the one that's chosen keeps its sign" {
  expect medians_of([0.0, -0.0, 0.0])[2]?.bits() == (-0.0).bits()
}

test "a descending comparison counts from the top" {
  readings: List<Int?> = [1, 2, 3]
  expect rolling.medians(readings, Window.trailing(2), (a, b) => a > b) == [none, 2, 3]
}

// Rock, paper and scissors beat each other in a circle. The -1 is below them all, which hides that
// from the check.
test "a faulty comparison that isn't caught still gives readings from each window" (
  hands: List<u8>,
) {
  items = List<(Int, Int)?>.filled_by(
    hands.size,
    at => (at, if at == 0 { -1 } else { Int(hands[at]) % 3 }),
  )
  answers = rolling.medians(
    items,
    Window.trailing(3),
    (a, b) => (a.1 + 1) % 3 == b.1 or (a.1 == -1 and b.1 >= 0),
  )
  for position in 2..items.size {
    expect answers[position] is some((at, _)) and position - 2 <= at <= position
  }
}

test "each problem says what to look at" {
  expect "{Problem.time_goes_back(4)}" == "the time at position 4 is earlier than the one before it"
  expect "{Problem.sizes_differ(3, 2)}"
    == "each item needs one time, but the lists' sizes are 3 and 2"
  expect "{Problem.before_itself(0)}"
    == "the item at position 0 comes before itself, so compare with < and not <="
  expect "{Problem.unordered(7)}"
    == "the item at position 7 has no place in the order, as happens with a NaN or a comparison that has a tolerance"
}

test "a comparison with a tolerance isn't blamed on a NaN alone" {
  readings: List<Int?> = [0, 2, 1, 3]
  expect rolling.medians(readings, Window.trailing(3), (a, b) => a + 1 < b) fails problem
    and "{problem}"
      == "the item at position 2 has no place in the order, as happens with a NaN or a comparison that has a tolerance"
}

test "a tolerance that goes unnoticed isn't refused" {
  readings = List<Int?>.filled_by(2000, at => at * 37 % 101)
  expect rolling.medians(readings, Window.trailing(101), (a, b) => a + 1 < b) succeeds
}

test "a slow sensor's column, with NaN where it has no reading, works after nan_as_missing" {
  numbers = [20.0, 21.0, 950.0, 22.0]
  column = List.filled_by(20, row => if row % 5 == 1 { numbers[row / 5] } else { nan })
  medians = medians_of(rolling.nan_as_missing(column))
  expect medians
    == List<F64?>.filled(11, none) + List<F64?>.filled(5, 21.0) + List<F64?>.filled(4, 22.0)
}
