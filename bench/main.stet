// Times each call on a long list of random floats, with short and long windows.

import random
import rolling { Feed, Job, Quantile, UsualRange, Window }

const reading_count = 2_000_000

// `work` returns its number of answers, which is printed so that the work can't be optimized away.
fn time(name: Str, work: fn() -> Int fails rolling.Problem) {
  start = Clock.monotonic()
  answers = work()
  nanoseconds = (Clock.monotonic() - start).micros() * 1000 / reading_count
  Console.print("  {name.pad_end(18)}{nanoseconds} ns a reading, {answers.with_commas()} answers")
}

fn count_answers<T>(answers: [T?]) -> Int { answers.count(answer => answer is not none) }

fn less(a: F64, b: F64) -> Bool { a < b }

fn count_fed<A: Owned>(readings: [F64?], take feed: Feed<F64, A>) -> Int {
  var answers = 0
  for reading in readings {
    answers += feed.push(reading).count(due => due.answer is not none)
  }

  answers + feed.finish().count(due => due.answer is not none)
}

fn main() {
  var rng = random.new(1)
  readings = List<F64?>.filled_by(reading_count, _ => rng.float())
  times = List.filled_by(reading_count, second => Moment.from_seconds(second))
  quartiles = [Quantile.percent(25), Quantile.percent(50), Quantile.percent(75)]
  usual = UsualRange.between(quartiles[0], quartiles[2])

  for size in [5, 101, 10_001, 1_000_001] {
    Console.print("windows of {size.with_commas()}")
    window = Window.centered(size)
    by_time = Window.trailing_time(copy times, size * 1s)
    time("medians", () => count_answers(rolling.medians(readings, window, (a, b) => a < b)))
    time(
      "medians by time",
      () => count_answers(rolling.medians(readings, by_time, (a, b) => a < b)),
    )
    time(
      "three quantiles",
      () => count_answers(rolling.quantiles(readings, window, quartiles, (a, b) => a < b)),
    )
    time("ranks", () => count_answers(rolling.ranks(readings, window, (a, b) => a < b)))
    time(
      "flag_outliers",
      () => count_answers(
        rolling.flag_outliers(readings, window, usual, (a, b) => a < b, (_, _, _) => true)
      ),
    )
    time(
      "replace_outliers",
      () => count_answers(
        rolling.replace_outliers(readings, window, usual, (a, b) => a < b, (_, _, _) => true)
      ),
    )
    time("a feed's medians", () => count_fed(readings, Feed.centered(size, Job.medians(less))))
  }
}
