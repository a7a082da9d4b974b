// Compares feeds with the calls on lists, which model.tests checks, and with a slow model of when
// each position is due.

import random
import rolling { Due, Job, Problem, UsualRange }
import ./any_feed { AnyFeed, Played }
import ./helpers { float_less, middle_half, nan }
import ./model { Case, Fraction, Limit, Reading, draw_case, in_order, is_far_by_position, is_lower }

// Whether `position` is due once the items up to and including `latest` have come.
fn is_due(case: Case, position: Int, latest: Int) -> Bool {
  match case.shape {
    :trailing(_) | :trailing_time(_) => true
    :centered(size) =>
      case.items[position + 1..=latest].count(item => item is not none) >= (size - 1) / 2
    :centered_time(radius) => case.times[latest] - case.times[position] > radius
  }
}

// What should be handed back for each item, and then for finishing.
pub fn schedule<A: Copy>(case: Case, answers: [A?]) -> List<List<Due<A>>> {
  var handed = List.filled(answers.size + 1, List<Due<A>>())
  for position, answer in answers {
    var latest = position
    while latest < answers.size and not is_due(case, position, latest) { latest += 1 }
    handed[latest].push(Due { position, answer })
  }

  handed
}

fn agrees<A: Copy + Owned + Equal>(case: Case, job: Job<Reading, A>, answers: [A?]) -> Bool {
  AnyFeed.new(case, job).play(case.items, case.times).handed == schedule(case, answers)
}

test "a feed's medians are the list's, each when it's due" (seed: u64) {
  case = draw_case(seed)
  expect agrees(case, Job.medians(is_lower), rolling.medians(case.items, case.window(), is_lower))
}

test "a feed's quantiles are the list's, each when it's due" (
  seed: u64,
  first: Fraction,
  second: Fraction,
  rounding: Round,
) {
  case = draw_case(seed)
  (items, window, wanted) = (case.items, case.window(), [first.quantile(), second.quantile()])
  expect agrees(
    case,
    Job.quantile(wanted[0], is_lower, rounding),
    rolling.quantile(items, window, wanted[0], is_lower, rounding),
  )
  expect agrees(
    case,
    Job.quantiles(wanted, is_lower, rounding),
    rolling.quantiles(items, window, wanted, is_lower, rounding),
  )
  expect Job.quantile(wanted[0], is_lower) == Job.quantile(wanted[0], is_lower, :floor)
}

test "a feed's ranks are the list's, each when it's due" (seed: u64) {
  case = draw_case(seed)
  expect agrees(case, Job.ranks(is_lower), rolling.ranks(case.items, case.window(), is_lower))
}

test "a feed's verdicts and replacements are the list's, each when it's due" (
  seed: u64,
  first: Fraction,
  second: Fraction,
) {
  case = draw_case(seed)
  (low, high) = in_order(first, second)
  usual = UsualRange.between(low.quantile(), high.quantile())
  (items, window) = (case.items, case.window())
  expect agrees(
    case,
    Job.flag_outliers(usual, is_lower),
    rolling.flag_outliers(items, window, usual, is_lower),
  )
  expect agrees(
    case,
    Job.flag_outliers(usual, is_lower, is_far_by_position),
    rolling.flag_outliers(items, window, usual, is_lower, is_far_by_position),
  )
  expect agrees(
    case,
    Job.replace_outliers(usual, is_lower),
    rolling.replace_outliers(items, window, usual, is_lower),
  )
  expect agrees(
    case,
    Job.replace_outliers(usual, is_lower, is_far_by_position),
    rolling.replace_outliers(items, window, usual, is_lower, is_far_by_position),
  )
}

fn cleaned(case: Case, limit: Limit) -> List<Reading?> {
  rolling.replace_outliers(case.items, case.window(), middle_half, is_lower, longest_gap: limit)
}

// The case up to and including `latest`, and then `extra` missing items.
fn cut_short(case: Case, latest: Int, extra: Int) -> Case {
  items = case.items[..=latest] + List<Reading?>.filled(extra, none)
  times = case.times[..=latest] + List.filled(extra, case.times[latest])
  Case { ..case, items, times }
}

// This knows nothing of gaps. It holds a position back just if more missing items could change it.
test "a feed fills what a list does, as soon as no later item can change that" (
  seed: u64,
  limit: Limit,
) {
  case = draw_case(seed)
  answers = cleaned(case, limit)
  all_due = List.filled_by(answers.size, position => Due { position, answer: answers[position] })
  var feed = AnyFeed.new(case, Job.replace_outliers(middle_half, is_lower, longest_gap: limit))
  var next = 0
  for latest, item in case.items {
    if_finished = cleaned(cut_short(case, latest, 0), limit)
    if_silent = cleaned(cut_short(case, latest, limit), limit)
    first = next
    while next <= latest and is_due(case, next, latest) and if_finished[next] == if_silent[next] {
      next += 1
    }

    expect feed.push(case.times[latest], item) == all_due[first..next]
  }

  expect feed.finish() == all_due[next..]
}

// Whether some reading differs from the first or from one of the four before it.
fn has_changed(readings: [F64]) -> Bool {
  any later in 0..readings.size {
    (readings[..1] + readings[..later].last_items(4)).any(
      earlier => earlier < readings[later] or earlier > readings[later]
    )
  }
}

// A NaN that's taken may spoil the answers, but it spoils both feeds' alike.
test "just the faulty items are refused, and the feed goes on as if they'd never come" (seed: u64) {
  (case, job) = (draw_case(seed), Job.ranks(float_less))
  var rng = random.new(seed), feed = AnyFeed.new(case, job), spared = AnyFeed.new(case, job)
  var readings = List<F64>(), position = 0, latest = Moment.epoch()
  for _ in 0..60 {
    time = latest + [-1us, 0s, 0s, 1s, 9s][rng.below(5)]
    choices: List<F64?> = [none, nan, nan, nan, 1.0, F64(rng.below(3))]
    item = choices[rng.below(choices.size)]
    if feed is :by_time(_) and position > 0 and time < latest {
      expect feed.push(time, item) fails Problem.time_goes_back(at) and at == position
    } else if item?.is_nan() == true and has_changed(readings) {
      expect feed.push(time + 1h, item) fails Problem.unordered(at) and at == position
    } else {
      expect feed.push(time, item) == spared.push(time, item)
      if item is some(reading) { readings.push(reading) }
      (position, latest) = (position + 1, time)
    }
  }

  expect feed.finish() == spared.finish()
}

// No order at all, though it doesn't put a reading before itself.
fn is_before_by_chance(a: Reading, b: Reading, seed: u64) -> Bool {
  var rng = random.new(seed +% u64(a.position * 1000 + b.position))
  a != b and rng.below(4) != 0
}

test "whatever the comparison, each position is handed back once, when it's due" (seed: u64) {
  case = draw_case(seed)
  before = is_before_by_chance(_, _, seed)
  for job in [Job.medians(before), Job.replace_outliers(middle_half, before)] {
    played = AnyFeed.new(case, job).play(case.items, case.times, skips_unordered: true)
    taken = Case {
      ..case,
      items: played.taken.map(at => copy case.items[at]),
      times: played.taken.map(at => copy case.times[at]),
    }

    answers = played.answers()
    expect answers.size == taken.items.size and played.handed == schedule(taken, answers)
  }
}

// What a feed hands back, without the positions of its missing items.
fn play_for_readings(case: Case, job: Job<Reading, Reading>) -> Played<Reading> {
  Played { taken, handed } =
    AnyFeed.new(case, job).play(case.items, case.times, skips_unordered: true)
  kept = handed.map(due => due.filter(one => case.items[taken[one.position]] is not none))
  Played { taken, handed: kept }
}

test "whatever the comparison, filling neither changes a real reading nor holds it back" (
  seed: u64,
  limit: Limit,
) {
  (case, before) = (draw_case(seed), is_before_by_chance(_, _, seed))
  expect play_for_readings(case, Job.replace_outliers(middle_half, before, longest_gap: limit))
    == play_for_readings(case, Job.replace_outliers(middle_half, before))

  unfilled = rolling.replace_outliers(
    case.items,
    case.window(),
    middle_half,
    before,
  ) catch :unordered(_) {
    return
  }

  filled =
    rolling.replace_outliers(case.items, case.window(), middle_half, before, longest_gap: limit)
  for at, item in case.items { expect item is none or filled[at] == unfilled[at] }
}
