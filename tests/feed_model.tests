// Compares feeds with the calls on lists, which model.tests checks, and with a slow model of when
// each position is due.

import rolling { Due, Feed, Job, TimedFeed, UsualRange }
import ./model { Case, Fraction, Reading, draw_case, in_order, is_far_by_position, is_lower }

// Whether `position` is due once the items up to and including `latest` have come.
fn is_due(case: Case, position: Int, latest: Int) -> Bool {
  match case.shape {
    :trailing(_) | :trailing_time(_) => true
    :centered(size) =>
      case.items[position + 1..=latest].count(item => item is not none) >= (size - 1) / 2
    :centered_time(radius) => case.times[latest] - case.times[position] > radius
  }
}

// What should be handed back for each item, and then for finishing.
fn schedule<A: Copy>(case: Case, answers: [A?]) -> List<List<Due<A>>> {
  var handed = List.filled(answers.size + 1, List<Due<A>>())
  for position, answer in answers {
    var latest = position
    while latest < answers.size and not is_due(case, position, latest) { latest += 1 }
    handed[latest].push(Due { position, answer })
  }

  handed
}

// A feed of either kind, so that a test can try each shape of window.
type AnyFeed<A: Owned> = by_count(Feed<Reading, A>) | by_time(TimedFeed<Reading, A>)

fn AnyFeed.new(case: Case, job: Job<Reading, A>) -> AnyFeed<A> {
  match (case.shape, case.needing) {
    (:trailing(size), needing) => :by_count(Feed.trailing(size, job, needing))
    (:centered(size), needing) => :by_count(Feed.centered(size, job, needing))
    (:trailing_time(length), none) => :by_time(TimedFeed.trailing(length, job))
    (:centered_time(radius), none) => :by_time(TimedFeed.centered(radius, job))
    (:trailing_time(length), some(needing)) => :by_time(TimedFeed.trailing(length, job, needing))
    (:centered_time(radius), some(needing)) => :by_time(TimedFeed.centered(radius, job, needing))
  }
}

fn AnyFeed.push(edit self, time: Moment, item: Reading?) -> List<Due<A>> {
  match edit self {
    :by_count(feed) => feed.push(item)
    :by_time(feed) => feed.push(time, item)
  }
}

fn AnyFeed.finish(take self) -> List<Due<A>> {
  match take self {
    :by_count(feed) => feed.finish()
    :by_time(feed) => feed.finish()
  }
}

fn agrees<A: Copy + Owned + Equal>(case: Case, job: Job<Reading, A>, answers: [A?]) -> Bool {
  var feed = AnyFeed.new(case, job), handed = List<List<Due<A>>>()
  for position, item in case.items { handed.push(feed.push(case.times[position], item)) }
  handed + [feed.finish()] == schedule(case, answers)
}

test "a feed's medians are the list's, each when it's due" (seed: u64) {
  case = draw_case(seed)
  expect agrees(case, Job.medians(is_lower), rolling.medians(case.items, case.window(), is_lower))
}

test "a feed's quantiles are the list's, each when it's due" (
  seed: u64,
  first: Fraction,
  second: Fraction,
  rounding: Round,
) {
  case = draw_case(seed)
  (items, window, wanted) = (case.items, case.window(), [first.quantile(), second.quantile()])
  expect agrees(
    case,
    Job.quantile(wanted[0], is_lower, rounding),
    rolling.quantile(items, window, wanted[0], is_lower, rounding),
  )
  expect agrees(
    case,
    Job.quantiles(wanted, is_lower, rounding),
    rolling.quantiles(items, window, wanted, is_lower, rounding),
  )
  expect Job.quantile(wanted[0], is_lower) == Job.quantile(wanted[0], is_lower, :floor)
}

test "a feed's ranks are the list's, each when it's due" (seed: u64) {
  case = draw_case(seed)
  expect agrees(case, Job.ranks(is_lower), rolling.ranks(case.items, case.window(), is_lower))
}

test "a feed's verdicts and replacements are the list's, each when it's due" (
  seed: u64,
  first: Fraction,
  second: Fraction,
) {
  case = draw_case(seed)
  (low, high) = in_order(first, second)
  usual = UsualRange.between(low.quantile(), high.quantile())
  (items, window) = (case.items, case.window())
  expect agrees(
    case,
    Job.flag_outliers(usual, is_lower),
    rolling.flag_outliers(items, window, usual, is_lower),
  )
  expect agrees(
    case,
    Job.flag_outliers(usual, is_lower, is_far_by_position),
    rolling.flag_outliers(items, window, usual, is_lower, is_far_by_position),
  )
  expect agrees(
    case,
    Job.replace_outliers(usual, is_lower),
    rolling.replace_outliers(items, window, usual, is_lower),
  )
  expect agrees(
    case,
    Job.replace_outliers(usual, is_lower, is_far_by_position),
    rolling.replace_outliers(items, window, usual, is_lower, is_far_by_position),
  )
}
