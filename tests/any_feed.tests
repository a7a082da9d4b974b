// A feed of either kind, so that a test can play a list through any shape of window.

import rolling { Due, Feed, Job, Problem, TimedFeed }
import ./helpers { minute }
import ./model { Case }

pub type AnyFeed<T: Copy + Owned, A: Owned> = by_count(Feed<T, A>) | by_time(TimedFeed<T, A>)

// A feed with the case's window.
pub fn AnyFeed.new(case: Case, job: Job<T, A>) -> AnyFeed<T, A> {
  match (case.shape, case.needing) {
    (:trailing(size), needing) => :by_count(Feed.trailing(size, job, needing))
    (:centered(size), needing) => :by_count(Feed.centered(size, job, needing))
    (:trailing_time(length), none) => :by_time(TimedFeed.trailing(length, job))
    (:centered_time(radius), none) => :by_time(TimedFeed.centered(radius, job))
    (:trailing_time(length), some(needing)) => :by_time(TimedFeed.trailing(length, job, needing))
    (:centered_time(radius), some(needing)) => :by_time(TimedFeed.centered(radius, job, needing))
  }
}

pub fn AnyFeed.push(edit self, time: Moment, item: T?) -> List<Due<A>> {
  match edit self {
    :by_count(feed) => feed.push(item)
    :by_time(feed) => feed.push(time, item)
  }
}

pub fn AnyFeed.finish(take self) -> List<Due<A>> {
  match take self {
    :by_count(feed) => feed.finish()
    :by_time(feed) => feed.finish()
  }
}

pub data Played<A> {
  taken: List<Int>,            // Where each item that the feed took is in the list.
  handed: List<List<Due<A>>>,  // What it handed back for each of those, and then for finishing.
}

// Pushes each item, and then finishes. With no `times`, they come a minute apart. A refusal fails
// the call, except that `skips_unordered` carries on past a reading that has no place in the order.
pub fn AnyFeed.play(
  take self,
  items: [T?],
  times: List<Moment>? = none,
  skips_unordered: Bool = false,
) -> Played<A> {
  var played = Played<A> { taken: [], handed: [] }
  for at, item in items {
    time = if times is some(given) { given[at] } else { minute(at) }
    due = @push(time, item) catch :unordered(position) {
      if skips_unordered { continue }
      fail Problem.unordered(position)
    }

    played.taken.push(at)
    played.handed.push(due)
  }

  played.handed.push(@finish())
  played
}

// The answers, in the order that they were handed back.
pub fn Played.answers<A: Copy>(self) -> List<A?> {
  @handed.flat_map(due => due.map(one => one.answer))
}
