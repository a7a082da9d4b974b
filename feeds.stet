// Feeds, which take one item at a time, and hand back each position once its answer can't change.
//
// Each feed below says when a position is due. If its job fills gaps, a missing item that might be
// filled also waits until its gap has ended or is too long.

import ./jobs { Job }
import ./problems { Problem }
import ./reaches { Reach }
import ./streams { Due, Stream }
import ./windows { Count }

// A feed whose window is measured by count. It's unique so that `finish` uses it up.
pub unique type Feed<T: Copy + Owned, A: Owned> { internal readonly stream: Stream<T, A> }
  claim 0 <= (@stream.latest_mark else 0) <= @stream.items.size

// A feed over the last `size` readings. Each position is due with its own item. It needs them all
// to give an answer, unless `needing` gives another number.
pub fn Feed.trailing(size: Count, take job: Job<T, A>, needing: Count? = none) -> Feed<T, A> {
  Feed { stream: Stream.new(Reach.trailing(size), needing else size, job) }
}

// A feed over the `size` readings around each position, which is due once (size - 1) / 2 later
// readings have come. It needs them all to give an answer, unless `needing` gives another number.
pub fn Feed.centered(size: Count, take job: Job<T, A>, needing: Count? = none) -> Feed<T, A> {
  Feed { stream: Stream.new(Reach.centered(size), needing else size, job) }
}

// Takes the next item, where none is a missing reading, and returns the positions that are now due.
// An item that's refused changes nothing.
pub fn Feed.push(edit self, take item: T?) -> List<Due<A>> fails Problem {
  claim if fails { identical(self, old self) }

  readings = (@stream.latest_mark else 0) + Int(item is not none)
  @stream.push(readings, item)
}

// Returns the positions that are left, answered as they would be at the end of a list.
pub fn Feed.finish(take self) -> List<Due<A>> { @stream.finish() }

// A feed whose window is measured by time, so each item brings its own.
pub unique type TimedFeed<T: Copy + Owned, A: Owned> { internal readonly stream: Stream<T, A> }

// A feed over the readings that are less than `length` older than each position, which is due with
// its own item.
pub fn TimedFeed.trailing(
  length: Duration,
  take job: Job<T, A>,
  needing: Count = 1,
) -> TimedFeed<T, A> {
  require length > 0s

  TimedFeed { stream: Stream.new(Reach.trailing_time(length), needing, job) }
}

// A feed over the readings that are at most `radius` before or after each position. Times may tie,
// so a position is only due once an item comes that's later by more than `radius`. That item may be
// a missing one.
pub fn TimedFeed.centered(
  radius: Duration,
  take job: Job<T, A>,
  needing: Count = 1,
) -> TimedFeed<T, A> {
  require radius >= 0s

  TimedFeed { stream: Stream.new(Reach.centered_time(radius), needing, job) }
}

// Takes the next item, where none is a missing reading, and returns the positions that are now due.
// An item that's refused changes nothing.
pub fn TimedFeed.push(edit self, time: Moment, take item: T?) -> List<Due<A>> fails Problem {
  claim if fails { identical(self, old self) }

  @stream.push(time.micros(), item)
}

// Returns the positions that are left, answered as they would be at the end of a list.
pub fn TimedFeed.finish(take self) -> List<Due<A>> { @stream.finish() }
