// Feeds, which take one item at a time, and hand back each position once its answer can't change.

import ./jobs { Job }
import ./streams { Due, Reach, Stream }
import ./windows { Count }

// A feed whose window is measured by count. It's unique so that `finish` uses it up.
pub unique type Feed<T: Copy + Owned, A: Owned> { stream: Stream<T, A> }

// A feed over the last `size` readings. Each position is due with its own item. It needs them all
// to give an answer, unless `needing` gives another number.
pub fn Feed.trailing(size: Count, take job: Job<T, A>, needing: Count? = none) -> Feed<T, A> {
  Feed { stream: Stream.new(Reach { back: size - 1, ahead: 0, delay: 0 }, needing else size, job) }
}

// A feed over the `size` readings around each position, which is due once (size - 1) / 2 later
// readings have come. It needs them all to give an answer, unless `needing` gives another number.
pub fn Feed.centered(size: Count, take job: Job<T, A>, needing: Count? = none) -> Feed<T, A> {
  later = (size - 1) / 2
  reach = Reach { back: size / 2, ahead: later, delay: later }
  Feed { stream: Stream.new(reach, needing else size, job) }
}

// Takes the next item, where none is a missing reading, and returns the positions that are now due.
pub fn Feed.push(edit self, take item: T?) -> List<Due<A>> {
  readings = (@stream.latest_mark else 0) + Int(item is not none)
  @stream.push(readings, item)
}

// Returns the positions that are left, answered as they would be at the end of a list.
pub fn Feed.finish(take self) -> List<Due<A>> { @stream.finish() }
