// Slides a window along items that come one at a time, and answers each position once it's due.

import ./comparisons { Sample }
import ./jobs { Job, View }
import ./problems { Problem }
import ./trees { Entry, Mark, Tree }
import ./windows { Count }

// A position that a feed hands back. Its answer is what the same call on a list has there, so none
// never means "not yet".
pub data Due<A> { position: Size, answer: A? }

// A window reaches `back` below its position's mark and `ahead` above it, as a Ruler's does. The
// position is due once an item has come whose mark is at least `delay` above its own.
internal data Reach { back: Int, ahead: Int, delay: Int } where back >= 0

data Item<T> { mark: Mark, reading: T? }

internal type Stream<T: Copy + Owned, A: Owned> {
  reach: Reach,
  min_readings: Count,
  job: Job<T, A>,
  internal readonly latest_mark: Mark? = none,
  sample: Sample<T> = :steady([]),
  answered: Size = 0,
  waiting: Deque<Item<T>> = Deque(),  // The items from position `answered` on.
  most_waiting: Size = 0,             // The most that it has held since its spare room was freed.
  entered: Size = 0,                  // How many of those the window has reached.
  sorted: Tree<T> = :empty,           // The window at the last position that was answered.
}

internal fn Stream.new(reach: Reach, min_readings: Count, take job: Job<T, A>) -> Stream<T, A> {
  Stream { reach, min_readings, job }
}

internal fn Stream.push(edit self, mark: Mark, take reading: T?) -> List<Due<A>> fails Problem {
  position = @answered + @waiting.size
  if @latest_mark is some(latest) and mark < latest { fail :time_goes_back(position) }
  if reading is some(value) {
    @sample.check(value, position, @job.before)
    @sample.add(value, @job.before)
  }

  @waiting.push_back(Item { mark, reading })
  @most_waiting = max(@most_waiting, @waiting.size)
  @latest_mark = mark

  var due = List<Due<A>>()
  while @waiting.first() is some(next) and mark - next.mark >= @reach.delay {
    due.push(@answer_next())
  }

  // Otherwise one long gap would take up memory for good.
  if @waiting.size < @most_waiting / 4 {
    @waiting.shrink_to_fit()
    @most_waiting = @waiting.size
  }

  due
}

internal fn Stream.finish(edit self) -> List<Due<A>> {
  var due = List<Due<A>>()
  while not @waiting.is_empty() { due.push(@answer_next()) }
  due
}

// Slides the window to the first position that's waiting, and answers it.
fn Stream.answer_next(edit self) -> Due<A> {
  (position, own_mark) = (@answered, @waiting[0].mark)
  var sorted = replace(edit @sorted, :empty)
  while @waiting.get(@entered) is some(item)
      and (@entered == 0 or item.mark - own_mark <= @reach.ahead) {
    if item.reading is some(reading) {
      entry = Entry { position: position + @entered, mark: item.mark, reading }
      sorted = sorted.with_newest(entry, @job.before)
    }

    @entered += 1
  }

  while own_mark - sorted.oldest_mark() > @reach.back { sorted = sorted.without_oldest() }

  own = @waiting.pop_front() else panic("a position is waiting")
  @entered -= 1
  @answered += 1

  view = View { sorted, position, item: take own.reading, min_readings: @min_readings }
  answer = @job.answer(view)
  @sorted = take view.sorted
  Due { position, answer }
}
