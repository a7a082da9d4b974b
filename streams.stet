// Slides a window along items that come one at a time, and answers each position once it's due.

part proofs/streams

import ./comparisons { Sample, shows_a_change }
import ./gaps { are_missing, is_gap, is_in_short_gap, is_missing }
import ./jobs { Job, View }
import ./orders { has_sorted, puts_below }
import ./places { is_lower, is_order, ties_with_all }
import ./problems { Problem }
import ./reaches { Reach }
import ./trees { Entry, Mark, Tree, are_from, is_sorted_from, times_held }
import ./windows { Count, Span, never_falls }

// A position that a feed hands back. Its answer is what the same call on a list has there, so none
// never means "not yet".
pub data Due<A> { position: Size, answer: A? }

data Item<T> { mark: Mark, reading: T? }

internal type Stream<T: Copy + Owned, A: Owned> {
  internal readonly reach: Reach,
  internal readonly min_readings: Count,
  internal readonly job: Job<T, A>,
  internal readonly latest_mark: Mark? = none,
  sample: Sample<T> = :steady([]),
  internal readonly answered: Size = 0,
  waiting: Deque<Item<T>> = Deque(),  // The items from position `answered` on.
  most_waiting: Size = 0,             // The most that it has held since its spare room was freed.
  entered: Size = 0,                  // How many of those the window has reached.
  sorted: Tree<T> = :empty,           // The window at the last position that it slid to.

  // The last gap that it slid into, as far as that had come.
  gap: Span = Span { start: 0, end: 0 },

  // All that it has taken, which only proofs remember.
  internal readonly items: ProofOnly<List<T?>> = proof_only([]),
  internal readonly marks: ProofOnly<List<Int>> = proof_only([]),
}
  claim @answered + @waiting.size == @items.size and @marks.size == @items.size
  claim @items.size <= 1 << 56
  claim @entered <= @waiting.size and @sorted.size() <= @answered + @entered
  claim never_falls(@marks)
  claim match @latest_mark {
    none => @items.size == 0
    some(latest) => @items.size > 0 and latest == @marks[@items.size - 1]
  }
  claim @sample.is_of(@items, @job.before)
  // Besides that sample, it holds just the items that are waiting, and one window in its tree.
  claim are_waiting(@waiting.items(), @answered, @items, @marks)
  claim has_sorted(@sample.change(), @sorted.entries(), @items, @job.before)
  claim has_all(
    @sorted.entries(),
    @items,
    @marks,
    @answered + @entered,
    lowest_mark(@reach, @marks, @answered + min(@entered, 1)),
  )
  claim @sorted.oldest_mark() >= lowest_mark(@reach, @marks, @answered)
  claim @entered <= 1 or @marks[@answered + @entered - 1] - @marks[@answered] <= @reach.ahead
  claim are_missing(@items, @gap.start, @gap.end) and not is_missing(@items, @gap.start - 1)
  claim @gap.start <= @answered and (@answered <= @gap.end or not is_missing(@items, @answered - 1))

internal fn Stream.new(reach: Reach, min_readings: Count, take job: Job<T, A>) -> Stream<T, A> {
  Stream { reach, min_readings, job }
}

// Takes an item, and returns the positions that are now due. Its steps are inline to save calls.
internal fn Stream.push(edit self, mark: Mark, take reading: T?) -> List<Due<A>> fails Problem {
  spec next = old @items.size
  spec longer = old @items + [old reading]
  spec goes_back = next > 0 and mark < (old @marks)[next - 1]

  // Each refusal names the position that the item would have had, and changes nothing.
  claim if goes_back { fails :time_goes_back(position) and position == next }
  claim if not goes_back and is_lower(longer, next, next, old @job.before) {
    fails :before_itself(position) and position == next
  }

  claim if not goes_back
      and shows_a_change(old @items, old @job.before)
      and ties_with_all(longer, next, old @job.before) {
    fails :unordered(position) and position == next
  }

  claim if not goes_back and is_order(longer, old @job.before) { succeeds }
  claim if fails { identical(self, old self) }

  // It hands back, in order, just the waiting positions that are due.
  claim if succeeds {
    @is_set_like(old self)
      and identical(@items, old @items + [old reading])
      and @marks == old @marks + [Int(mark)]
      and @has_handed(result, old @answered)
  }

  claim if succeeds {
    (every position in old @answered..@answered { @is_settled(position) })
      and not @is_settled(@answered)
  }

  position = @next_position()
  @check(position, mark, reading)
  @record(position, mark, reading)
  due = @hand_back(mark)
  @free_spare_room()
  due
}

// Makes every refusal, before anything has changed.
inline fn Stream.check(self, position: Size, mark: Mark, reading: T?) fails Problem {
  if @latest_mark is some(latest) and mark < latest { fail :time_goes_back(position) }
  if reading is some(value) {
    proof @sample.tells_nans(@items, value, @job.before)
    @sample.check(value, position, @job.before)
  }
}

// Remembers an item that has passed those checks, and leaves it waiting.
inline fn Stream.record(edit self, position: Size, mark: Mark, take reading: T?) {
  proved require position == @items.size and position < 1 << 56 and mark >= (@latest_mark else mark)
  proved require not (reading is some(value) and @sample.refuses(value, @job.before))
  claim @is_set_like(old self) and @answered == old @answered
  claim identical(@items, old @items + [old reading]) and @marks == old @marks + [Int(mark)]

  spec earlier = @sample
  if reading is some(value) {
    @sample.add(value, position, @items, @job.before)
  } else {
    proof @sample.ignores_a_gap(@items, @job.before)
  }

  proof orders.keeps_sorted(
    @sample.change(),
    earlier.change(),
    @sorted.entries(),
    @items,
    reading,
    @job.before,
  )
  @items = proof_only(@items + [reading])
  @marks = proof_only(@marks + [Int(mark)])
  @waiting.push_back(Item { mark, reading })
  @most_waiting = max(@most_waiting, @waiting.size)
  @latest_mark = mark
}

// Answers the waiting positions that are due, now that an item with the `latest` mark has come.
inline fn Stream.hand_back(edit self, latest: Mark) -> List<Due<A>> {
  proved require @latest_mark == latest
  claim @has_taken_as(old self) and @has_handed(result, old @answered)
  claim (every position in old @answered..@answered { @is_settled(position) })
    and not @is_settled(@answered)

  var due = List<Due<A>>()
  while @waiting.first() is some(first) and latest - first.mark >= @reach.delay {
    // All that's been handed back so far is right, and was due.
    invariant @has_taken_as(old self) and @has_handed(due, old @answered)
    invariant every done in old @answered..@answered { (old self).is_settled(done) }
    decreases @waiting.size

    @slide()
    if @fills_next() and @is_gap_unfinished() { break }
    due.push(@answer_next())
  }

  due
}

// Whether no reading has ended the gap yet, so that it may still turn out to be too long.
inline fn Stream.is_gap_unfinished(self) -> Bool { @gap.end == @answered + @waiting.size }

// Without this, one long gap would take up memory for good.
inline fn Stream.free_spare_room(edit self) {
  if @waiting.size < @most_waiting / 4 {
    @waiting.shrink_to_fit()
    @most_waiting = @waiting.size
  }
}

internal fn Stream.next_position(self) -> Size {
  claim result == @items.size and result < 1 << 56

  position = @answered + @waiting.size
  if position >= 1 << 56 {
    panic("a position has to fit in a Size, which takes years to use up")
  }

  position
}

internal fn Stream.finish(edit self) -> List<Due<A>> {
  claim @has_taken_as(old self) and @has_handed(result, old @answered) and @answered == @items.size

  var due = List<Due<A>>()
  while not @waiting.is_empty() {
    // All that's been handed back so far is right.
    invariant @has_taken_as(old self) and @has_handed(due, old @answered)
    decreases @waiting.size

    @slide()
    due.push(@answer_next())
  }

  due
}

// Slides the window to the first position that's waiting, and measures its gap. Doing that again
// only takes in the items that have come since. It and its steps are inline to save calls.
inline fn Stream.slide(edit self) {
  proved require @waiting.size > 0
  claim @has_taken_as(old self) and @answered == old @answered and @has_slid()

  @let_in()
  @let_out()
  if @waiting[0].reading is none { @measure_gap() }
}

// Adds the readings that the window now reaches.
inline fn Stream.let_in(edit self) {
  proved require @waiting.size > 0
  claim identical(self, Stream { ..old self, entered: @entered, sorted: @sorted })
  claim @has_let_in()

  own_mark = @waiting[0].mark
  proof @sorted.none_is_older()

  // The position's own item always enters, even if the window reaches -1 ahead.
  while @waiting.get(@entered) is some(item)
      and (@entered == 0 or item.mark - own_mark <= @reach.ahead) {
    invariant @entered <= @waiting.size and @sorted.size() <= @answered + @entered
    invariant @entered <= 1 or @marks[@answered + @entered - 1] - own_mark <= @reach.ahead

    // The tree stays in order, and has each of the window's readings that has entered.
    invariant has_sorted(@sample.change(), @sorted.entries(), @items, @job.before)
    invariant has_all(
      @sorted.entries(),
      @items,
      @marks,
      @answered + @entered,
      own_mark - @reach.back,
    )
    invariant every held in @sorted.entries() {
      held.mark >= lowest_mark(@reach, @marks, @answered)
    }

    decreases @waiting.size - @entered

    if item.reading is some(reading) {
      entry = Entry { position: @answered + @entered, mark: item.mark, reading }
      spec (shorter, newest) = (@sorted.entries(), entry)
      @sorted =
        @sorted.with_newest(entry, (a, b) => puts_below(a, b, @sample.change(), @job.before))
      proof adding(
        shorter,
        @sorted.entries(),
        newest,
        @items,
        @marks,
        own_mark - @reach.back,
        @sample,
        @job.before,
      )
    }

    @entered += 1
  }

  prove @sorted.size() == 0
    or @sorted.entries()[@sorted.place_of_oldest()].mark == @sorted.oldest_mark()
}

// Removes the readings that the window has left behind.
inline fn Stream.let_out(edit self) {
  proved require @has_let_in()
  claim identical(self, Stream { ..old self, sorted: @sorted })
  claim @has_its_window()

  own_mark = @waiting[0].mark
  spec (end, lowest) = (@answered + @entered, own_mark - @reach.back)
  while own_mark - @sorted.oldest_mark() > @reach.back {
    invariant @sorted.size() <= end

    // It stays in order, and loses none of the window's readings.
    invariant has_sorted(@sample.change(), @sorted.entries(), @items, @job.before)
    invariant has_all(@sorted.entries(), @items, @marks, end, lowest)
    decreases @sorted.size()

    spec (entries, oldest) = (@sorted.entries(), @sorted.place_of_oldest())
    proof orders.sorts_the_rest(@sample.change(), entries, oldest, @items, @job.before)
    @sorted = @sorted.without_oldest()
  }

  proof @sorted.none_is_older()
  proof has_just(@sorted.entries(), @items, @marks, end, lowest)
}

// Finds the gap that the first waiting item is in, as far as that has come.
inline fn Stream.measure_gap(edit self) {
  proved require is_missing(@items, @answered)
  claim identical(self, Stream { ..old self, gap: @gap })
  claim is_gap(@gap, @items) and @answered < @gap.end

  if @gap.end < @answered { @gap = Span { start: @answered, end: @answered } }
  while @waiting.get(@gap.end - @answered) is some(item) and item.reading is none {
    decreases @answered + @waiting.size - @gap.end

    @gap.end += 1
  }
}

// Whether the position that it has slid to would be filled, if no more items came.
fn Stream.fills_next(self) -> Bool {
  proved require @has_slid()
  claim result
    == (is_in_short_gap(@items, @answered, @job.longest_gap)
      and @sorted.size() >= max(@min_readings, 3))
  claim (result and @is_gap_unfinished())
    == @reach.is_undecided(@items, @marks, @answered, @min_readings, @job.longest_gap)

  proof counts_entries(@reach, @sorted.entries(), @items, @marks, @answered)
  @answered < @gap.end and gaps.can_fill(@gap, @job.longest_gap, @sorted.size(), @min_readings)
}

// Answers the position that it has slid to.
fn Stream.answer_next(edit self) -> Due<A> {
  proved require @has_slid()
  claim @has_taken_as(old self)
    and @answered == old @answered + 1
    and result.position == old @answered
  claim is_answer(result, @job, @reach, @min_readings, @items, @marks)

  proof @has_a_sorted_window()
  (position, is_to_be_filled) = (@answered, @fills_next())
  own = @waiting.pop_front() else panic("a position is waiting")
  @entered -= 1
  @answered += 1

  view = View {
    sorted: @sorted,
    position,
    item: take own.reading,
    min_readings: @min_readings,
    is_to_be_filled,
  }

  Due { position, answer: @job.answer(view) }
}

// The claims above use these definitions.

// Whether no later item can change the answer at `position`.
internal spec fn Stream.is_settled(self, position: Int) -> Bool {
  @reach.is_due(@marks, position)
    and not @reach.is_undecided(@items, @marks, position, @min_readings, @job.longest_gap)
}

// Whether the entries are the readings of the window at `position`.
spec fn holds_window<T>(
  entries: [Entry<T>],
  reach: Reach,
  items: [T?],
  marks: [Int],
  position: Int,
) -> Bool {
  every other, item in items {
    times_held(entries, other) == Int(item is not none and reach.covers(marks, position, other))
  }
}

// Whether every item has entered that the window of the first waiting position reaches.
spec fn Stream.has_let_in(self) -> Bool {
  @entered > 0
    and (@entered == @waiting.size
      or @marks[@answered + @entered] - @marks[@answered] > @reach.ahead)
}

// Whether its tree has just that window.
spec fn Stream.has_its_window(self) -> Bool {
  @entered > 0
    and holds_window(@sorted.entries(), @reach, @items, @marks, @answered)
    and @sorted.oldest_mark() >= lowest_mark(@reach, @marks, @answered + 1)
}

// Whether it has that position's gap too.
spec fn Stream.has_slid(self) -> Bool {
  @has_its_window()
    and (not is_missing(@items, @answered) or (is_gap(@gap, @items) and @answered < @gap.end))
}

// Whether `view` is the window at its position in these items.
internal spec fn frames<T>(
  reach: Reach,
  view: View<T>,
  items: [T?],
  marks: [Int],
  before: fn(T, T) -> Bool,
) -> Bool {
  identical(items.get(view.position), some(view.item))
    and is_sorted_from(view.sorted.entries(), items, before)
    and holds_window(view.sorted.entries(), reach, items, marks, view.position)
}

// Whether `due` has the job's answer for the window at its position in these items.
internal spec fn is_answer<T: Copy + Owned, A>(
  due: Due<A>,
  job: Job<T, A>,
  reach: Reach,
  min_readings: Int,
  items: [T?],
  marks: [Int],
) -> Bool {
  any view: View<T> {
    view.position == due.position
      and view.min_readings == min_readings
      and frames(reach, view, items, marks, job.before)
      and view.knows_its_gap(items, job.longest_gap)
      and identical(job.answer(view), due.answer)
  }
}

// Whether `handed` has each position that has been answered from `start` on, in order.
internal spec fn Stream.has_handed(self, handed: [Due<A>], start: Int) -> Bool {
  start + handed.size == @answered and every at, due in handed {
    due.position == start + at and is_answer(due, @job, @reach, @min_readings, @items, @marks)
  }
}

internal spec fn Stream.is_set_like(self, other: Stream<T, A>) -> Bool {
  @reach == other.reach and @min_readings == other.min_readings and identical(@job, other.job)
}

internal spec fn Stream.has_taken_as(self, other: Stream<T, A>) -> Bool {
  @is_set_like(other) and identical(@items, other.items) and @marks == other.marks
}
