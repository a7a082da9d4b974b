// Keeps the readings of a sliding window in stably sorted order.
//
// It sorts a batch of the list, a few windows long, which gives each reading there a slot. From
// then on it needs no comparisons: the window is a tally of slots, which readings enter and leave.
// When the window runs off the end of the batch, it sorts the next one.

part proofs/sorted_window

import ./batches { Batch }
import ./comparisons { check_list, find_unequal_pair, is_plainly_faulty }
import ./orders { ListOrder }
import ./places { can_sort, is_order, sorted_place, sorts_ahead }
import ./tally { Tally }
import ./windows { Ruler, Span, Window }

// Each batch sorts one window again, so longer ones repeat less work, but take more memory.
const windows_per_batch = 4
const shortest_batch = 32

internal type SortedWindow<T> {
  pub readonly items: [T?],
  pub readonly window: ProofOnly<Window>,
  order: ListOrder,
  ruler: Ruler,
  next_position: Size,
  span: Span,
  batch: Batch,
  tally: Tally,
}
  claim @ruler.measures(@window, @items) and @ruler.is_behind(@span, @next_position)
  claim @batch.covers(@items) and @batch.span.start <= @span.start <= @span.end <= @batch.span.end
  // The tally has the slots of the readings in the span.
  claim is_tallied(@tally.flags(), @batch, @span.start, @span.end)

// The positions of the readings that it holds.
internal spec fn SortedWindow.members(self) -> [Int] {
  range_list(@span.start, @span.end).filter(position => @batch.slot(position) is not none)
}

// The place that it gives to one of its members.
internal spec fn SortedWindow.place(self, position: Int) -> Int {
  @count_under(@batch.slot(position) else 0)
}

// Whether it's sliding along these items, and can go to `position` next. That's enough to rule out
// a panic. Users prove that again for their own comparison, which the prover may not be able to
// read, so each loop keeps this as an invariant, even where our own proofs could do without it.
internal spec fn SortedWindow.can_go_to(self, position: Int, items: [T?]) -> Bool {
  identical(@items, items) and @next_position == position
}

// Whether it can go to `position` next, and will then hold that window in this comparison's order.
internal spec fn SortedWindow.is_ready_for(
  self,
  position: Int,
  items: [T?],
  window: Window,
  before: fn(T, T) -> Bool,
) -> Bool {
  @can_go_to(position, items) and identical(@window, window) and @is_sorted(before)
}

// Whether its batch was sorted by this comparison.
internal spec fn SortedWindow.is_sorted(self, before: fn(T, T) -> Bool) -> Bool {
  @order.suits(@items, before) and @order.has_sorted(@batch.positions, @items, before)
}

// Whether `position` is between the two ends of what it holds.
internal spec fn SortedWindow.spans(self, position: Int) -> Bool {
  @span.start <= position < @span.end <= @items.size
}

// Whether it holds the window at `position`, and gives each reading its place in a stable sort.
internal spec fn SortedWindow.is_at(self, position: Int, before: fn(T, T) -> Bool) -> Bool {
  @spans(position)
    and @is_sorted(before)
    and @members() == @window.members(@items, position)
    and (not can_sort(@items, @members(), before) or every member in @members() {
      @place(member) == sorted_place(@items, @members(), member, before)
    })
}

// An empty window, just before the first item.
internal fn SortedWindow.new(
  items: [T?],
  window: Window,
  before: fn(T, T) -> Bool,
) -> SortedWindow<T> {
  from items
  claim if succeeds { result.can_go_to(0, items) }
  claim if succeeds { result.is_ready_for(0, items, window, before) }
  claim if window.fits(items.size) and is_order(items, before) { succeeds }
  claim if succeeds { not is_plainly_faulty(items, before) }

  ruler = window.lay_along(items)
  unequal = find_unequal_pair(items, before)
  check_list(items, unequal, before)

  span = Span { start: 0, end: 0 }
  SortedWindow {
    items,
    window: proof_only(window),
    order: ListOrder.given(unequal),
    ruler,
    next_position: 0,
    span,
    batch: Batch.empty(),
    tally: Tally.new(0),
  }
}

// Moves forward to the window at `position`. Every call has to pass the same comparison.
internal fn SortedWindow.slide_to(edit self, position: Size, before: fn(T, T) -> Bool) {
  require position == @next_position and position < @items.size
  claim @can_go_to(position + 1, old @items) and @spans(position)
  claim if (old self).is_ready_for(position, old @items, old @window, before) {
    @is_ready_for(position + 1, old @items, old @window, before) and @is_at(position, before)
  }

  // Each batch goes further than any before it. Unless it's the last, at least half of its
  // positions or of its readings are new. So in all, at most three readings are sorted per item.
  claim Batch.sort.calls.size <= 1 and @batch.span.end >= old @batch.span.end
  claim every Batch.sort(span: span) returned _ {
    new_ground = Span { start: old @batch.span.end, end: span.end }
    span == @batch.span
      and new_ground.start < new_ground.end
      and (span.end == @items.size
        or span.end - span.start <= 2 * (new_ground.end - new_ground.start)
        or span.count_in(@items) <= 2 * new_ground.count_in(@items))
  }

  // However long a gap is, a batch has only a few times as many readings as the window.
  claim every Batch.sort(span: span) returned _ {
    span.count_in(@items) <= 4 * @span.count_in(@items) + 32
  }

  next = @ruler.span_at(position, @span)
  if next.end > @batch.span.end {
    @batch = Batch.sort(@items, plan_batch(@items, next), @order, before)
    @tally = Tally.new(@batch.positions.size)
    @span = Span { start: next.start, end: next.start }
  }

  retally(edit @tally, @batch, @span, next)
  @span = next
  @next_position += 1
  proof span_has_the_members(self, position)
  proof @gives_places(before)
}

// The stretch to sort, starting with the window `first`. It's a few windows long, in positions or
// in readings, whichever is shorter. A window that reaches past a gap is only long in positions.
fn plan_batch<T>(items: [T?], first: Span) -> Span {
  require first.start < first.end <= items.size
  claim result.start == first.start and first.end <= result.end <= items.size
  claim result.count_in(items) <= 4 * first.count_in(items) + 32
  claim result.end == items.size
    or result.end - result.start >= 2 * (first.end - first.start)
    or result.count_in(items) >= 2 * first.count_in(items)

  furthest = min(first.start + batch_size(first.end - first.start), items.size)
  var end = first.end, readings = items[first.start..end].count(item => item is not none)
  enough = batch_size(readings)
  while end < furthest and readings < enough {
    if items[end] is not none { readings += 1 }
    end += 1
  }

  Span { start: first.start, end }
}

fn batch_size(window_size: Size) -> Int { max(windows_per_batch * window_size, shortest_batch) }

// Turns a tally of the readings in one span into a tally of those in a later one.
fn retally(edit tally: Tally, batch: Batch, last: Span, next: Span) {
  proved require batch.span.start <= last.start <= last.end <= next.end
    and last.start <= next.start <= next.end <= batch.span.end
  proved require is_tallied(tally.flags(), batch, last.start, last.end)
  claim never panics
  claim is_tallied(tally.flags(), batch, next.start, next.end)

  for entering in last.end..next.end {
    invariant is_tallied(tally.flags(), batch, last.start, entering)

    if batch.slot_of(entering) is some(slot) { tally.add(slot) }
  }

  for leaving in last.start..next.start {
    // Readings leave only after the others have entered, since the spans may not overlap.
    invariant is_tallied(tally.flags(), batch, leaving, next.end)

    if batch.slot_of(leaving) is some(slot) { tally.remove(slot) }
  }
}

// The number of readings in the window.
internal fn SortedWindow.size(self) -> Int {
  claim result == @members().size

  proof tally_counts_members(self, @tally.flags().size)
  @tally.size()
}

// The reading at `place` in the sorted window, counting from 0. It's read from `items`, the list
// that the window slides along, so that a reading which holds a borrow can outlive the window.
internal fn SortedWindow.reading_at(self, items: [T?], place: Int) -> read T {
  from items
  proved require identical(items, @items) and 0 <= place < @members().size
  claim never panics
  claim any member in @members() {
    @place(member) == place and identical(@items.get(member), some(some(result)))
  }

  proof tally_counts_members(self, @tally.flags().size)
  slot = @tally.member_at(place)
  proof tally_counts_members(self, slot)
  proof is_member(self, @batch.positions[slot])
  items[@batch.positions[slot]] else panic("only readings are given slots")
}

// The place in the sorted window of the reading at `position`, or none if it's missing.
internal fn SortedWindow.place_of(self, position: Size) -> Int? {
  require @span.start <= position < @span.end
  claim never panics
  claim (result is none) == (@items[position] is none)
  claim if result is some(place) {
    @members().has(position) and place == @place(position) and 0 <= place < @members().size
  }

  slot = try @batch.slot_of(position)
  proof tally_counts_members(self, slot)
  proof is_member(self, position)
  @tally.count_below(slot)
}
