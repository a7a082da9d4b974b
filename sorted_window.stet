// Keeps the readings of a sliding window in stably sorted order.
//
// It sorts a batch of the list, a few windows long, which gives each reading there a slot. From
// then on it needs no comparisons: the window is a tally of slots, which readings enter and leave.
// When the window runs off the end of the batch, it sorts the next one.

import ./batches { Batch }
import ./comparisons { check_comparison }
import ./tally { Tally }
import ./windows { Ruler, Span, Window }

// Each batch sorts one window again, so longer ones repeat less work, but take more memory.
const windows_per_batch = 4
const shortest_batch = 32

internal type SortedWindow {
  ruler: Ruler,
  span: Span,
  batch: Batch,
  tally: Tally,  // The slots of the readings in the span.
}

// An empty window, just before the first item.
internal fn SortedWindow.new<T>(
  items: [T?],
  window: Window,
  before: fn(T, T) -> Bool,
) -> SortedWindow {
  ruler = window.lay_along(items)
  check_comparison(items, before)
  span = Span { start: 0, end: 0 }
  SortedWindow { ruler, span, batch: Batch.empty(), tally: Tally.new(0) }
}

// Moves forward to the window at `position`. Every call has to pass the same items and comparison.
internal fn SortedWindow.slide_to<T>(
  edit self,
  position: Size,
  items: [T?],
  before: fn(T, T) -> Bool,
) {
  next = @ruler.span_at(position, @span)
  if next.end > @batch.span.end {
    size = max(windows_per_batch * (next.end - next.start), shortest_batch)
    @batch =
      Batch.sort(items, Span { start: next.start, end: min(next.start + size, items.size) }, before)
    @tally = Tally.new(@batch.positions.size)
    @span = Span { start: next.start, end: next.start }
  }

  for entering in @span.end..next.end {
    if @batch.slot_of(entering) is some(slot) { @tally.add(slot) }
  }

  for leaving in @span.start..next.start {
    if @batch.slot_of(leaving) is some(slot) { @tally.remove(slot) }
  }

  @span = next
}

// The number of readings in the window.
internal fn SortedWindow.size(self) -> Int { @tally.size() }

// The reading at `place` in the sorted window, counting from 0.
internal fn SortedWindow.reading_at<T>(self, place: Int, items: [T?]) -> read T {
  from items

  items[@batch.positions[@tally.member_at(place)]] else panic("only readings are given slots")
}

// The place in the sorted window of the reading at `position`, or none if it's missing.
internal fn SortedWindow.place_of(self, position: Size) -> Int? {
  @tally.count_below(try @batch.slot_of(position))
}
