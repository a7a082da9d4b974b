// Stably sorts the readings in one stretch of a list. A reading's place in that order is its slot.

import ./orders { ListOrder }
import ./windows { Span }

internal type Batch {
  pub readonly span: Span,
  pub readonly positions: List<Size>,  // Where the reading in each slot is in the list.
  slots: List<Size?>,  // The slot of each position from span.start on, unless it's missing.
}
  claim @slots.size == @span.end - @span.start
  // Each of the two lists undoes the other.
  claim every slot, position in @positions {
    @slots.get(position - @span.start) is some(some(found)) and found == slot
  }
  claim every offset, entry in @slots {
    if entry is some(slot) {
      slot < @positions.size and @positions[slot] == @span.start + offset
    }
  }

internal spec fn Batch.slot(self, position: Int) -> Int? {
  if @slots.get(position - @span.start) is some(some(slot)) { Int(slot) } else { none }
}

// Whether it has a slot for each reading in its span, and for nothing else.
internal spec fn Batch.covers<T: Exact>(self, items: [T?]) -> Bool {
  @span.end <= items.size and every position in @span.start..@span.end {
    (@slot(position) is none) == (items[position] is none)
  }
}

internal fn Batch.empty() -> Batch {
  Batch { span: Span { start: 0, end: 0 }, positions: [], slots: [] }
}

internal fn Batch.sort<T>(
  items: [T?],
  span: Span,
  order: ListOrder,
  before: fn(T, T) -> Bool,
) -> Batch {
  require span.start <= span.end <= items.size
  claim result.span == span
    and result.covers(items)
    and order.has_sorted(result.positions, items, before)

  positions = sorted_positions(items, span, order, before)
  var slots = List<Size?>.filled(span.end - span.start, none)
  for slot, position in positions { slots[position - span.start] = slot }

  Batch { span, positions, slots }
}

fn sorted_positions<T>(
  items: [T?],
  span: Span,
  order: ListOrder,
  before: fn(T, T) -> Bool,
) -> List<Size> {
  require span.start <= span.end <= items.size
  claim every position in result {
    span.start <= position < span.end and items[position] is not none
  }

  claim every position in span.start..span.end { items[position] is none or result.has(position) }
  claim result.all_distinct(position => position)
  claim order.has_sorted(result, items, before)

  var positions = List<Size>()
  for position in span.start..span.end {
    invariant every found in positions {
      span.start <= found < position and items[found] is not none
    }

    invariant every done in span.start..position { items[done] is none or positions.has(done) }
    invariant positions.strictly_sorted((a, b) => a < b)

    if items[position] is not none { positions.push(position) }
  }

  order.sort(edit positions, items, before)
  positions
}

internal fn Batch.slot_of(self, position: Size) -> Size? {
  proved require @span.start <= position < @span.end
  claim never panics
  claim result == @slot(position)

  @slots[position - @span.start]
}
