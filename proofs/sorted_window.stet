part of sorted_window

// Whether the flags mark just the slots of the readings in start..end.
spec fn is_tallied(flags: [Int], batch: Batch, start: Int, end: Int) -> Bool {
  flags.size >= batch.positions.size and every slot, flag in flags {
    flag == Int(slot < batch.positions.size and start <= batch.positions[slot] < end)
  }
}

spec fn is_under(batch: Batch, position: Int, limit: Int) -> Bool {
  batch.slot(position) is some(slot) and slot < limit
}

// The number of members whose slots are under `limit`.
spec fn SortedWindow.count_under(self, limit: Int) -> Int {
  @members().count(member => is_under(@batch, member, limit))
}

proof fn flags_count_positions(flags: [Int], batch: Batch, start: Int, end: Int, limit: Int) {
  require is_tallied(flags, batch, start, end), 0 <= limit <= flags.size
  decreases limit
  claim flags[..limit].sum()
    == range_list(start, end).count(position => is_under(batch, position, limit))

  if limit > 0 {
    flags_count_positions(flags, batch, start, end, limit - 1)
    if flags[limit - 1] == 1 {
      count_differs_at(
        range_list(start, end),
        batch.positions[limit - 1] - start,
        position => is_under(batch, position, limit),
        position => is_under(batch, position, limit - 1),
      )
    }
  }
}

proof fn tally_counts_members<T>(sorted: SortedWindow<T>, limit: Int) {
  require 0 <= limit <= sorted.tally.flags().size
  claim sorted.tally.flags()[..limit].sum() == sorted.count_under(limit)

  flags_count_positions(
    sorted.tally.flags(),
    sorted.batch,
    sorted.span.start,
    sorted.span.end,
    limit,
  )
}

// Outside the span, the window has no readings.
proof fn span_has_the_members<T>(sorted: SortedWindow<T>, position: Int) {
  spec window = sorted.window
  spec items = sorted.items
  spec span = sorted.span

  require 0 <= position < items.size, window.fits(items.size)
  require every other in 0..items.size {
    (span.start <= other < span.end) == window.reaches(items, position, other)
  }

  claim sorted.members() == window.members(items, position)

  range_list_join(0, span.start, items.size)
  range_list_join(span.start, span.end, items.size)
  filter_none(range_list(0, span.start), other => window.holds(items, position, other))
  filter_none(range_list(span.end, items.size), other => window.holds(items, position, other))
  filter_same(
    range_list(span.start, span.end),
    other => window.holds(items, position, other),
    other => sorted.batch.slot(other) is not none,
  )
}

proof fn is_member<T>(sorted: SortedWindow<T>, position: Int) {
  require sorted.span.start <= position < sorted.span.end, sorted.batch.slot(position) is not none
  claim sorted.members().has(position)

  prove range_list(sorted.span.start, sorted.span.end)[position - sorted.span.start] == position
}

proof fn slots_give_places<T>(sorted: SortedWindow<T>, before: fn(T, T) -> Bool) {
  spec items = sorted.items
  claim if is_order(items, before) and sorted.batch.is_sorted(items, before) {
    every member in sorted.members() {
      sorted.place(member) == sorted_place(items, sorted.members(), member, before)
    }
  }

  if is_order(items, before) and sorted.batch.is_sorted(items, before) {
    prove every member in sorted.members() {
      sorted.place(member) == sorted_place(items, sorted.members(), member, before)
    } by {
      // One reading's slot is under another's just when a stable sort puts it ahead.
      prove every other in sorted.members() {
        is_under(sorted.batch, other, sorted.batch.slot(member) else 0)
          == sorts_ahead(items, other, member, before)
      }
    }
  }
}

internal proof fn SortedWindow.appears_once(self, position: Int) {
  require @members().has(position)
  claim @members().count_of(position) == 1
}

internal proof fn SortedWindow.places_follow_the_sort(
  self,
  a: Int,
  b: Int,
  before: fn(T, T) -> Bool,
) {
  require @members().has(a), @members().has(b)
  claim if is_order(@items, before) and @batch.is_sorted(@items, before) {
    sorts_ahead(@items, a, b, before) == (@place(a) < @place(b))
  }

  tally_counts_members(self, @batch.slot(a) else 0)
  tally_counts_members(self, @batch.slot(b) else 0)
}
