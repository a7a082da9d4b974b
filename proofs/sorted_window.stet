part of sorted_window

// Whether the flags mark just the slots of the readings in start..end.
spec fn is_tallied(flags: [Int], batch: Batch, start: Int, end: Int) -> Bool {
  flags.size >= batch.positions.size and every slot, flag in flags {
    flag == Int(slot < batch.positions.size and start <= batch.positions[slot] < end)
  }
}

spec fn is_under(batch: Batch, position: Int, limit: Int) -> Bool {
  batch.slot(position) is some(slot) and slot < limit
}

// The number of members whose slots are under `limit`.
spec fn SortedWindow.count_under(self, limit: Int) -> Int {
  @members().count(member => is_under(@batch, member, limit))
}

proof fn flags_count_positions(flags: [Int], batch: Batch, start: Int, end: Int, limit: Int) {
  require is_tallied(flags, batch, start, end), 0 <= limit <= flags.size
  decreases limit
  claim flags[..limit].sum()
    == range_list(start, end).count(position => is_under(batch, position, limit))

  if limit > 0 {
    flags_count_positions(flags, batch, start, end, limit - 1)
    if flags[limit - 1] == 1 {
      count_differs_at(
        range_list(start, end),
        batch.positions[limit - 1] - start,
        position => is_under(batch, position, limit),
        position => is_under(batch, position, limit - 1),
      )
    }
  }
}

proof fn tally_counts_members<T>(sorted: SortedWindow<T>, limit: Int) {
  require 0 <= limit <= sorted.tally.flags().size
  claim sorted.tally.flags()[..limit].sum() == sorted.count_under(limit)

  flags_count_positions(
    sorted.tally.flags(),
    sorted.batch,
    sorted.span.start,
    sorted.span.end,
    limit,
  )
}

// Outside the span, the window has no readings.
proof fn span_has_the_members<T>(sorted: SortedWindow<T>, position: Int) {
  spec window = sorted.window
  spec items = sorted.items
  spec span = sorted.span

  require 0 <= position < items.size, window.fits(items.size)
  require every other in 0..items.size {
    (span.start <= other < span.end) == window.reaches(items, position, other)
  }

  claim sorted.members() == window.members(items, position)

  range_list_join(0, span.start, items.size)
  range_list_join(span.start, span.end, items.size)
  filter_none(range_list(0, span.start), other => window.holds(items, position, other))
  filter_none(range_list(span.end, items.size), other => window.holds(items, position, other))
  filter_same(
    range_list(span.start, span.end),
    other => window.holds(items, position, other),
    other => sorted.batch.slot(other) is not none,
  )
}

proof fn is_member<T>(sorted: SortedWindow<T>, position: Int) {
  require sorted.span.start <= position < sorted.span.end, sorted.batch.slot(position) is not none
  claim sorted.members().has(position)

  prove range_list(sorted.span.start, sorted.span.end)[position - sorted.span.start] == position
}

// Whether `kept` is its members, apart from any at `skipped`.
internal spec fn SortedWindow.has_just(self, kept: [Int], skipped: Int) -> Bool {
  (every member in @members() { member == skipped or kept.has(member) })
    and every member in kept { @members().has(member) }
}

// One reading's slot is under another's just when a stable sort puts it ahead.
proof fn SortedWindow.slots_follow_the_sort(
  self,
  a: Int,
  b: Int,
  kept: [Int],
  skipped: Int,
  before: fn(T, T) -> Bool,
) {
  spec (first, last) = (min(a, b), max(a, b))

  require @is_sorted(before), can_sort(@items, kept, before), @has_just(kept, skipped)
  require @members().has(a), @members().has(b)

  claim is_under(@batch, a, @batch.slot(b) else 0) == sorts_ahead(@items, a, b, before)

  prove @span.start <= first and last < @span.end
  prove @batch.slot(a) is some(slot) and @batch.positions.get(slot) == a
  prove @batch.slot(b) is some(slot) and @batch.positions.get(slot) == b
  if a != b {
    prove every between in first + 1..last {
      if between != skipped and @items[between] is not none { kept.has(between) }
    } by {
      is_member(self, between)
    }

    @order.sorts_two(@items, kept, first, last, skipped, before)
  }
}

internal proof fn SortedWindow.slots_give_places(
  self,
  kept: [Int],
  skipped: Int,
  before: fn(T, T) -> Bool,
) {
  spec is_sortable =
    @is_sorted(before) and can_sort(@items, kept, before) and @has_just(kept, skipped)

  claim if is_sortable {
    every member in kept {
      kept.count(other => @is_under(other, member)) == sorted_place(@items, kept, member, before)
    }
  }

  if is_sortable {
    prove every member in kept {
      kept.count(other => @is_under(other, member)) == sorted_place(@items, kept, member, before)
    } by {
      prove every other in kept {
        @is_under(other, member) == sorts_ahead(@items, other, member, before)
      } by {
        @slots_follow_the_sort(other, member, kept, skipped, before)
      }
    }
  }
}

proof fn SortedWindow.gives_places(self, before: fn(T, T) -> Bool) {
  claim if @is_sorted(before) and can_sort(@items, @members(), before) {
    every member in @members() {
      @place(member) == sorted_place(@items, @members(), member, before)
    }
  }

  @slots_give_places(@members(), -1, before)
}

internal spec fn SortedWindow.is_under(self, a: Int, b: Int) -> Bool {
  is_under(@batch, a, @batch.slot(b) else 0)
}

internal proof fn SortedWindow.appears_once(self, position: Int) {
  require @members().has(position)
  claim @members().count_of(position) == 1
}

internal proof fn SortedWindow.places_follow_the_slots(self, a: Int, b: Int) {
  require @members().has(a), @members().has(b)
  claim @is_under(a, b) == (@place(a) < @place(b))
  claim @place(b) == @members().count(other => @is_under(other, b))

  tally_counts_members(self, @batch.slot(a) else 0)
  tally_counts_members(self, @batch.slot(b) else 0)
}
