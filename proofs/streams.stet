part of streams

spec fn are_waiting<T>(waiting: [Item<T>], start: Int, items: [T?], marks: [Int]) -> Bool {
  every at, item in waiting {
    identical(items.get(start + at), some(item.reading)) and marks.get(start + at) == Int(item.mark)
  }
}

// The lowest mark that the window reaches at the last of the first `answered` positions.
spec fn lowest_mark(reach: Reach, marks: [Int], answered: Int) -> Int {
  if 0 < answered <= marks.size { marks[answered - 1] - reach.back } else { -(1 << 64) }
}

// Whether the entries have each reading before `end` whose mark is at least `lowest`. They may have
// older ones too, but none twice.
spec fn has_all<T>(entries: [Entry<T>], items: [T?], marks: [Int], end: Int, lowest: Int) -> Bool {
  0 <= end <= items.size
    and marks.size == items.size
    and (every entry in entries { entry.position < end and entry.mark == marks[entry.position] })
    and every position in 0..end {
      if items[position] is not none and marks[position] >= lowest {
        times_held(entries, position) == 1
      } else {
        times_held(entries, position) <= Int(items[position] is not none)
      }
    }
}

proof fn has_just<T>(entries: [Entry<T>], items: [T?], marks: [Int], end: Int, lowest: Int) {
  require has_all(entries, items, marks, end, lowest),
    every entry in entries { entry.mark >= lowest }
  claim every position, item in items {
    times_held(entries, position)
      == Int(item is not none and position < end and marks[position] >= lowest)
  }
}

proof fn adding<T>(
  entries: [Entry<T>],
  longer: [Entry<T>],
  newest: Entry<T>,
  items: [T?],
  marks: [Int],
  lowest: Int,
  sample: Sample<T>,
  before: fn(T, T) -> Bool,
) {
  require any place in 0..=entries.size {
    trees.is_added_at(
      place,
      newest,
      entries,
      longer,
      (a, b) => puts_below(a, b, sample.change(), before),
    )
  }

  require identical(items.get(newest.position), some(some(newest.reading)))
  require marks.get(newest.position) == Int(newest.mark)
  require sample.is_of(items, before), has_sorted(sample.change(), entries, items, before)
  require has_all(entries, items, marks, newest.position, lowest)

  claim has_sorted(sample.change(), longer, items, before)
  claim has_all(longer, items, marks, newest.position + 1, lowest)

  prove every place in 0..=entries.size {
    if trees.is_added_at(
      place,
      newest,
      entries,
      longer,
      (a, b) => puts_below(a, b, sample.change(), before),
    ) {
      has_sorted(sample.change(), longer, items, before)
        and has_all(longer, items, marks, newest.position + 1, lowest)
    }
  } by {
    orders.sorts_the_newest(sample.change(), entries, place, newest, items, before)
  }
}

proof fn Stream.has_a_sorted_window(self) {
  spec entries = @sorted.entries()

  require @has_slid()

  claim is_sorted_from(entries, @items, @job.before)

  prove every a in entries {
    every b in entries {
      every at in a.position..=b.position {
        @items.get(at) is not some(some(_)) or trees.positions_of(entries).has(at)
      }
    }
  } by {
    prove times_held(entries, a.position) > 0 and times_held(entries, b.position) > 0
    prove @items.get(at) is not some(some(_)) or times_held(entries, at) == 1
  }

  orders.sorts_a_window(@sample.change(), entries, @items, @job.before)
}

internal proof fn counts_entries<T>(
  reach: Reach,
  entries: [Entry<T>],
  items: [T?],
  marks: [Int],
  position: Int,
) {
  spec members = range_list(0, items.size)
    .filter(other => items.get(other) is some(some(_)) and reach.covers(marks, position, other))

  require are_from(entries, items), holds_window(entries, reach, items, marks, position)

  claim entries.size == reach.count_held(items, marks, position)

  prove every other in 0..items.size { members.count_of(other) == times_held(entries, other) }
  prove is_permutation(entries.map(entry => Int(entry.position)), members)
}
