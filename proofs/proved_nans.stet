part of proved

proof fn Run.has_the_marks_of(self, other: Run) {
  require other.shape == @shape, other.times == @times, gaps.have_the_same_gaps(@items, other.items)
  claim other.marks() == @marks()
}

proof fn NanRun.spares_a_view(self, view: View<Int>, before: fn(Int, Int) -> Bool) {
  spec (items, reach, marks) = (@sound.items, @sound.reach(), @sound.marks())
  spec entries = view.sorted.entries()

  require view.position == @position, @is_spared_by(before)
  require frames(reach, view, @with_nans, marks, before)

  claim frames(reach, view, items, marks, before)

  prove every entry in entries { reach.covers(marks, @position, entry.position) } by {
    prove trees.times_held(entries, entry.position) > 0
  }

  prove reach.covers(marks, @position, @position)
  prove places.is_clear_of_nans(@with_nans, trees.positions_of(entries), before)
  prove every later in 0..entries.size {
    every earlier in 0..later {
      places.sorts_ahead(items, entries[earlier].position, entries[later].position, before)
    }
  }
}

proof fn NanRun.spares_an_answer<A>(self, due: Due<A>, job: Job<Int, A>) {
  spec (items, reach, marks) = (@sound.items, @sound.reach(), @sound.marks())

  require due.position == @position, @is_spared_by(job.before)
  require is_answer(due, job, reach, @sound.min_readings(), @with_nans, marks)

  claim is_answer(due, job, reach, @sound.min_readings(), items, marks)

  gaps.gaps_are_as_short(items, @with_nans, @position, job.longest_gap)
  prove every view: View<Int> {
    if view.position == @position and frames(reach, view, @with_nans, marks, job.before) {
      frames(reach, view, items, marks, job.before)
    }
  } by {
    @spares_a_view(view, job.before)
  }
}

// Floats are an order but for their NaNs, so any of them that aren't NaNs can be sorted.
proof fn numbers_can_be_sorted(items: [F64?], members: [Int]) {
  require every at in members {
    items.get(at) is some(some(reading)) and not reading.is_nan()
  }

  claim places.can_sort(items, members, (a, b) => a < b)
}

proof fn numbers_split_at(value: F64, place: Int, items: [F64?], members: [Int]) {
  require every at in members {
    items.get(at) is some(some(reading)) and not reading.is_nan()
  }

  require is_reading_at(value, place, items, members, (a, b) => a < b)
  claim members.count(at => items.get(at) is some(some(reading)) and reading < value) <= place
  claim members.count(at => items.get(at) is some(some(reading)) and reading > value)
    < members.size - place

  numbers_can_be_sorted(items, members)
}
