// The rule that a NaN never spoils a window that doesn't hold it.

part of proved

// However many NaNs get through elsewhere, a window of real numbers has its median in the middle.
pub fn medians_beside_nans(items: [F64?], window: Window, position: Size) -> List<F64?>
    fails rolling.Problem {
  spec members = window.members(items, position)

  require position < items.size

  claim if succeeds
      and result[position] is some(median)
      and (every at in members { items[at] is some(reading) and not reading.is_nan() }) {
    2 * members.count(at => items.get(at) is some(some(reading)) and reading < median)
        <= members.size
      and 2 * members.count(at => items.get(at) is some(some(reading)) and reading > median)
        <= members.size
  } by {
    if result[position] is some(median) {
      numbers_split_at(median, (members.size - 1) / 2, items, members)
    }
  }

  rolling.medians(items, window, (a, b) => a < b)
}

// Whether the window at `position` is the same in `with_nans`, and has no NaN there.
spec fn Run.is_spared(self, position: Int, window: Window, before: fn(Int, Int) -> Bool) -> Bool {
  every other in 0..@items.size {
    if window.holds(@items, position, other) {
      @with_nans[other] == @items[other] and places.has_a_place(@with_nans, other, before)
    }
  }
}

// A feed is given `with_nans` in place of the items. Each window that holds no NaN gets the answer
// that it has in `listed`, which `Run.agrees` has from the call on the list of sound items.
fn Run.follow_with_nans<A: Owned + Equal>(
  self,
  job: Job<Int, A>,
  window: Window,
  listed: [A?],
) -> List<Due<A>> fails Problem {
  proved require @is_measured_as(window) and listed.size == @items.size
  proved require every view: View<Int> {
    if is_order(@items, job.before)
        and view.shows(@items, window, job.before)
        and view.knows_its_gap(@items, job.longest_gap) {
      job.answer(view) == listed[view.position]
    }
  }

  claim if succeeds
      and is_order(@items, job.before)
      and places.is_order_but_for_nans(@with_nans, job.before) {
    every due in result {
      if @is_spared(due.position, window, job.before) { due.answer == listed[due.position] }
    }
  }

  spoiled = Run { ..self, items: @with_nans }
  handed = spoiled.follow(job)
  proof @has_the_marks_of(spoiled)
  prove every due in handed {
    if places.is_order_but_for_nans(@with_nans, job.before)
        and @is_spared(due.position, window, job.before) {
      is_answer(due, job, @reach(), @min_readings(), @items, @marks())
    }
  } by {
    @spares_an_answer(due, job, window)
  }

  handed
}
