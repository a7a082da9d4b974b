part of proved

spec fn count_below(value: Int, items: [Int?], members: [Int]) -> Int {
  members.count(at => items.get(at) is some(some(reading)) and reading < value)
}

spec fn count_above(value: Int, items: [Int?], members: [Int]) -> Int {
  members.count(at => items.get(at) is some(some(reading)) and reading > value)
}

spec fn is_in_the_middle(value: Int, items: [Int?], members: [Int]) -> Bool {
  2 * count_below(value, items, members) <= members.size
    and 2 * count_above(value, items, members) <= members.size
}

spec fn is_at(value: Int, place: Int, items: [Int?], members: [Int]) -> Bool {
  is_reading_at(value, place, items, members, (a, b) => a < b)
}

// A reading that's past an end of its usual range is past its neighbors' median on that side too.
// So counting it in makes that median the middle of the whole window.
proof fn medians_of_neighbors(
  own: Int,
  position: Int,
  items: [Int?],
  members: [Int],
  usual: UsualRange,
) {
  spec neighbors = neighbors_of(position, members)
  spec lower = (neighbors.size - 1) / 2
  spec upper = neighbors.size / 2
  spec low = usual.low.place(neighbors.size, :floor)
  spec high = usual.high.place(neighbors.size, :ceiling)

  require every member in members { items.get(member) is some(some(_)) }
  require items.get(position) is some(some(reading)) and reading == own
  require members.count_of(position) == 1, members.size > 1
  require 2 * usual.low.numerator <= usual.low.denominator
  require 2 * usual.high.numerator >= usual.high.denominator

  claim every median: Int {
    every end: Int {
      if is_at(median, lower, items, neighbors)
          and is_at(end, low, items, neighbors)
          and own < end {
        is_in_the_middle(median, items, members)
      }
    }
  } by {
    splits_at(median, lower, items, neighbors)
    splits_at(end, low, items, neighbors)
    counts_without(median, items, members, position)
    prove end <= median
  }

  claim every median: Int {
    every end: Int {
      if is_at(median, upper, items, neighbors)
          and is_at(end, high, items, neighbors)
          and own > end {
        is_in_the_middle(median, items, members)
      }
    }
  } by {
    splits_at(median, upper, items, neighbors)
    splits_at(end, high, items, neighbors)
    counts_without(median, items, members, position)
    prove end >= median
  }

  prove low <= lower and high >= upper
}

// Among three or more readings, all but one are more than half.
proof fn lone_is_not_in_the_middle(value: Int, wild: Int, items: [Int?], members: [Int]) {
  spec others = neighbors_of(wild, members)

  require items.get(wild) is some(some(reading)) and reading == value
  require members.count_of(wild) <= 1

  claim if members.size >= 3 and is_in_the_middle(value, items, members) {
    not others.all(at => items.get(at) is some(some(reading)) and reading < value)
      and not others.all(at => items.get(at) is some(some(reading)) and reading > value)
  }

  if members.has(wild) { counts_without(value, items, members, wild) }
}

proof fn splits_at(value: Int, place: Int, items: [Int?], members: [Int]) {
  require every member in members { items.get(member) is some(some(_)) }
  claim if is_at(value, place, items, members) {
    count_below(value, items, members) <= place < members.size - count_above(value, items, members)
  }
}

proof fn counts_without(value: Int, items: [Int?], members: [Int], position: Int) {
  spec neighbors = neighbors_of(position, members)

  require members.count_of(position) == 1

  claim neighbors.size == members.size - 1
  claim if items.get(position) is some(some(own)) {
    count_below(value, items, members) == count_below(value, items, neighbors) + Int(own < value)
      and count_above(value, items, members)
        == count_above(value, items, neighbors) + Int(own > value)
  }
}

spec fn count_held(items: [Int?], window: Window, position: Int, start: Int, end: Int) -> Int {
  range_list(start, end).count(other => window.holds(items, position, other))
}

proof fn counting_back(items: [Int?], window: Window, limit: Int, position: Int, start: Int) {
  require 0 <= start <= position + 1 <= items.size, limit >= 0
  require every other in 0..position + 1 {
    window.reaches(items, position, other)
      == (count_readings(items[other + 1..position + 1]) < limit)
  }

  decreases position + 1 - start
  claim count_held(items, window, position, start, position + 1)
    == min(limit, count_readings(items[start..position + 1]))

  if start <= position {
    counting_back(items, window, limit, position, start + 1)
    range_list_join(start, start + 1, position + 1)
  }
}

proof fn counting_ahead(items: [Int?], window: Window, limit: Int, position: Int, end: Int) {
  require 0 <= position < end <= items.size, limit >= 0
  require every other in position + 1..items.size {
    window.reaches(items, position, other)
      == (count_readings(items[position + 1..other + 1]) <= limit)
  }

  decreases end
  claim count_held(items, window, position, position + 1, end)
    == min(limit, count_readings(items[position + 1..end]))

  if end > position + 1 { counting_ahead(items, window, limit, position, end - 1) }
}

// These make the real calls, and claim the one answer at each position, so that a call can be
// compared with another, or with a feed.

fn list_medians(items: [Int?], window: Window, before: fn(Int, Int) -> Bool) -> List<Int?>
    fails Problem {
  claim if succeeds { result.size == items.size }
  claim every position in 0..items.size {
    if succeeds and is_order(items, before) {
      result[position] == answers.median_at(position, items, window, before)
    }
  } by {
    answers.has_one_median(position, items, window, before)
  }

  rolling.medians(items, window, before)
}

fn list_verdicts(
  items: [Int?],
  window: Window,
  usual: UsualRange,
  before: fn(Int, Int) -> Bool,
  is_far: fn(Int, Int, Int) -> Bool,
) -> List<Verdict?> fails Problem {
  claim if window.fits(items.size) and is_order(items, before) { succeeds }
  claim if succeeds { result.size == items.size }
  claim every view: View<Int> {
    if succeeds and is_order(items, before) and view.shows(items, window, before) {
      result[view.position] == view.verdict(usual, before, is_far)
    }
  } by {
    answers.has_one_verdict(
      result[view.position],
      view.position,
      items,
      window,
      usual,
      before,
      is_far,
    )
    view.gives_the_verdict(items, window, usual, before, is_far)
  }

  rolling.flag_outliers(items, window, usual, before, is_far)
}

fn list_cleaned(
  items: [Int?],
  window: Window,
  usual: UsualRange,
  before: fn(Int, Int) -> Bool,
  is_far: fn(Int, Int, Int) -> Bool,
  longest_gap: GapLength,
) -> List<Int?> fails Problem {
  claim if window.fits(items.size) and is_order(items, before) { succeeds }
  claim if succeeds { result.size == items.size }
  claim every position, item in items {
    if succeeds and is_order(items, before) and item is not none {
      result[position] == answers.cleaned_at(position, items, window, usual, before, is_far)
    }
  } by {
    answers.has_one_cleaning(result[position], position, items, window, usual, before, is_far)
  }

  claim every position, item in items {
    if succeeds and is_order(items, before) and item is none {
      result[position] == answers.filled_at(position, items, window, before, longest_gap)
    }
  } by {
    answers.has_one_median(position, items, window, before)
  }

  claim every view: View<Int> {
    if succeeds
        and is_order(items, before)
        and view.shows(items, window, before)
        and view.knows_its_gap(items, longest_gap) {
      result[view.position] == view.cleaned(usual, before, is_far)
    }
  } by {
    view.gives_the_cleaning(items, window, usual, before, is_far, longest_gap)
  }

  rolling.replace_outliers(items, window, usual, before, is_far, longest_gap)
}
