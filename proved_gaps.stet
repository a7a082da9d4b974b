// The rules that a user relies on for filling gaps.

part of proved

// Whatever the comparison, no part of an outage passes for data, and no reading goes missing.
fn outage_stays_empty(
  items: [Int?],
  window: Window,
  usual: UsualRange,
  before: fn(Int, Int) -> Bool,
  is_far: fn(Int, Int, Int) -> Bool,
  longest_gap: GapLength,
  outage: Span,
) -> List<Int?> fails Problem {
  claim if succeeds
      and outage.start + longest_gap < outage.end <= items.size
      and (every position in outage.start..outage.end { items[position] is none }) {
    every position in outage.start..outage.end { result[position] is none }
  } by {
    prove gaps.are_missing(items, outage.start, outage.end)
  }

  claim if succeeds {
    every position, item in items { item is none or result[position] is not none }
  }

  rolling.replace_outliers(items, window, usual, before, is_far, longest_gap)
}

// Each item of a short gap gets just what finding medians gives there, if its window holds three
// readings. Otherwise it stays missing.
fn short_gap_gets_its_medians(
  items: [Int?],
  window: Window,
  usual: UsualRange,
  before: fn(Int, Int) -> Bool,
  is_far: fn(Int, Int, Int) -> Bool,
  longest_gap: GapLength,
  gap: Span,
) -> (List<Int?>, List<Int?>) fails Problem {
  claim every position in gap.start..gap.end {
    if succeeds
        and is_order(items, before)
        and gaps.is_gap(gap, items)
        and gap.end - gap.start <= longest_gap {
      (cleaned, medians) = result
      cleaned[position]
        == if window.members(items, position).size >= 3 { medians[position] } else { none }
    }
  }

  (
    list_cleaned(items, window, usual, before, is_far, longest_gap),
    list_medians(items, window, before),
  )
}

// A real reading is cleaned just as it is with no filling.
fn filling_leaves_readings_alone(
  items: [Int?],
  window: Window,
  usual: UsualRange,
  before: fn(Int, Int) -> Bool,
  is_far: fn(Int, Int, Int) -> Bool,
  longest_gap: GapLength,
) -> (List<Int?>, List<Int?>) fails Problem {
  claim if succeeds and is_order(items, before) {
    (filled, unfilled) = result
    every position, item in items { item is none or filled[position] == unfilled[position] }
  }

  (
    list_cleaned(items, window, usual, before, is_far, longest_gap),
    list_cleaned(items, window, usual, before, is_far, 0),
  )
}

// This has those rules proved for tables that can stand for any comparison and any `is_far`.
pub fn fill_with_any_comparison(
  items: [Int?],
  window: Window,
  usual: UsualRange,
  lower: Set<(Int, Int)>,
  far: Set<(Int, Int, Int)>,
  longest_gap: GapLength,
  start: Size,
  end: Size,
) fails Problem {
  (before, is_far) = (is_lower_in(_, _, lower), is_far_in(_, _, _, far))
  _ = outage_stays_empty(items, window, usual, before, is_far, longest_gap, Span { start, end })
  _ = short_gap_gets_its_medians(items, window, usual, before, is_far, longest_gap, Span {
    start,
    end,
  })

  _ = filling_leaves_readings_alone(items, window, usual, before, is_far, longest_gap)
}
