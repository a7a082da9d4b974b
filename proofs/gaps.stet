part of gaps

internal proof fn length_decides<T: Exact>(
  gap: Span,
  items: [T?],
  position: Int,
  longest_gap: Int,
) {
  require is_gap(gap, items), gap.start <= position < gap.end
  claim is_in_short_gap(items, position, longest_gap) == (gap.end - gap.start <= longest_gap)
}

// A gap that's too long stays so, and so does a short one that a reading has ended.
internal proof fn more_items_only_lengthen<T: Exact>(
  so_far: [T?],
  items: [T?],
  position: Int,
  longest_gap: Int,
) {
  require 0 <= position < so_far.size <= items.size, identical(so_far, items[..so_far.size])
  claim if is_in_short_gap(items, position, longest_gap) {
    is_in_short_gap(so_far, position, longest_gap)
  }

  claim if is_in_short_gap(so_far, position, longest_gap)
      and not are_missing(so_far, position, so_far.size) {
    is_in_short_gap(items, position, longest_gap)
  }
}

internal spec fn have_the_same_gaps(a: [Int?], b: [Int?]) -> Bool {
  a.size == b.size and every at in 0..a.size { (a[at] is none) == (b[at] is none) }
}

internal proof fn gaps_are_as_short(a: [Int?], b: [Int?], position: Int, longest_gap: Int) {
  require have_the_same_gaps(a, b)
  claim is_in_short_gap(a, position, longest_gap) == is_in_short_gap(b, position, longest_gap)
}
