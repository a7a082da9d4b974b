part of places

// What holds of a list holds of its first part, which is all that a feed has seen.

internal proof fn is_order_so_far<T: Exact>(so_far: [T?], items: [T?], before: fn(T, T) -> Bool) {
  require so_far.size <= items.size, identical(so_far, items[..so_far.size])
  claim if is_order(items, before) { is_order(so_far, before) }
}

internal proof fn nans_so_far<T: Exact>(so_far: [T?], items: [T?], before: fn(T, T) -> Bool) {
  require so_far.size <= items.size, identical(so_far, items[..so_far.size])
  claim if is_order_but_for_nans(items, before) { is_order_but_for_nans(so_far, before) }
  claim every at in 0..items.size {
    if has_a_place(items, at, before) { has_a_place(so_far, at, before) }
  }
}

internal proof fn can_sort_so_far<T: Exact>(
  so_far: [T?],
  items: [T?],
  members: [Int],
  before: fn(T, T) -> Bool,
) {
  require so_far.size <= items.size, identical(so_far, items[..so_far.size])
  claim if can_sort(items, members, before) { can_sort(so_far, members, before) }

  nans_so_far(so_far, items, before)
}

// Whatever sorts ahead of the first of two readings sorts ahead of the second, as does the first.
internal proof fn places_follow_the_order<T>(
  items: [T?],
  members: [Int],
  before: fn(T, T) -> Bool,
) {
  require is_order(items, before), every member in members { items.get(member) is some(some(_)) }
  claim every a in members {
    every b in members {
      if sorts_ahead(items, a, b, before) {
        sorted_place(items, members, a, before) < sorted_place(items, members, b, before)
      }
    }
  }
}
