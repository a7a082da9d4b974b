part of orders

// Two of the readings at `members`, which have all of those between them but one at `skipped`.
internal proof fn ListOrder.sorts_two<T: Exact>(
  self,
  items: [T?],
  members: [Int],
  first: Int,
  last: Int,
  skipped: Int,
  before: fn(T, T) -> Bool,
) {
  require @suits(items, before), places.can_sort(items, members, before)
  require 0 <= first < last < items.size
  require every between in first + 1..last {
    between == skipped or items[between] is none or members.has(between)
  }

  claim if self is :as_they_came {
    not differ(items, first, last, before)
  } else {
    is_order(items, before)
  }

  if self is :as_they_came {
    prove every between in first + 1..last {
      between == skipped or has_a_place(items, between, before)
    }

    comparisons.steady_readings_tie(items, items.size, first, last, skipped, before)
  }
}
