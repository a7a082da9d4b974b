// What it means to stably sort some of a list's readings. Only claims use these definitions.

part proofs/places

// Whether the comparison is one that can sort the readings: a strict weak order on them.
pub spec fn is_order<T: Exact>(items: [T?], before: fn(T, T) -> Bool) -> Bool {
  every a in 0..items.size {
    every b in 0..items.size {
      if is_lower(items, a, b, before) {
        not is_lower(items, b, a, before) and every between in 0..items.size {
          items[between] is none
            or is_lower(items, a, between, before)
            or is_lower(items, between, b, before)
        }
      }
    }
  }
}

// Whether it would be an order without the NaNs, which are the readings that tie with every other.
pub spec fn is_order_but_for_nans<T: Exact>(items: [T?], before: fn(T, T) -> Bool) -> Bool {
  every a in 0..items.size {
    (has_a_place(items, a, before) or ties_with_all(items, a, before))
      and every b in 0..items.size {
        not (is_lower(items, a, b, before) and is_lower(items, b, a, before))
      }
  }
}

// Whether any reading at `position` is, unlike a NaN, above the lower or below the higher of every
// two that differ.
pub spec fn has_a_place<T: Exact>(items: [T?], position: Int, before: fn(T, T) -> Bool) -> Bool {
  items.get(position) is not some(some(_)) or every a in 0..items.size {
    every b in 0..items.size {
      if is_lower(items, a, b, before) {
        is_lower(items, a, position, before) or is_lower(items, position, b, before)
      }
    }
  }
}

// Whether the readings at `members` have to be sorted rightly. NaNs elsewhere are no excuse.
pub spec fn can_sort<T: Exact>(items: [T?], members: [Int], before: fn(T, T) -> Bool) -> Bool {
  is_order(items, before) or is_clear_of_nans(items, members, before)
}

pub spec fn is_clear_of_nans<T: Exact>(
  items: [T?],
  members: [Int],
  before: fn(T, T) -> Bool,
) -> Bool {
  opaque

  is_order_but_for_nans(items, before)
    and every member in members { has_a_place(items, member, before) }
}

// Whether there's a reading at `position` that, like a NaN, is neither below nor above any other.
pub spec fn ties_with_all<T: Exact>(items: [T?], position: Int, before: fn(T, T) -> Bool) -> Bool {
  items.get(position) is some(some(_))
    and every other in 0..items.size { not differ(items, position, other, before) }
}

pub spec fn differ<T: Exact>(items: [T?], a: Int, b: Int, before: fn(T, T) -> Bool) -> Bool {
  is_lower(items, a, b, before) or is_lower(items, b, a, before)
}

// Whether the reading at position `a` is strictly lower than the one at `b`.
pub spec fn is_lower<T: Exact>(items: [T?], a: Int, b: Int, before: fn(T, T) -> Bool) -> Bool {
  items.get(a) is some(some(x)) and items.get(b) is some(some(y)) and before(x, y)
}

// Whether a stable sort puts the reading at `a` ahead of the one at `b`.
pub spec fn sorts_ahead<T: Exact>(items: [T?], a: Int, b: Int, before: fn(T, T) -> Bool) -> Bool {
  is_lower(items, a, b, before) or (a < b and not is_lower(items, b, a, before))
}

// Where the reading at `position` ends up if those at `members` are stably sorted.
pub spec fn sorted_place<T: Exact>(
  items: [T?],
  members: [Int],
  position: Int,
  before: fn(T, T) -> Bool,
) -> Int {
  members.count(other => sorts_ahead(items, other, position, before))
}

// Whether a stable sort of the readings at `members` puts the one at `position` at `place`. It asks
// nothing of a comparison that can't sort them.
pub spec fn is_placed<T: Exact>(
  position: Int,
  place: Int,
  items: [T?],
  members: [Int],
  before: fn(T, T) -> Bool,
) -> Bool {
  not can_sort(items, members, before) or sorted_place(items, members, position, before) == place
}

// Whether `answer` is one of the readings at `members`, and the one that belongs at `place`.
pub spec fn is_reading_at<T: Exact>(
  answer: T,
  place: Int,
  items: [T?],
  members: [Int],
  before: fn(T, T) -> Bool,
) -> Bool {
  any position in members {
    identical(items.get(position), some(some(answer)))
      and is_placed(position, place, items, members, before)
  }
}
