// What it means to stably sort some of a list's readings. Only claims use these definitions.

// Whether the comparison is one that can sort the readings: a strict weak order on them.
pub spec fn is_order<T: Exact>(items: [T?], before: fn(T, T) -> Bool) -> Bool {
  every a in 0..items.size {
    every b in 0..items.size {
      if is_lower(items, a, b, before) {
        not is_lower(items, b, a, before) and every between in 0..items.size {
          items[between] is none
            or is_lower(items, a, between, before)
            or is_lower(items, between, b, before)
        }
      }
    }
  }
}

// Whether the reading at position `a` is strictly lower than the one at `b`.
pub spec fn is_lower<T: Exact>(items: [T?], a: Int, b: Int, before: fn(T, T) -> Bool) -> Bool {
  items.get(a) is some(some(x)) and items.get(b) is some(some(y)) and before(x, y)
}

// Whether a stable sort puts the reading at `a` ahead of the one at `b`.
pub spec fn sorts_ahead<T: Exact>(items: [T?], a: Int, b: Int, before: fn(T, T) -> Bool) -> Bool {
  is_lower(items, a, b, before) or (a < b and not is_lower(items, b, a, before))
}

// Where the reading at `position` ends up if those at `members` are stably sorted.
pub spec fn sorted_place<T: Exact>(
  items: [T?],
  members: [Int],
  position: Int,
  before: fn(T, T) -> Bool,
) -> Int {
  members.count(other => sorts_ahead(items, other, position, before))
}

// Whether a stable sort of the readings at `members` puts the one at `position` at `place`. It asks
// nothing of a comparison that can't sort.
pub spec fn is_placed<T: Exact>(
  position: Int,
  place: Int,
  items: [T?],
  members: [Int],
  before: fn(T, T) -> Bool,
) -> Bool {
  not is_order(items, before) or sorted_place(items, members, position, before) == place
}

// Whether `answer` is one of the readings at `members`, and the one that belongs at `place`.
pub spec fn is_reading_at<T: Exact>(
  answer: T,
  place: Int,
  items: [T?],
  members: [Int],
  before: fn(T, T) -> Bool,
) -> Bool {
  any position in members {
    identical(items.get(position), some(some(answer)))
      and is_placed(position, place, items, members, before)
  }
}
