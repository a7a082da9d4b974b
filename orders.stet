// Says how readings are ordered, given that a NaN may have got past the checks in comparisons.stet.
//
// A sort or a tree that compared a reading with a NaN could put it anywhere, and so spoil windows
// that the NaN isn't even in. But a NaN only gets through while the readings are steady, and in a
// window with no NaN, the steady readings all tie. So those are never compared by their own values.
// They stay in the order that they came, which is where a stable sort leaves readings that tie.

part proofs/orders

import ./comparisons { Change, is_first_change, is_steady_until }
import ./places { differ, has_a_place, is_order, is_order_but_for_nans, sorts_ahead }
import ./trees { Entry, are_from, is_sorted_from }

// A list is checked as a whole. So either it's steady throughout, or it has no NaN.
internal type ListOrder = as_they_came | by_value

// The order for a list, given what `find_unequal_pair` found in it.
internal fn ListOrder.given<T>(unequal: (read T, read T)?) -> ListOrder {
  if unequal is none { :as_they_came } else { :by_value }
}

// Stably sorts the positions of some readings, which start in the order that they came.
internal fn ListOrder.sort<T>(
  self,
  edit positions: List<Size>,
  items: [T?],
  before: fn(T, T) -> Bool,
) {
  proved require every position in positions {
    position < items.size and items[position] is not none
  }

  proved require positions.strictly_sorted((a, b) => a < b)
  claim is_permutation(positions, old positions)
  claim @has_sorted(positions, items, before)

  if self is :by_value {
    positions.sort_with((a, b) => is_before(items, a, b, before))
  }
}

// Compares the readings at two positions.
inline fn is_before<T>(items: [T?], a: Size, b: Size, before: fn(T, T) -> Bool) -> Bool {
  items[a] is some(x) and items[b] is some(y) and before(x, y)
}

// Whether a feed puts `later` below `earlier` in its window, given the first change in its
// readings.
//
// A feed can't take back the NaNs that came before that change. So it counts every steady reading
// as being at the level that the change left. That's true of those in a window with no NaN, since
// each ties with the next, and the last with the level.
//
// In such a window, then, this is the very order that `before` gives, and a tree that was built by
// it can be searched by `before`. In a window with a NaN, a search may end at the wrong place.
internal inline fn puts_below<T>(
  later: Entry<T>,
  earlier: Entry<T>,
  first_change: read Change<T>?,
  before: fn(T, T) -> Bool,
) -> Bool {
  change = first_change else return false
  if earlier.position >= change.position { return before(later.reading, earlier.reading) }
  later.position >= change.position and before(later.reading, change.level())
}

// The claims about sorting use these definitions.

// Whether it's the order for these items, once they've been checked.
internal spec fn ListOrder.suits<T: Exact>(self, items: [T?], before: fn(T, T) -> Bool) -> Bool {
  opaque

  match self {
    :as_they_came => is_steady_until(items, items.size, before)
    :by_value => is_order(items, before) or not is_order_but_for_nans(items, before)
  }
}

// Whether the positions are in this order, given a comparison that can sort.
internal spec fn ListOrder.has_sorted<T: Exact>(
  self,
  positions: [Size],
  items: [T?],
  before: fn(T, T) -> Bool,
) -> Bool {
  opaque

  if self is :as_they_came { return positions.strictly_sorted((a, b) => a < b) }
  not is_order(items, before) or every later in 0..positions.size {
    every earlier in 0..later {
      sorts_ahead(items, positions[earlier], positions[later], before)
    }
  }
}
