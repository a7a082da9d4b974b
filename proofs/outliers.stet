part of outliers

// Leaving the reading at `position` out moves each one that was above it down a place.
internal spec fn place_without<T>(sorted: SortedWindow<T>, position: Int, member: Int) -> Int {
  sorted.place(member) - Int(sorted.place(member) > sorted.place(position))
}

internal proof fn leaving_one_out<T>(
  sorted: SortedWindow<T>,
  position: Int,
  before: fn(T, T) -> Bool,
) {
  spec members = sorted.members()
  spec neighbors = neighbors_of(position, members)

  require members.has(position)

  claim neighbors.size == members.size - 1
  claim every member in members { member == position or neighbors.has(member) }
  claim if sorted.is_at(position, before) {
    every member in neighbors {
      is_placed(member, place_without(sorted, position, member), sorted.items, neighbors, before)
    }
  }

  sorted.appears_once(position)
  leaves_one_fewer(members, position)
  prove sorted.has_just(neighbors, position)
  sorted.slots_give_places(neighbors, position, before)
  prove every member in neighbors {
    if sorted.is_at(position, before) {
      is_placed(member, place_without(sorted, position, member), sorted.items, neighbors, before)
    }
  } by {
    sorted.places_follow_the_slots(position, member)
    count_without(members, position, other => sorted.is_under(other, member))
  }
}

proof fn leaves_one_fewer(members: [Int], position: Int) {
  claim neighbors_of(position, members).size == members.size - members.count_of(position)
}

proof fn count_without(members: [Int], position: Int, test: fn(Int) -> Bool) {
  claim neighbors_of(position, members).count(test)
    == members.count(test) - if test(position) { members.count_of(position) } else { 0 }
}

// The low end of a usual range is never placed above the high end.
internal proof fn ends_are_in_order(usual: UsualRange, size: Int) {
  spec (low, high) = (usual.low, usual.high)
  spec (bottom, top) = (low.place(size, :floor), high.place(size, :ceiling))
  spec steps = max(size - 1, 0)

  claim bottom <= top

  prove bottom * low.denominator <= steps * low.numerator
}
