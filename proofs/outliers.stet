part of outliers

// Leaving the reading at `position` out moves each one that was above it down a place.
internal spec fn place_without<T>(sorted: SortedWindow<T>, position: Int, member: Int) -> Int {
  sorted.place(member) - Int(sorted.place(member) > sorted.place(position))
}

internal proof fn leaving_one_out<T>(
  sorted: SortedWindow<T>,
  position: Int,
  before: fn(T, T) -> Bool,
) {
  spec members = sorted.members()
  spec neighbors = neighbors_of(position, members)

  require members.has(position)

  claim neighbors.size == members.size - 1
  claim every member in members { member == position or neighbors.has(member) }
  claim if sorted.is_at(position, before) {
    every member in neighbors {
      is_placed(member, place_without(sorted, position, member), sorted.items, neighbors, before)
    }
  }

  sorted.appears_once(position)
  prove every member in neighbors {
    if sorted.is_at(position, before) {
      is_placed(member, place_without(sorted, position, member), sorted.items, neighbors, before)
    }
  } by {
    sorted.places_follow_the_sort(position, member, before)
    count_without(members, position, other => sorts_ahead(sorted.items, other, member, before))
  }
}

proof fn count_without(members: [Int], position: Int, test: fn(Int) -> Bool) {
  claim neighbors_of(position, members).count(test)
    == members.count(test) - if test(position) { members.count_of(position) } else { 0 }
}
