test "members are found by their place" {
  var tally = Tally.new(10)
  for slot in [9, 0, 4, 7] { tally.add(slot) }
  tally.remove(4)
  expect tally.size() == 3
  expect [tally.member_at(0), tally.member_at(1), tally.member_at(2)] == [0, 7, 9]
  expect tally.count_below(7) == 1 and tally.count_below(8) == 2
}

test "a tally with no room is empty" { expect Tally.new(0).size() == 0 }

type Capacity = Int where 1 <= it <= 70

test "it agrees with a sorted list" (capacity: Capacity, picks: List<u8>) {
  var tally = Tally.new(capacity), members = List<Int>()
  for pick in picks {
    slot = Int(pick) % capacity
    if members.find(slot) is some(at) {
      tally.remove(slot)
      _ = members.remove(at)
    } else {
      tally.add(slot)
      members.push(slot)
      members.sort()
    }

    expect tally.size() == members.size
    expect tally.count_below(slot) == members.count(member => member < slot)
    for place, member in members { expect tally.member_at(place) == member }
  }
}
