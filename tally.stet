// A set of small numbers, called slots, that can find its nth smallest member and count the members
// below a slot. Those, adding and removing each take time in proportion to log(capacity).

// The counts form a complete binary tree. Node 1 is the root, node n has the children 2n and 2n +
// 1, and slot s is the leaf at width + s. Each node counts the members among the leaves under it.
pub type Tally { width: Int, counts: List<Int> }

// An empty tally with room for the slots in 0..capacity.
pub fn Tally.new(capacity: Size) -> Tally {
  var width = 1
  while width < capacity { width *= 2 }
  Tally { width, counts: List.filled(2 * width, 0) }
}

pub fn Tally.size(self) -> Int { @counts[1] }

// Adds a slot that isn't a member.
pub fn Tally.add(edit self, slot: Int) { @adjust(slot, 1) }

// Removes a slot that is a member.
pub fn Tally.remove(edit self, slot: Int) { @adjust(slot, -1) }

fn Tally.adjust(edit self, slot: Int, change: Int) {
  var node = @width + slot
  while node >= 1 {
    @counts[node] += change
    node /= 2
  }
}

pub fn Tally.count_below(self, slot: Int) -> Int {
  var node = @width + slot, count = 0
  while node > 1 {
    // A right child, which is odd, has its sibling's members below it.
    count += (node % 2) * @counts[node - 1]
    node /= 2
  }

  count
}

// The member that has `place` members below it.
pub fn Tally.member_at(self, place: Int) -> Int {
  var node = 1, to_skip = place
  while node < @width {
    // Each turn is as likely as the other, so arithmetic is faster here than a branch.
    on_left = @counts[2 * node]
    goes_right = Int(to_skip >= on_left)
    to_skip -= goes_right * on_left
    node = 2 * node + goes_right
  }

  node - @width
}
