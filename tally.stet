// A set of small numbers, called slots, that can find its nth smallest member and count the members
// below a slot. Those, adding and removing each take time in proportion to log(capacity).

part proofs/tally

// The counts form a complete binary tree. Node 1 is the root, the children of node n are at 2n and
// 2n + 1, and slot s is the leaf at width + s. Each node counts the members in the leaves under it.
pub type Tally { width: Int, counts: List<Int> }
  claim @width >= 1 and is_power_of_two(@width) and @counts.size == 2 * @width
  claim every leaf in @width..@counts.size { 0 <= @counts[leaf] <= 1 }
  claim every node in 1..@width { adds_up(@counts, node) }

// For each slot that there's room for, 1 if it's a member and 0 if it isn't.
pub spec fn Tally.flags(self) -> [Int] { @counts[@width..] }

// An empty tally with room for the slots in 0..capacity.
pub fn Tally.new(capacity: Size) -> Tally {
  claim result.flags().size >= capacity and every flag in result.flags() { flag == 0 }

  var width = 1
  while width < capacity { width *= 2 }

  Tally { width, counts: List.filled(2 * width, 0) }
}

pub fn Tally.size(self) -> Int {
  claim result == @flags().sum()

  proof levels_have_one_sum(@counts, @width, @width)
  @counts[1]
}

pub fn Tally.add(edit self, slot: Int) {
  require 0 <= slot < @width and @counts[@width + slot] == 0
  claim never panics
  claim @flags() == (old self).flags().with_item_at(slot, 1)

  @adjust(slot, 1)
}

pub fn Tally.remove(edit self, slot: Int) {
  require 0 <= slot < @width and @counts[@width + slot] == 1
  claim never panics
  claim @flags() == (old self).flags().with_item_at(slot, 0)

  @adjust(slot, -1)
}

fn Tally.adjust(edit self, slot: Int, change: Int) {
  proved require 0 <= slot < @width and 0 <= @flags()[slot] + change <= 1
  claim never panics
  claim @flags() == (old self).flags().with_item_at(slot, (old self).flags()[slot] + change)

  proof counts_are_small(self)
  var node = @width + slot
  while node >= 1 {
    invariant every higher in 1..node + 1 { @counts[higher] == (old @counts)[higher] }

    // Only the first node is a leaf, so no other flag changes.
    invariant @counts.size == 2 * @width and (node == @width + slot or 0 <= node < @width)
    invariant every leaf in @width..@counts.size {
      @counts[leaf]
        == (old @counts)[leaf] + if leaf == @width + slot and node != leaf { change } else { 0 }
    }

    invariant every parent in 1..@width {
      @counts[parent] + (if parent == node { change } else { 0 })
        == @counts[2 * parent] + @counts[2 * parent + 1]
    }

    @counts[node] += change
    node /= 2
  }
}

pub fn Tally.count_below(self, slot: Int) -> Int {
  require 0 <= slot < @width
  claim never panics
  claim result == @flags()[..slot].sum()

  proof counts_are_small(self)
  var node = @width + slot, count = 0
  spec var level = @width  // The first node that's as deep as `node`.
  while node > 1 {
    invariant is_power_of_two(level) and 1 <= level <= node < 2 * level and level <= @width
    invariant 0 <= count <= @width
    invariant count + @counts[level..node].sum() == @counts[@width..@width + slot].sum()

    proof children_have_same_sum(@counts, @width, level / 2, node / 2)

    // A right child, which is odd, has its sibling's members below it.
    count += (node % 2) * @counts[node - 1]
    node /= 2
    spec level = level / 2
  }

  count
}

// The member that has `place` members below it.
pub fn Tally.member_at(self, place: Int) -> Int {
  require 0 <= place < @size()
  claim never panics
  claim @flags().get(result) == 1 and @flags()[..result].sum() == place

  var node = 1, to_skip = place
  spec var level = 1  // The first node that's as deep as `node`.
  while node < @width {
    invariant is_power_of_two(level) and 1 <= level <= node < 2 * level and level <= @width
    invariant 0 <= to_skip < @counts[node] and to_skip + @counts[level..node].sum() == place

    proof powers_are_apart(level, @width)
    proof children_have_same_sum(@counts, @width, level, node)

    // Each turn is as likely as the other, so arithmetic is faster here than a branch.
    on_left = @counts[2 * node]
    goes_right = Int(to_skip >= on_left)
    to_skip -= goes_right * on_left
    node = 2 * node + goes_right
    spec level = 2 * level
  }

  proof powers_are_apart(level, @width)
  node - @width
}
