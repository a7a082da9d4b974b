part of tally

spec fn is_power_of_two(n: Int) -> Bool {
  n == 1 or (n > 1 and n % 2 == 0 and is_power_of_two(n / 2))
}

spec fn adds_up(counts: [Int], node: Int) -> Bool {
  0 <= node
    and 2 * node + 1 < counts.size
    and counts[node] == counts[2 * node] + counts[2 * node + 1]
}

proof fn powers_are_apart(small: Int, large: Int) {
  require is_power_of_two(small), is_power_of_two(large)
  claim if small < large { 2 * small <= large }

  if small > 1 and large > 1 { powers_are_apart(small / 2, large / 2) }
}

// A run of nodes counts as many members as their children do.
proof fn children_have_same_sum(counts: [Int], width: Int, from: Int, to: Int) {
  require counts.size == 2 * width, 1 <= from <= to <= width
  require every node in 1..width { adds_up(counts, node) }
  decreases to - from
  claim counts[from..to].sum() == counts[2 * from..2 * to].sum()

  if from < to { children_have_same_sum(counts, width, from, to - 1) }
}

// No count is near overflowing, since none is more than the number of slots.
proof fn counts_are_small(tally: Tally) {
  claim every node in 1..tally.counts.size { 0 <= tally.counts[node] <= tally.width }

  levels_have_one_sum(tally.counts, tally.width, tally.width)
  prove every node in 1..tally.counts.size { 0 <= tally.counts[node] } by {
    is_not_negative(tally, node)
  }

  prove every node in 1..tally.counts.size { tally.counts[node] <= tally.counts[1] } by {
    is_at_most_the_root(tally, node)
  }
}

proof fn is_not_negative(tally: Tally, node: Int) {
  require 1 <= node < tally.counts.size
  decreases tally.counts.size - node
  claim tally.counts[node] >= 0

  if node < tally.width {
    is_not_negative(tally, 2 * node)
    is_not_negative(tally, 2 * node + 1)
  }
}

proof fn is_at_most_the_root(tally: Tally, node: Int) {
  require 1 <= node < tally.counts.size
  decreases node
  claim tally.counts[node] <= tally.counts[1]

  if node > 1 {
    is_at_most_the_root(tally, node / 2)
    is_not_negative(tally, 2 * (node / 2))
    is_not_negative(tally, 2 * (node / 2) + 1)
  }
}

// Each level of the tree counts as many members as the root does.
proof fn levels_have_one_sum(counts: [Int], width: Int, level: Int) {
  require counts.size == 2 * width, 1 <= level <= width, is_power_of_two(level)
  require every node in 1..width { adds_up(counts, node) }
  claim counts[level..2 * level].sum() == counts[1]

  if level > 1 {
    levels_have_one_sum(counts, width, level / 2)
    children_have_same_sum(counts, width, level / 2, level)
  }
}
