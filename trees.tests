import random

fn Tree.is_balanced(self) -> Bool {
  :node(node) = self else return true
  (left, right) = (node.left.size() + 1, node.right.size() + 1)
  max(left, right) <= 3 * min(left, right) and node.left.is_balanced() and node.right.is_balanced()
}

// Each reading is a level and its position, and only the level is compared.
fn is_lower(a: (Int, Int), b: (Int, Int)) -> Bool { a.0 < b.0 }

type Signal = random | rising | falling | steady

test "a tree agrees with a sorted list, and stays balanced" (seed: u64, signal: Signal) {
  var rng = random.new(seed), tree = Tree<(Int, Int)>.empty, window = List<(Int, Int)>()
  for position in 0..150 {
    level = match signal {
      :random => rng.below(20)
      :rising => position
      :falling => -position
      :steady => 7
    }

    entry = Entry { position, mark: position, reading: (level, position) }
    tree = tree.with_newest(entry, (a, b) => is_lower(a.reading, b.reading))
    window.push((level, position))
    for _ in 0..if rng.below(20) == 0 { rng.below(window.size + 1) } else { 0 } {
      expect tree.oldest_mark() == window.remove(0).1
      tree = tree.without_oldest()
    }

    expect tree.is_balanced() and tree.size() == window.size
    for place, reading in window.sorted() {
      expect tree.reading_at(place) == reading
      expect tree.place_of(reading.1, reading, is_lower) == place
    }
  }
}

test "readings leave in order, even if the comparison answers at random" (seed: u64) {
  var rng = random.new(seed), tree = Tree<Int>.empty
  for position in 0..100 {
    entry = Entry { position, mark: position, reading: position }
    tree = tree.with_newest(entry, (_, _) => rng.below(2) == 0)
    if position >= 30 { tree = tree.without_oldest() }

    held = List.filled_by(tree.size(), place => copy tree.reading_at(place))
    expect held.sorted() == List.filled_by(held.size, at => max(position - 29, 0) + at)
    expect 0 <= tree.place_of(position, position, (_, _) => rng.below(2) == 0) < tree.size()
    expect tree.is_balanced()
  }
}
