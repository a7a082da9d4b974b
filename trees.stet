// Keeps a feed's window in stably sorted order, in a balanced tree. A feed can't sort a batch as a
// list does, since it hasn't got the readings that are still to come.
//
// Only counts and marks decide the tree's shape and which reading leaves next. So a faulty
// comparison can put readings in the wrong order, but can't strand one or slow the tree down.

part proofs/trees

import ./places { can_sort, sorts_ahead }

// Says how far along a feed an item is: its time in microseconds, or the number of readings up to
// and including it. A feed's marks never go down.
internal type Mark = Int where -(1 << 59) <= it <= 1 << 59

internal data Entry<T> { position: Size, mark: Mark, reading: T }

internal type Tree<T> = empty | node(Node<T>)

// `size` and `oldest_mark` cover the node's own entry and both of its sides.
type Node<T> { left: Tree<T>, entry: Entry<T>, right: Tree<T>, size: Size, oldest_mark: Mark }
  claim @size == @left.size() + 1 + @right.size()
  claim @oldest_mark == min(@entry.mark, min(@left.oldest_mark(), @right.oldest_mark()))
  // So a path from the top is only as long as the logarithm of the size.
  claim in_balance(@left.size(), @right.size())

// The entries in order of place.
internal spec fn Tree.entries(self) -> [Entry<T>] {
  claim result.size == @size()

  :node(node) = self else return []
  node.left.entries() + [node.entry] + node.right.entries()
}

// Whether the entries are readings from these items, in stably sorted order if there is one.
internal spec fn is_sorted_from<T>(
  entries: [Entry<T>],
  items: [T?],
  before: fn(T, T) -> Bool,
) -> Bool {
  are_from(entries, items)
    and (not can_sort(items, positions_of(entries), before) or every later in 0..entries.size {
      every earlier in 0..later {
        sorts_ahead(items, entries[earlier].position, entries[later].position, before)
      }
    })
}

internal spec fn are_from<T>(entries: [Entry<T>], items: [T?]) -> Bool {
  every entry in entries {
    identical(items.get(entry.position), some(some(entry.reading)))
  }
}

internal spec fn positions_of<T>(entries: [Entry<T>]) -> [Int] {
  entries.map(entry => Int(entry.position))
}

internal spec fn times_held<T>(entries: [Entry<T>], position: Int) -> Int {
  entries.count(entry => entry.position == position)
}

// Whether neither of two sides, of these sizes, outweighs the other.
spec fn in_balance(left: Int, right: Int) -> Bool {
  left + 1 <= 3 * (right + 1) and right + 1 <= 3 * (left + 1)
}

internal fn Tree.size(self) -> Size {
  match self {
    :empty => 0
    :node(node) => node.size
  }
}

// The lowest mark in the tree. An empty tree's is above every mark.
internal fn Tree.oldest_mark(self) -> Int {
  match self {
    :empty => 1 << 60
    :node(node) => node.oldest_mark
  }
}

// The reading at `place` in the sorted window, counting from 0.
internal fn Tree.reading_at(self, place: Int) -> read T {
  proved require 0 <= place < @size()
  claim identical(result, @entries()[place].reading)

  :node(node) = self else panic("the place is inside the tree")
  own = node.left.size()
  if place < own { return node.left.reading_at(place) }
  if place > own { return node.right.reading_at(place - own - 1) }
  node.entry.reading
}

// The place of `reading`, which came at `position` and is in the tree. This compares readings,
// though `with_newest` compared entries, and `orders.puts_below` says why the two agree in a window
// with no NaN. Where they don't, the search may go astray, and the answer is then the place where
// it ended.
internal fn Tree.place_of(self, position: Size, reading: T, before: fn(T, T) -> Bool) -> Int {
  proved require @size() > 0
  claim 0 <= result < @size()
  claim every place in 0..@size() {
    if belongs_at(place, position, reading, @entries(), before) { result == place }
  }

  :node(node) = self else panic("the reading is in the tree")
  own = node.left.size()
  proof belongs_on_one_side(node, position, reading, before)
  if position == node.entry.position { return own }

  // Of readings that tie, the earlier is lower.
  is_lower = if position < node.entry.position {
    not before(node.entry.reading, reading)
  } else {
    before(reading, node.entry.reading)
  }

  if is_lower {
    if node.left is :empty { own } else { node.left.place_of(position, reading, before) }
  } else {
    if node.right is :empty {
      own
    } else {
      own + 1 + node.right.place_of(position, reading, before)
    }
  }
}

// Adds an entry that's newer than all the others, so it goes after any that it ties with.
internal fn Tree.with_newest(
  take self,
  take newest: Entry<T>,
  goes_below: fn(Entry<T>, Entry<T>) -> Bool,
) -> Tree<T> {
  require @size() < 1 << 56
  claim result.size() == (old self).size() + 1
  claim is_added_at(
    (old self).place_for(old newest, goes_below),
    old newest,
    (old self).entries(),
    result.entries(),
    goes_below,
  )

  // A caller's proof can't name that place, since it can't pass the same closure twice.
  claim any place in 0..=(old self).size() {
    is_added_at(place, old newest, (old self).entries(), result.entries(), goes_below)
  }

  :node(node) = take self else return join(:empty, newest, :empty)
  Node { left, entry, right, .. } = take node
  if goes_below(newest, entry) {
    balance(left.with_newest(newest, goes_below), entry, right)
  } else {
    balance(left, entry, right.with_newest(newest, goes_below))
  }
}

// Removes one of the entries that have the oldest mark.
internal fn Tree.without_oldest(take self) -> Tree<T> {
  spec place = (old self).place_of_oldest()

  proved require @size() > 0
  claim result.size() == (old self).size() - 1
  claim identical(
    result.entries(),
    (old self).entries()[..place] + (old self).entries()[place + 1..],
  )

  :node(node) = take self else panic("there's an entry to remove")
  Node { left, entry, right, oldest_mark, .. } = take node
  if left.oldest_mark() == oldest_mark { return balance(left.without_oldest(), entry, right) }
  if right.oldest_mark() == oldest_mark { return balance(left, entry, right.without_oldest()) }
  if right is :empty { return left }

  (next, rest) = right.split_first()
  balance(left, next, rest)
}

// The entry at place 0, and a tree of the others.
fn Tree.split_first(take self) -> (Entry<T>, Tree<T>) {
  proved require @size() > 0
  claim result.1.size() == (old self).size() - 1
  claim identical([result.0] + result.1.entries(), (old self).entries())

  :node(node) = take self else panic("there's a first entry")
  Node { left, entry, right, .. } = take node
  if left is :empty { return (entry, right) }

  (first, rest) = left.split_first()
  (first, balance(rest, entry, right))
}

// Neither side of a node may weigh more than three times the other. With that limit, and the 2 in
// the rotations below, one rotation makes up for any one entry that's added or removed.
fn Tree.outweighs(self, other: Tree<T>) -> Bool { @weight() > 3 * other.weight() }

fn Tree.weight(self) -> Int { @size() + 1 }

// Joins two sides that were in balance until one of them gained or lost an entry.
fn balance<T>(take left: Tree<T>, take entry: Entry<T>, take right: Tree<T>) -> Tree<T> {
  proved require left.size() + right.size() < 1 << 56
  proved require nearly_in_balance(left.size(), right.size())
  claim is_joined(result, old left, old entry, old right)

  if right.outweighs(left) { return rotate_left(left, entry, right) }
  if left.outweighs(right) { return rotate_right(left, entry, right) }
  join(left, entry, right)
}

fn rotate_left<T>(take left: Tree<T>, take entry: Entry<T>, take right: Tree<T>) -> Tree<T> {
  proved require left.size() + right.size() < 1 << 56
  proved require nearly_in_balance(left.size(), right.size()) and right.outweighs(left)
  claim is_joined(result, old left, old entry, old right)

  :node(heavy) = take right else panic("the heavier side isn't empty")
  Node { left: inner, entry: top, right: outer, .. } = take heavy
  if inner.weight() < 2 * outer.weight() { return join(join(left, entry, inner), top, outer) }

  :node(middle) = take inner else panic("the heavier side isn't empty")
  Node { left: lower, entry: center, right: higher, .. } = take middle
  join(join(left, entry, lower), center, join(higher, top, outer))
}

fn rotate_right<T>(take left: Tree<T>, take entry: Entry<T>, take right: Tree<T>) -> Tree<T> {
  proved require left.size() + right.size() < 1 << 56
  proved require nearly_in_balance(left.size(), right.size()) and left.outweighs(right)
  claim is_joined(result, old left, old entry, old right)

  :node(heavy) = take left else panic("the heavier side isn't empty")
  Node { left: outer, entry: top, right: inner, .. } = take heavy
  if inner.weight() < 2 * outer.weight() { return join(outer, top, join(inner, entry, right)) }

  :node(middle) = take inner else panic("the heavier side isn't empty")
  Node { left: lower, entry: center, right: higher, .. } = take middle
  join(join(outer, top, lower), center, join(higher, entry, right))
}

fn join<T>(take left: Tree<T>, take entry: Entry<T>, take right: Tree<T>) -> Tree<T> {
  proved require left.size() + right.size() < 1 << 56
  proved require in_balance(left.size(), right.size())
  claim is_joined(result, old left, old entry, old right)

  size = left.size() + 1 + right.size()
  oldest_mark = min(Int(entry.mark), min(left.oldest_mark(), right.oldest_mark()))
  :node(Node { left, entry, right, size, oldest_mark })
}
