part of trees

spec fn nearly_in_balance(left: Int, right: Int) -> Bool {
  in_balance(left - 1, right)
    or in_balance(left + 1, right)
    or in_balance(left, right - 1)
    or in_balance(left, right + 1)
}

spec fn is_joined<T>(tree: Tree<T>, left: Tree<T>, entry: Entry<T>, right: Tree<T>) -> Bool {
  tree.size() == left.size() + 1 + right.size()
    and identical(tree.entries(), left.entries() + [entry] + right.entries())
}

// Whether the entry at `place` is from `position`, and the comparison agrees that it goes there.
internal spec fn belongs_at<T>(
  place: Int,
  position: Int,
  reading: T,
  entries: [Entry<T>],
  before: fn(T, T) -> Bool,
) -> Bool {
  every at, entry in entries {
    (entry.position == position) == (at == place)
      and (at == place
        or (place < at)
          == if position < entry.position {
            not before(entry.reading, reading)
          } else {
            before(reading, entry.reading)
          })
  }
}

proof fn belongs_on_one_side<T>(
  node: Node<T>,
  position: Int,
  reading: T,
  before: fn(T, T) -> Bool,
) {
  spec own = node.left.size()
  spec entries = node.left.entries() + [node.entry] + node.right.entries()

  claim every place in 0..node.size {
    if belongs_at(place, position, reading, entries, before) {
      (place >= own or belongs_at(place, position, reading, node.left.entries(), before))
        and (place <= own
          or belongs_at(place - own - 1, position, reading, node.right.entries(), before))
        and identical(entries[own], node.entry)
    }
  }
}

// Whether `longer` is the entries with `newest` at `place`, where the two beside it agree that it
// goes.
internal spec fn is_added_at<T>(
  place: Int,
  newest: Entry<T>,
  entries: [Entry<T>],
  longer: [Entry<T>],
  goes_below: fn(Entry<T>, Entry<T>) -> Bool,
) -> Bool {
  0 <= place <= entries.size
    and identical(longer, entries[..place] + [newest] + entries[place..])
    and (place == 0 or not goes_below(newest, entries[place - 1]))
    and (place == entries.size or goes_below(newest, entries[place]))
}

// Where `with_newest` puts an entry.
internal spec fn Tree.place_for(
  self,
  newest: Entry<T>,
  goes_below: fn(Entry<T>, Entry<T>) -> Bool,
) -> Int {
  claim 0 <= result <= @size()
  claim result == 0 or not goes_below(newest, @entries()[result - 1])
  claim result == @size() or goes_below(newest, @entries()[result])

  :node(node) = self else return 0
  if goes_below(newest, node.entry) { return node.left.place_for(newest, goes_below) }
  node.left.size() + 1 + node.right.place_for(newest, goes_below)
}

// The place of the entry that `without_oldest` removes.
internal spec fn Tree.place_of_oldest(self) -> Int {
  claim @size() == 0 or (0 <= result < @size() and @entries()[result].mark == @oldest_mark())

  :node(node) = self else return 0
  if node.left.oldest_mark() == node.oldest_mark { return node.left.place_of_oldest() }
  if node.right.oldest_mark() != node.oldest_mark { return node.left.size() }
  node.left.size() + 1 + node.right.place_of_oldest()
}

internal proof fn Tree.none_is_older(self) {
  claim every entry in @entries() { entry.mark >= @oldest_mark() }

  if self is :node(node) {
    node.left.none_is_older()
    node.right.none_is_older()
  }
}

internal proof fn stays_sorted<T>(
  entries: [Entry<T>],
  so_far: [T?],
  items: [T?],
  before: fn(T, T) -> Bool,
) {
  require so_far.size <= items.size, identical(so_far, items[..so_far.size])
  require is_sorted_from(entries, so_far, before)
  claim is_sorted_from(entries, items, before)

  places.can_sort_so_far(so_far, items, positions_of(entries), before)
}
