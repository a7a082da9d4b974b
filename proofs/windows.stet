part of windows

internal proof fn members_appear_once<T>(items: [T?], window: Window, position: Int) {
  claim every other in 0..items.size {
    window.members(items, position).count_of(other) == Int(window.holds(items, position, other))
  }
}
