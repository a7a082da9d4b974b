// Finds the median, any quantile or an item's own rank within every sliding window of a list.
//
// Each function takes the items, where none is a missing reading, a window, and a comparison such
// as `(a, b) => a < b`. It returns one answer for each position, which is none if that position's
// window has too few readings.

pub module

import ./sorted_window { SortedWindow }
import ./windows

pub type Count = windows.Count
pub type Window = windows.Window

// The middle reading of each window, or the lower of the two in the middle.
pub fn medians<T: Copy + Owned>(items: [T?], window: Window, before: fn(T, T) -> Bool) -> List<T?> {
  var sorted = SortedWindow.new(window.lay_along(items)), answers = List<T?>()
  for position in 0..items.size {
    sorted.slide_to(position, items, before)
    if sorted.size() < window.min_readings {
      answers.push(none)
    } else {
      answers.push(sorted.reading_at((sorted.size() - 1) / 2, items))
    }
  }

  answers
}
