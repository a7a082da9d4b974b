// The rules that a user relies on for feeds.

part of proved

import ./jobs { is_lower_in }
import ./rolling { Feed, Job }

// A table can stand for any `is_far`.
fn is_far_in(reading: Int, low: Int, high: Int, far: Set<(Int, Int, Int)>) -> Bool {
  far.has((reading, low, high))
}

// A generic function is proved for the types and functions that it's called with.
pub fn clean_with_any_comparison(
  items: [Int?],
  size: Count,
  lower: Set<(Int, Int)>,
  far: Set<(Int, Int, Int)>,
  usual: UsualRange,
) fails rolling.Problem {
  var feed = Feed.centered(
    size,
    Job.replace_outliers(usual, is_lower_in(_, _, lower), is_far_in(_, _, _, far)),
  )
  for item in items { _ = feed.push(item) }
  _ = feed.finish()
}
