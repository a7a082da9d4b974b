import rolling { Feed, Job, Window }
import ./any_feed { AnyFeed }
import ./helpers { less }

test "one wild reading doesn't move the median" {
  readings: List<Int?> = [20, 21, 950, 22, 21]
  expect rolling.medians(readings, Window.trailing(3), less) == [none, none, 21, 22, 22]
  expect rolling.medians(readings, Window.centered(3), less) == [none, 21, 22, 22, none]
}

test "a missing reading doesn't count toward the size or the minimum" {
  readings: List<Int?> = [5, none, 1, none, none, 9, 7]
  expect rolling.medians(readings, Window.trailing(3), less) == [none, none, none, none, none, 5, 7]
  expect rolling.medians(readings, Window.trailing(3).needing(2), less)
    == [none, none, 1, 1, 1, 5, 7]
}

test "a window that needs more readings than its size never answers, in a list or a feed" {
  readings: List<Int?> = [1, 2, 3, 4, 5]
  no_answers = List<Int?>.filled(5, none)
  expect rolling.medians(readings, Window.trailing(3).needing(4), less) == no_answers

  feed = AnyFeed.by_count(Feed.trailing(3, Job.medians(less), needing: 4))
  expect feed.play(readings).answers() == no_answers
}

test "a list with no readings has no answers" {
  window = Window.centered(3).needing(1)
  expect rolling.medians(List<Int?>(), window, less) == []
  expect rolling.medians(List<Int?>.filled(2, none), window, less) == [none, none]
}

test "items that tie stay in the list's order" {
  words: List<Text?> = ["one", "two", "six", "ten", "a"]
  expect rolling.medians(words, Window.trailing(3), (a, b) => a.size < b.size)
    == [none, none, "two", "six", "six"]
}

test "a list with no gaps is wrapped by some" {
  values: List<Int> = [3, 1, 2]
  expect rolling.medians(values.map(value => some(value)), Window.trailing(3), less)[2] == 2
}

// The answers borrow the line, so they outlive the list of words.
fn middle_words(line: Str) -> List<Str?> {
  words: List<Str?> = line.words().map(word => some(word))
  rolling.medians(words, Window.trailing(3), (a, b) => a < b)
}

test "items may borrow, as the words of a line do" {
  expect middle_words("fig date plum kiwi") == [none, none, "fig", "kiwi"]
}
