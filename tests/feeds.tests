// The owner's cases for feeds, and others that were worked out by hand.

import rolling { Due, Feed, Job }

fn less(a: Int, b: Int) -> Bool { a < b }

// Writes the positions as the owner does, with a dash for one that has no answer.
fn show<A: Shown>(due: [Due<A>]) -> Text {
  due.map(one => "{one.position}: {one.answer.map(answer => "{answer}") else "-"}").join(", ")
}

const spiked: List<Int?> = [20, 21, 950, none, 22, 24, 23]

test "a trailing window hands back each position with its own item" {
  var feed = Feed.trailing(3, Job.medians(less))
  expect spiked.map(item => show(feed.push(item)))
    == ["0: -", "1: -", "2: 21", "3: 21", "4: 22", "5: 24", "6: 23"]
  expect feed.finish().is_empty()
}

test "a feed that was given nothing hands back nothing" {
  expect Feed.trailing(3, Job.medians(less)).finish().is_empty()
  expect Feed.centered(3, Job.medians(less)).finish().is_empty()
}

fn is_earlier(a: Text, b: Text) -> Bool { a < b }

test "each of many sensors has its own feed of texts" {
  job = Job.medians(is_earlier)
  var feeds = Map<Text, Feed<Text, Text>>(), heard = List<Text>()
  for (sensor, word) in [("a", "fig"), ("b", "yam"), ("a", "kiwi"), ("b", "nut"), ("a", "date")] {
    edit feed = feeds.get_or_insert_by(sensor, () => Feed.centered(3, job, needing: 2))
    heard.push(show(feed.push(word)))
  }

  for _, feed in take feeds { heard.push(show(feed.finish())) }

  expect heard == ["", "", "0: fig", "0: nut", "1: fig", "2: date", "1: nut"]
}
