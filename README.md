# rolling
This Stet package smooths and cleans a series of readings, such as a sensor's. One wild reading ruins a moving average, but the middle reading of a window barely notices it. So the package finds the median, any quantile or a reading's own rank within every sliding window of a list or a live feed. It can also flag or replace wild readings, and fill short gaps.

It works on any type that you can compare, and it never averages. Every answer is one of your items, the one that stably sorting that window would give. Read [Limits](#limits) before you rely on it.

## Smoothing and cleaning a list
Make a program, and add the package to it:

```sh
stet new cleaner tool empty
cd cleaner
stet add PATH/TO/THIS/FOLDER local/rolling
```

Put this in src/main.stet:

```stet
import local/rolling { Quantile, UsualRange, Window }

fn less(a: Int, b: Int) -> Bool { a < b }

fn is_far(reading: Int, low: Int, high: Int) -> Bool { reading < low - 5 or reading > high + 5 }

fn show(items: [Int?]) -> Text { items.map(item => item.map(n => "{n}") else "-").join(" ") }

fn main() {
  readings: List<Int?> = [20, 21, 950, none, 22, 24, 23]  // none is a missing reading.
  Console.print(show(rolling.medians(readings, Window.trailing(3), less)))

  window = Window.centered(5).needing(3)
  usual = UsualRange.between(Quantile.percent(25), Quantile.percent(75))
  Console.print(show(rolling.replace_outliers(readings, window, usual, less, is_far)))
}
```

`stet run` then prints the medians, and the readings with the 950 replaced:

```
- - 21 21 22 24 23
20 21 22 - 22 24 23
```

If your list has no gaps, pass `values.map(value => some(value))`. If it holds floats, always pass `rolling.nan_as_missing(values)`. demo/main.stet is a longer program, whose window is measured by time.

## Calls
Each call returns a list with one entry for each position. The entry is none if that position's window has too few readings, except that `replace_outliers` then keeps the item. `before(a, b)` says whether `a` is strictly lower than `b`.

| Call | Each entry is |
|-|-|
| `medians(items, window, before)` | The middle reading, or the lower of the two in the middle |
| `quantile(items, window, wanted, before, rounding = :floor)` | The reading that's `wanted` of the way up |
| `quantiles(items, window, [wanted, …], before, rounding = :floor)` | A list of those, found in one pass |
| `ranks(items, window, before)` | A `Rank { place, size }`: the reading's own place in its sorted window, counting from 0. Of readings that tie, the earlier is lower |
| `flag_outliers(items, window, usual, before, is_far = any_distance)` | `:too_low`, `:usual` or `:too_high` |
| `replace_outliers(items, window, usual, before, is_far = any_distance, longest_gap = 0)` | The item, or its neighbors' median if it would be flagged. It can also [fill short gaps](#filling-short-gaps) |

A quantile is an exact fraction, such as `Quantile.percent(95)` or `Quantile.ratio(1, 3)`. Among n sorted readings it's at place fraction × (n − 1), counting from 0. If that's between two readings, `:floor` picks the lower and `:ceiling` the higher. `:half_even` picks the nearer, or from halfway the one whose place is even.

A reading's neighbors are the other readings in its window. Its usual range runs between two of their quantiles, each rounded outward. If the reading is outside that range, `is_far(reading, low, high)` says whether it's far enough out to be flagged. Cleaning replaces a flagged reading with its neighbors' median. If two are in the middle, a reading that's too high gets the higher, and one that's too low gets the lower. Windows always hold the original readings, and never the replacements.

## Windows
| Window | Holds | Needs |
|-|-|-|
| `Window.trailing(n)` | The last n readings, up to and including the position | n |
| `Window.centered(n)` | The n readings around the position. An even n has one more before it than after | n |
| `Window.trailing_time(times, 10m)` | The readings up to and including the position that are less than 10 minutes older | 1 |
| `Window.centered_time(times, 5m)` | The readings at most 5 minutes before or after it | 1 |

A missing reading never counts. `window.needing(k)` changes how many readings it takes to give an answer. `times` has a Moment for each item, and they may tie.

## Feeds
A feed takes one item at a time. It hands back the answers that the list of its items would get, each as soon as no later item can change it.

```stet
import local/rolling { Due, Feed, Job }

fn less(a: Int, b: Int) -> Bool { a < b }

test "following a live feed" {
  var feed = Feed.centered(3, Job.medians(less))
  expect feed.push(20) == []  // Position 0 waits for one later reading.
  expect feed.push(950) == [Due { position: 0, answer: none }]  // It had too few readings.
  expect feed.push(21) == [Due { position: 1, answer: 21 }]
  expect feed.finish() == [Due { position: 2, answer: none }]
}
```

Each call above has a job of the same name, which takes the same arguments without the items and the window. A job keeps `before` and `is_far`, so pass named functions and not closures. To fix an argument, write something like `is_far(_, _, _, 5.0)`. A feed keeps its items too, so use Text and not Str, though a list may hold either.

| Feed | Its window | A position is due |
|-|-|-|
| `Feed.trailing(n, job)` | `Window.trailing(n)` | With its own item |
| `Feed.centered(n, job)` | `Window.centered(n)` | Once (n − 1) / 2 later readings have come, rounded down |
| `TimedFeed.trailing(10m, job)` | `Window.trailing_time` | With its own item |
| `TimedFeed.centered(5m, job)` | `Window.centered_time` | Once an item comes that's more than 5 minutes later. A missing one counts, so send one when a sensor falls silent |

- Add `needing: k` to change how many readings it takes to give an answer.
- `feed.push(item)`, or `feed.push(time, item)` for a TimedFeed, returns the positions that are now due, in order. Positions count from 0, and include missing items. Each comes once, so an answer of none never means "not yet".
- `feed.finish()` returns the positions that are left, as the end of a list would answer them. It uses the feed up, so pushing afterward doesn't compile.
- For many sensors, give one job to each feed in a `Map<Text, Feed<F64, Verdict>>`, and finish them with `for name, feed in take feeds`. A feed's type names its item and its answer.

## Filling short gaps
A gap is a whole run of missing items in a row, even at the start or the end. If you give cleaning a `longest_gap`, each item of a gap that's no longer than that becomes what `medians` gives at its position. A longer gap stays missing, all of it.

```stet
import local/rolling { Due, Feed, Job, Quantile, UsualRange, Window }

fn less(a: Int, b: Int) -> Bool { a < b }

fn is_far(reading: Int, low: Int, high: Int) -> Bool { reading < low - 5 or reading > high + 5 }

test "filling short gaps" {
  readings: List<Int?> = [10, 12, 11, none, none, 13, none, none, none, 14]
  usual = UsualRange.between(Quantile.percent(25), Quantile.percent(75))
  expect rolling.replace_outliers(readings, Window.trailing(3), usual, less, is_far, longest_gap: 2)
    == [10, 12, 11, 11, 11, 13, none, none, none, 14]

  var feed = Feed.trailing(3, Job.replace_outliers(usual, less, is_far, longest_gap: 2))
  for reading in [10, 12, 11] { _ = feed.push(reading) }
  expect feed.push(none) == []  // This may yet be the start of an outage.
  expect feed.push(13) == [Due { position: 3, answer: 11 }, Due { position: 4, answer: 13 }]
}
```

## What's refused
| `Problem` | When |
|-|-|
| `:time_goes_back(position)` | A time is earlier than the one before it |
| `:sizes_differ(items, times)` | There isn't exactly one time for each item |
| `:before_itself(position)` | The comparison uses `<=` in place of `<` |
| `:unordered(position)` | A reading has no place in the order, as happens with a NaN or a comparison that has a tolerance |

A feed's refusal names the position that the item would have had. It changes nothing, so catch the failure and go on.

A count under 1, a negative `longest_gap`, a fraction outside 0 to 1, a range whose ends are swapped, a negative duration and a trailing time of 0 are mistakes in the calling code, and panic.

## Limits
The examples here use a range of 25% to 75%, and count a reading as far when it's more than 5 outside it.

### Cleaning
**Some ordinary readings are always outside the usual range.** In a long window, about half are outside 25% to 75%, so pass an `is_far`.

**A trend looks wild to a trailing window, however wide the range.** On a steady rise or fall, each reading is beyond all its neighbors. Without `is_far`, every one that's judged is replaced by one from half a window ago, so with a window of 101, the last of 0 to 999 becomes 949. `Window.centered(n)` keeps all of a steady trend if n is odd, the range includes the median, and you leave it needing all n readings. If the window has to trail, give `is_far` a margin that's more than the trend moves in one window.

**Judging a reading or filling an item takes three readings in its window,** or more if the window needs more, since two can't show which of them is wild. The reading itself counts as one. With fewer, there's no verdict, a wild reading is kept, and a missing item stays missing. Medians, quantiles and ranks have no such limit.

**Two wild readings can hide each other.** A centered window of 5 keeps both 950s in 20, 21, 22, 950, 950, 21, 20, 22, though a window of 7 replaces them. Two that are equally wild may even be copied over another reading or into a gap.

**A window by count reaches back past an outage,** so it may replace a good reading with one from before it. With a trailing window of 5, the 60 becomes 21 in 20, 21, 22, 21, 20, ten missing items, 60, 61, 62.

**A gap's length is its number of missing items,** even if the window is measured by time. So a missing item that you send because a sensor has fallen silent counts too, and may be filled.

### Faulty comparisons and NaNs
`:before_itself` and `:unordered` come from quick checks, which can't catch every faulty comparison.

**A NaN may get through, and the windows that hold it may then be wrong, with no warning.** A NaN ties with everything, so it's refused if some reading differs from the first or from one of the four before it, and otherwise can't be spotted. A list goes by all its readings, and a feed by those that it has already taken. So a NaN gets through if the numbers among those are all equal, or if the first reading is a NaN and there are at least four NaNs in a row wherever the numbers change. It then takes a position and counts as a reading. In a column that has a number in every fifth row and NaN in the others, a median may be a NaN or a wild reading, and no outlier is flagged. A window that holds no NaN is never spoiled. The only sure way is to make each NaN missing, with `nan_as_missing` on a list, or like this on a feed:

```stet
import local/rolling { Job, TimedFeed }

fn is_colder(a: F64, b: F64) -> Bool { a < b }

test "feeding floats by time, with NaNs as missing" {
  var feed = TimedFeed.trailing(10m, Job.medians(is_colder)), medians = List<F64?>()
  for minute, value in [F64.nan(), 18.5, 18.0, F64.nan(), 85.0] {
    item = if value.is_nan() { none } else { some(value) }
    for due in feed.push(Moment.epoch() + minute * 1m, item) { medians.push(due.answer) }
  }

  expect medians == [none, 18.5, 18.0, 18.0, 18.5]
}
```

**A record with a NaN in its second key is worse.** Its first key still sets it apart from some others, so it may not be refused, and it may spoil even the windows that don't hold it. Make it missing too, as in `if record.value.is_nan() { none } else { some(record) }`.

**A comparison with a tolerance, such as `a + 1 < b`, isn't a consistent order,** since 0 ties with 1 and 1 with 2, yet 0 is lower than 2. It often goes unnoticed, and any answer may then be off by far more than the tolerance. Compare with a plain `<`, and put the tolerance in `is_far`.

### Waiting and time in a feed
**A centered feed by count holds back a dead sensor's last readings,** since missing items don't count as later readings. With a window of 5, a 950 that's followed only by missing items isn't flagged until you finish the feed. All of those items wait too, and take up memory.

**A missing item that might be filled waits, even in a trailing window,** since a feed can't tell a short gap from the start of an outage. It waits until a reading ends its gap, the gap grows longer than `longest_gap`, or you finish the feed. The missing items behind it wait too, so that positions stay in order. Every other position is due just as it is without filling.

**After one time that's far in the future, a feed refuses every good reading until that time comes,** and the only way out is a new feed. It can't tell a bad clock from a long silence, so it takes any time that doesn't go back. Check each time against your own clock first:

```stet
import local/rolling { Job, TimedFeed }

fn less(a: Int, b: Int) -> Bool { a < b }

test "checking each time against my own clock first" {
  var feed = TimedFeed.trailing(10m, Job.medians(less)), medians = List<Int?>()
  now = Clock.now()
  for (time, reading) in [(now - 2m, 20), (now + 365 * 24h, 21), (now - 1m, 22), (now, 24)] {
    if time > Clock.now() + 5s { continue }  // The sensor's clock may be a little ahead of mine.
    for due in feed.push(time, reading) { medians.push(due.answer) }
  }

  expect medians == [20, 20, 22]
}
```

## Speed
The work for each item grows with the logarithm of the window's length, and for a feed that's on average. bench/main.stet gave these times for each median of two million random floats.

| Window | List | Feed |
|-|-|-|
| 101 | 0.1 µs | 0.4 µs |
| 10,001 | 0.25 µs | 1.3 µs |
| A million | 1 µs | 7 µs |

Besides its answers, a call on a list keeps 8 bytes for each item, and scratch space in proportion to the longest window, including the missing items that it reaches past. A feed keeps about 72 bytes for each Int or float in its window, and the items that are still waiting. Filling adds at most `longest_gap` to those.

## What's proved
The proofs are for Int items, which the code can only compare and copy, like any others. They take std's sort on trust, and assume that memory doesn't run out. They also assume that your `before` and `is_far` return, and always give the same answer for the same readings.

With a comparison that's a consistent order:
- A window holds just the readings that its table says, however many are missing.
- Each median, quantile and rank is the one that stably sorting its window would give, with the rounding that you asked for. A window gives a median or a quantile exactly when it has enough readings.
- A reading has a verdict exactly when its window has as many readings as it needs, and at least three. It's flagged exactly when it's also outside its usual range and `is_far` agrees. Just those readings are replaced, each by the median of its original neighbors.
- A missing item is filled exactly when its gap is short enough and its window has that many readings. It gets the very item that `medians` gives there, and each real reading is cleaned just as it is with no filling.
- Sound input is never refused. A list's times always are if they're out of order, or too few or too many.
- For each job, a feed gives the same answers as the call on the list of all the items that it ever takes.
- A feed hands back each position once, in order, and just when its table says, unless it's waiting for its gap to end. Finishing hands back all the rest.
- A missing item waits for its gap to end exactly when no reading has followed it yet, and finishing now would fill it or an earlier item of that gap. Filling never holds back a real reading, and with a `longest_gap` of 0 it holds back nothing.

With a comparison that's a consistent order apart from NaNs that got through:
- In a list, a window that holds no NaN still gets the answers above.
- In a feed, such a window gets the answer that the list would give there if each NaN had been a sound reading.

With any comparison at all, even a faulty one:
- Every call on a list finishes, with its answers or a `Problem`, and never panics. Making a window, a quantile or a range only panics on the mistakes that are listed above.
- Every `push` and `finish` ends, and none panics, short of 2^56 items or running out of stack. A feed only recurses down a balanced tree, where a million readings are under 50 levels deep.
- Every call on a list refuses `<=`, and the NaNs that Limits says are refused.
- The checks behind `push` refuse those too, and a time that goes back. Each gets its own `Problem` and position, and leaves the feed exactly as it was.
- Cleaning a list never fills any part of a gap that's too long, and never makes a reading go missing.
- A call on a list doesn't sort each window afresh. It sorts a stretch at a time, with at most four windows' worth of readings, plus 32. Each stretch but the last is at least half new, in positions or in readings.
- A feed holds only the readings of the last window that it answered, the items that are still waiting, and a fixed few readings for spotting a NaN.

With `<` on a list of Ints:
- At most half of a window is below its median, and at most half is above.
- If your usual range includes the median, that's also true of a replacement or a filled item. Then a reading that's above all the others in a window, or below them all, is never copied over another or into a gap.
- Cleaning with no `longest_gap` never fills a gap or makes one, and changes nothing if all the readings are equal.

With `<` on a list of floats:
- `medians` never refuses their order unless there's a NaN, and after `nan_as_missing` it never panics or answers NaN.
- If NaNs get through, at most half of a window that holds none is below its median, and at most half is above.

These proofs can't cover your own types and functions, so `stet add` still reports 11 calls of `panic`, 52 unproved guards and 3 loops that may not end. To prove that none of them fails in your calls on lists, write `claim never panics` in your function, or `must not panic` at the top of your program. A program that uses a feed can't say either, since the prover doesn't bound the tree's depth, and an endless feed could run out of positions.

## What's only tested
- Other types of item give the right answers. Each call is compared, on records, with a model that sorts every window afresh, for every rounding, both kinds of fraction and each default. Feeds are compared with those calls, and are also tried on floats and texts.
- A list's refusal gives the right `Problem` and position, and `push` hands a faulty item to its checks unchanged.
- No sound reading is refused after a NaN has got through.
- A feed's `longest_gap` is 0 by default, and the other five jobs never wait for a gap to end. A gap only waits while a later item could change its first answer. Filling leaves real readings alone even with a faulty comparison.
- The mistakes in calling code do panic (test/mistakes.sh).
- Your program can prove, in both ways, that its calls on lists of floats, Ints, texts or records never panic (test/importer.sh and slow/importers.sh).
- A list's work grows slowly. With windows of up to 20,000 readings, each call makes under 27 comparisons for each item, and does at most twice the work that it does with a window of 10. Filling a gap that's ten times as long takes about ten times the work (tests/long_lists.tests and test/work.sh).
- A feed's work grows slowly too. A window of 10,000 takes at most 2.5 times the work of a window of 100, and NaNs that got through don't bog it down (test/feed_costs.sh).
- A feed's memory doesn't grow with how long it has run, or with a long outage in a trailing window. The room that a gap took while it waited is given back (test/feed_costs.sh).

Nothing checks the times and the memory that are given under Speed.
