# rolling
Finds the median, any quantile or an item's own rank within every sliding window of a list or a live feed, and flags or replaces readings that are outside their neighbors' usual range. Cleaning can also fill short gaps. It works on any type that you can compare, and a list's items may even borrow, as a Str does. It never averages: every answer is one of your items, the one that stably sorting that window would give.

Add it to a Stet program with `stet add PATH/TO/THIS/FOLDER local/rolling`.

```stet
import local/rolling { Quantile, UsualRange, Window }

fn less(a: Int, b: Int) -> Bool { a < b }

fn is_far(reading: Int, low: Int, high: Int) -> Bool { reading < low - 5 or reading > high + 5 }

test "smoothing and cleaning" {
  readings: List<Int?> = [20, 21, 950, none, 22, 24, 23]  // none is a missing reading.

  expect rolling.medians(readings, Window.trailing(3), less) == [none, none, 21, 21, 22, 24, 23]

  window = Window.centered(5).needing(3)
  usual = UsualRange.between(Quantile.percent(25), Quantile.percent(75))
  expect rolling.replace_outliers(readings, window, usual, less, is_far)
    == [20, 21, 22, none, 22, 24, 23]
}
```
demo/main.stet is a whole program, with a window measured by time. Build it with `stet build demo/main.stet -o tmp/demo`.

## Calls
Each returns a list with one entry for each position. The entry is none if that position's window has too few readings, except that `replace_outliers` then keeps the item. `before(a, b)` says whether `a` is strictly lower than `b`.

| Call | Each entry is |
|-|-|
| `medians(items, window, before)` | The middle reading, or the lower of the two in the middle |
| `quantile(items, window, wanted, before, rounding = :floor)` | The reading that's `wanted` of the way up |
| `quantiles(items, window, [wanted, …], before, rounding = :floor)` | A list of those, found in one pass |
| `ranks(items, window, before)` | A `Rank { place, size }`: the reading's own place in its sorted window, counting from 0. Of readings that tie, the earlier is lower |
| `flag_outliers(items, window, usual, before, is_far = any_distance)` | `:too_low`, `:usual` or `:too_high` |
| `replace_outliers(items, window, usual, before, is_far = any_distance, longest_gap = 0)` | The item, or its neighbors' median if it would be flagged. It can also [fill short gaps](#filling-short-gaps) |

For a list with no gaps, pass `values.map(value => some(value))`. For floats, always pass `rolling.nan_as_missing(values)`.

## Windows
| Window | Holds | Needs |
|-|-|-|
| `Window.trailing(n)` | The last n readings, up to and including the position | n |
| `Window.centered(n)` | The n readings around the position. An even n has one more before it than after | n |
| `Window.trailing_time(times, 10m)` | The readings up to and including the position that are less than 10 minutes older | 1 |
| `Window.centered_time(times, 5m)` | The readings at most 5 minutes before or after it | 1 |

`window.needing(k)` changes how many readings it takes to give an answer, though a verdict always takes at least three. A missing reading never counts, so a window measured by count reaches past gaps. `times` has a Moment for each item, and they may tie.

## Quantiles and outliers
A quantile is an exact fraction, `Quantile.percent(95)` or `Quantile.ratio(1, 3)`. Among n sorted readings it's at place fraction × (n − 1), counting from 0. If that's between two readings, `rounding` picks one: `:floor` the lower, `:ceiling` the higher and `:half_even` the nearer, or from halfway the one whose place is even.

A reading's neighbors are the other readings in its window, and `UsualRange.between(low, high)` runs between two of their quantiles, each rounded outward. Some ordinary readings are always outside such a range: in a long window, about half are outside 25% to 75%. So pass `is_far(reading, low, high)`, which gets the range's ends and says whether a reading outside them is far enough to count. Windows always hold the original readings, never the replacements.

**A wide range is no substitute for `is_far`.** On a steady rise or fall, a trailing window has all of a reading's neighbors on one side of it, so the reading is outside even 0% to 100%. Without `is_far`, every reading that's judged is then flagged, and cleaning replaces it with one from half a window ago: with a window of 101, the last of 0 to 999 becomes 949. Use a centered window instead: with an odd n and a range that includes the median, `Window.centered(n)` keeps all of a steady rise or fall. Near an end of the list even that is one-sided, so leave it needing all n readings. If the window has to trail, give `is_far` a margin that's more than the trend moves in one window.

If two neighbors are in the middle, a reading that's too high is replaced by the higher, and one that's too low by the lower.

Two readings can't show which of them is wild, so a reading is only judged when its window holds at least three, counting itself, or more if the window needs more. With fewer it has no verdict, and cleaning keeps it, even if it's the wild one. So a window of one or two by count never flags or replaces anything. Medians, quantiles and ranks have no such limit.

## What's refused
| `Problem` | When |
|-|-|
| `:time_goes_back(position)` | A window's times aren't in order |
| `:sizes_differ(items, times)` | There isn't exactly one time for each item |
| `:before_itself(position)` | The comparison uses `<=` in place of `<` |
| `:unordered(position)` | A reading has no place in the order, as happens with a NaN or a comparison that has a tolerance |

The last two are quick checks that can't catch every faulty comparison. A NaN ties with everything, so it only shows beside two numbers that differ. It gets through if all the numbers are equal, or if the first reading is a NaN and there are at least four NaNs in a row wherever the numbers change. **The windows that hold it may then be wrong, with no warning:** in a column that has a number in every fifth row and NaN in the others, a median may be a NaN or a wild reading, and no outlier is flagged. A window that holds no NaN is never spoiled, however many got through before or after it. Only `nan_as_missing` deals with every NaN.

Everything here about NaNs is for a reading that ties with every other. **A record with a NaN in its second key isn't one,** since its first key still sets it apart from some. It may not be refused, and may spoil even the windows that don't hold it. So make such a record missing, as in `if record.value.is_nan() { none } else { some(record) }`, on a list or a feed.

**A comparison with a tolerance, such as `a + 1 < b`, isn't a consistent order:** 0 ties with 1 and 1 with 2, yet 0 is lower than 2. It often goes unnoticed, and any answer may then be off by far more than the tolerance. Compare with a plain `<`, and put the tolerance in `is_far`.

A count under 1, a negative `longest_gap`, a fraction outside 0 to 1, a range whose ends are swapped, a negative duration and a trailing time of 0 are mistakes in the calling code, and panic.

## Feeds
A feed takes one item at a time, and hands back the answers that the list of its items would get, each as soon as no later item can change it.

```stet
import local/rolling { Due, Feed, Job, TimedFeed }

fn less(a: Int, b: Int) -> Bool { a < b }

test "following a live feed" {
  var feed = Feed.centered(3, Job.medians(less))
  expect feed.push(20) == []  // Position 0 waits for one later reading.
  expect feed.push(950) == [Due { position: 0, answer: none }]  // It had too few readings.
  expect feed.push(21) == [Due { position: 1, answer: 21 }]
  expect feed.finish() == [Due { position: 2, answer: none }]
}

fn is_colder(a: F64, b: F64) -> Bool { a < b }

test "feeding floats by time, with NaNs as missing" {
  var feed = TimedFeed.trailing(10m, Job.medians(is_colder)), medians = List<F64?>()
  for minute, value in [F64.nan(), 18.5, 18.0, F64.nan(), 85.0] {
    item = if value.is_nan() { none } else { some(value) }
    for due in feed.push(Moment.epoch() + minute * 1m, item) { medians.push(due.answer) }
  }

  expect medians == [none, 18.5, 18.0, 18.0, 18.5]
}
```

`Job.medians`, `Job.quantile`, `Job.quantiles`, `Job.ranks`, `Job.flag_outliers` and `Job.replace_outliers` take what the calls above do, without the items and the window. A job keeps `before` and `is_far`, so pass named functions and not closures. To fix an argument, write something like `is_far(_, _, _, 5.0)`. A feed keeps its items, so use Text and not Str.

| Feed | Its window | A position is due |
|-|-|-|
| `Feed.trailing(n, job)` | `Window.trailing(n)` | With its own item |
| `Feed.centered(n, job)` | `Window.centered(n)` | Once (n − 1) / 2 later readings have come, rounded down. Missing items don't count |
| `TimedFeed.trailing(10m, job)` | `Window.trailing_time` | With its own item |
| `TimedFeed.centered(5m, job)` | `Window.centered_time` | Once an item comes that's more than 5 minutes later. A missing one counts, so send one when a sensor falls silent |

Add `needing: k` to change how many readings it takes to give an answer. A feed that [fills gaps](#filling-short-gaps) may hold a missing item back for longer than this table says.

- `feed.push(item)`, or `feed.push(time, item)` for a TimedFeed, returns a `Due { position, answer }` for each position that's now due, in order. Positions count from 0, and include missing items. Each comes once, so an answer of none never means "not yet".
- `feed.finish()` returns the positions that are left, as the end of a list would answer them. It uses the feed up, so pushing afterward doesn't compile.
- A feed's type names its item and its answer, as in `Feed<F64, Verdict>`. For many sensors, keep a `Map<Text, Feed<F64, Verdict>>`, and finish them with `for name, feed in take feeds`. One job can be given to them all.

`push` fails with `:time_goes_back` if the time is earlier than that of the last item taken, with `:before_itself` if the comparison uses `<=`, and with `:unordered` for a NaN. Each names the position that the item would have had. A refused item changes nothing, so catch the failure and go on.

A feed can't tell a bad clock from a long silence, so it takes any time that doesn't go back. **After one time that's far in the future, it refuses every good reading until that time comes,** and the only way out is a new feed. So check each time against your own clock first:

```stet
import local/rolling { Job, TimedFeed }

fn less(a: Int, b: Int) -> Bool { a < b }

test "checking each time against my own clock first" {
  var feed = TimedFeed.trailing(10m, Job.medians(less)), medians = List<Int?>()
  now = Clock.now()
  for (time, reading) in [(now - 2m, 20), (now + 365 * 24h, 21), (now - 1m, 22), (now, 24)] {
    if time > Clock.now() + 5s { continue }  // The sensor's clock may be a little ahead of mine.
    for due in feed.push(time, reading) { medians.push(due.answer) }
  }

  expect medians == [20, 20, 22]
}
```

A NaN is only refused once some reading that the feed has taken differs from the first or from one of the four before it. An earlier NaN gets through, takes a position and counts as a reading. **The windows that hold it may be wrong, with no warning,** but every window that holds no NaN gets the answer that stably sorting it gives. The sure way is to push each NaN as none, as the example does.

## Filling short gaps
Give cleaning a `longest_gap`, on a list or a feed, and it fills each gap that's no longer than that. A longer gap stays missing, all of it.

```stet
import local/rolling { Due, Feed, Job, Quantile, UsualRange, Window }

fn less(a: Int, b: Int) -> Bool { a < b }

fn is_far(reading: Int, low: Int, high: Int) -> Bool { reading < low - 5 or reading > high + 5 }

test "filling short gaps" {
  readings: List<Int?> = [10, 12, 11, none, none, 13, none, none, none, 14]
  usual = UsualRange.between(Quantile.percent(25), Quantile.percent(75))
  expect rolling.replace_outliers(readings, Window.trailing(3), usual, less, is_far, longest_gap: 2)
    == [10, 12, 11, 11, 11, 13, none, none, none, 14]

  var feed = Feed.trailing(3, Job.replace_outliers(usual, less, is_far, longest_gap: 2))
  for reading in [10, 12, 11] { _ = feed.push(reading) }
  expect feed.push(none) == []  // This may yet be the start of an outage.
  expect feed.push(13) == [Due { position: 3, answer: 11 }, Due { position: 4, answer: 13 }]
}
```

A gap is a whole run of missing items in a row, even at the start or the end. Its length is the number of those items, even if the window is measured by time. So a missing item that you send because a sensor has fallen silent counts too, and may be filled.

Each item of a short gap becomes what `medians` gives at its position. That takes as many readings as a verdict does: as many as the window needs, and at least three. With fewer, the item stays missing.

A feed can't tell a short gap from the start of an outage. So **a missing item that might be filled waits, even in a trailing window,** until a reading ends its gap, the gap grows longer than `longest_gap`, or you finish the feed. The missing items behind it wait too, so that positions stay in order. Every other position is due just as it is without filling.

## Speed
A call on a list sorts a few windows' worth of readings at a time, and slides a tally over them, so the work for each item grows with the logarithm of the window's length. On two million random floats (bench/main.stet), a median took about 0.1 µs with a window of 101, 0.25 µs with 10,001 and 1 µs with a million. Besides the answers, it keeps 8 bytes for each item, and scratch space in proportion to the longest window. The missing readings that a window reaches past are never sorted, but each takes a little of that space.

A feed keeps its window in a balanced tree, so its work for each item also grows with the logarithm of the window's length, on average. On the same floats, a median took about 0.4 µs with a window of 101, 1.3 µs with 10,001 and 7 µs with a million. It keeps about 72 bytes for each Int or float in its window, and the items whose positions are still waiting. In a centered window by count, that includes all of a gap until enough readings follow it. Filling holds back at most `longest_gap` more items.

## What's proved
The proofs are for Int items, which the code can only compare and copy, like any others. They take std's sort on trust, and assume that memory doesn't run out. They also assume that your `before` and `is_far` return, and always give the same answer for the same readings.

### Lists
With any list, any window and any comparison that's a consistent order:
- Each median, quantile and rank is the one that stably sorting its window would give, and `:floor`, `:ceiling` and `:half_even` round as described above.
- A window holds just the readings that the table above says, however many are missing.
- A window gives a median or a quantile exactly when it has enough readings.
- A reading has a verdict exactly when its window has as many readings as it needs, and at least three. It's flagged exactly when it's also outside its neighbors' usual range, and `is_far` agrees. Just those readings are replaced, each by the median of its original neighbors.
- A missing item is filled exactly when its gap is no longer than `longest_gap`, and its window has as many readings as it needs, and at least three. It gets the very item that `medians` gives there.
- Each real reading is cleaned just as it is with no filling.
- Sound input is never refused, and times that are out of order, or too few or too many, always are.

With a comparison that's a consistent order apart from NaNs, on a list that isn't refused:
- A window that holds no NaN gets the answers described above, however many NaNs are elsewhere in the list.

With `<` on Ints:
- At most half of a window is below its median, and at most half is above. That's also true of a replacement or a filled item, if your usual range includes the median.
- If your usual range includes the median, a lone wild reading is never copied over another or into a gap. Lone means above all the other readings in the window, or below them all, so two that are equally wild may be copied.
- Cleaning with no `longest_gap` never fills a gap or makes one, and changes nothing if all the readings are equal.

With any comparison at all, even a faulty one:
- Every call finishes, with its answers or a `Problem`, and never panics. Making a window, a quantile or a range only panics on the mistakes that are listed above.
- Cleaning never fills any part of a gap that's longer than `longest_gap`, and never makes a reading go missing.
- Every call refuses a comparison that puts one of the readings before itself, as `<=` does.
- Every call refuses a reading that ties with all the others, as a NaN does, provided that some reading differs from the first or from one of the four before it. Other NaNs get through.
- A call doesn't sort each window afresh. It sorts a stretch of the list at a time, with at most four windows' worth of readings, plus 32. Each stretch but the last is at least half new, in positions or in readings. The rest of a call's work is only tested.

For floats, it's proved that `medians` with `<` never refuses their order unless there's a NaN, and that after `nan_as_missing` it never panics or answers NaN. If NaNs get through, at most half of a window that holds none is below its median, and at most half is above.

### Feeds
With any job, any window and any comparison that's a consistent order:
- A feed gives the same answers as the call on a list would, if the list held all the items that the feed ever takes.
- Each position is handed back once, in order, and just when the table above says that it's due, unless it's waiting for its gap to end. Finishing hands back all the rest.
- A missing item waits for its gap to end exactly when no reading has followed it yet, and finishing the feed now would fill it or an earlier item of that gap.
- Filling never holds back a real reading, and with a `longest_gap` of 0 it holds back nothing. It's only tested that 0 is a feed's default, and that the other five jobs never wait for a gap to end.
- An item whose time is in order is never refused.

With any job, any window and a comparison that's a consistent order apart from the NaNs that the feed takes:
- A window that holds no NaN gets the answer that the call on a list would give there, if each NaN had been a sound reading.

With any comparison at all, even a faulty one:
- A refused item leaves the feed exactly as it was.
- The checks behind `push` refuse a time that goes back, a comparison with `<=`, and a NaN once the readings have changed as described under Feeds. Each gets its own `Problem`, with the position that the item would have had. It's only tested that `push` hands a faulty item to those checks unchanged.
- A feed holds only the readings of the last window that it answered, the items that are still waiting, and a fixed few readings for spotting a NaN.
- Every `push` and `finish` ends, and none panics, short of 2^56 items or running out of stack. A feed only recurses down its tree, where neither side of a node outweighs the other more than three times, so a million readings are under 50 levels deep.

### In your program
`stet add` still reports 11 calls of `panic`, 52 unproved guards and 3 loops that may not end. Those checks stay in the code, since a proof here can't cover your own types and functions. To prove that none of them fails in your calls on lists, write `claim never panics` in your function that calls the package, or `must not panic` at the top of your program. A program that uses a feed can't say either, since the prover doesn't bound the tree's depth, and an endless feed could run out of positions.

## What's only tested
- That the work for each item grows slowly with the window. With windows of up to 20,000 readings, and with gaps, bursts and a steady signal, each call makes under 27 comparisons for each item, and does at most twice the work that it does with a window of 10 (test/work.sh). With that window, a gap of 20,000 adds at most a tenth to the comparisons.
- That a feed's work grows slowly too. For each job, on random, rising, falling and steady readings, a window of 10,000 takes at most 2.5 times the work of a window of 100 (test/feed_costs.sh).
- The bytes that a feed uses. They don't grow with how long it has run, or with a million missing items in a trailing window, and the room that a gap took while it waited is given back (test/feed_costs.sh).
- That no sound reading is refused after a NaN has got through. Also that after 50,000 NaNs, a million readings in a window of 100,001 take under 10 seconds' work, and no more memory as they go on (test/feed_costs.sh).
- That a gap which is ten times as long takes about ten times the work to fill, and that an outage takes no more of a trailing feed's memory once it's longer than the limit (test/work.sh and test/feed_costs.sh).
- That a gap only waits while a later item could change its first answer, and that filling leaves real readings alone even with a faulty comparison.
- Which `Problem` a list's refusal gives, and the position that it names.
- That the mistakes in calling code do panic (test/mistakes.sh).
- That your program can prove that its calls on lists never panic. Both ways are tried on every call, with floats, Ints, texts and records (test/importer.sh and slow/importers.sh).
- Other types of item. Each call is compared, on records, with a model that sorts every window afresh. That covers every rounding, both kinds of fraction, `is_far`, filling, and how many readings each window needs by default. Feeds are compared with those calls on the same records, which covers a job's default rounding and `is_far`, and are tried on floats and texts.

Nothing checks the times and the memory that are given under Speed.
