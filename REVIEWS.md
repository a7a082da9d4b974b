# Reviews

## 2027-01-07, at c5bac86
**No bug found.**

### What was tried
All of it was in built programs that add the package as a user would.
- 40,000 random cases against a separate model, written from README.md and NOTES.md, that sorts every window. Each ran all six jobs as a list and as a feed, and checked the very item of each answer and the push that handed it back. They covered the four windows, every rounding, many ties in readings and times, gaps at and past the limit, refused times, and the largest counts, fractions, durations and times. Nothing differed.
- Two million items, with windows of 5 and 100,001: random, steady, zigzag, sparse and all missing, and with 300,000 at one time. The slowest run took 10 s. Long texts, feeds in a Map and a comparison that holds a large table cost nothing surprising.
- Fifteen types of item, among them optionals, empty records and 32 KB records. Also both zeros, infinities, a comparison that answers by chance, and releasing a program that uses feeds.

### For the owner to decide
Each of these follows the rules in README.md and NOTES.md, but could hurt a user.
1. **A feed gives wrong answers after an early NaN, where a list refuses.** `Feed.trailing(3, Job.medians(…))` on 950, NaN, 20, 21, 19, 22 refuses nothing, and gives -, -, 950, 21, 21, 19. The last two windows hold no NaN, and their medians are 20 and 21. With a window of 1,001 and one NaN as the second of 50,000 random readings, 6 of 50 runs had wrong medians after the NaN had left, up to 999 of them.
2. **One time that's far in the future stops a TimedFeed.** After a reading at minute 0 and one stamped a year later, all 1,000 readings at minutes 2 to 1,001 were refused with `:time_goes_back`. A caller who catches the failure and goes on, as README.md advises, loses every reading for a year. The only way out is a new feed.
3. **A list's NaNs can get through too.** With `Window.trailing(11)`, the medians of NaN, 20, four NaNs, 950, four NaNs, 21 end in NaN and 950. Nothing is refused, and cleaning with `Window.centered(11).needing(3)` keeps the 950.
4. **Part of an outage can be filled if few missing items stand for it.** Both of these have a limit of 1. `TimedFeed.centered(5m, …)` on 20, 21, 22, -, 30, at minutes 0, 1, 2 and 4 and then three days later, fills the missing item with 21. So does `Feed.trailing(3, …)` on 20, 21, 22, -, 1,000 NaNs that it refuses, and 21.
5. **With no `is_far`, a trailing window replaces every reading of a steady rise, however wide the range.** Cleaning 0 to 999 with `Window.trailing(101)` and a range of 0% to 100% replaced all 900 readings that had a verdict, and the 999 became 949. README.md offers a wide range as an alternative to `is_far`, but it doesn't help here.
6. **A wild reading can be kept or copied in a short window.** With a trailing window of 3, a range of 25% to 75%, a margin of 5 and a limit of 1, cleaning keeps 950, 20, 21, 22 as it is, since the 950 has no verdict. It turns 20, 950, 21, 950, -, 22 into 20, 950, 21, 950, 950, 22, since neither 950 is alone. With `Window.centered(3)` and a range of 0% to 0%, which leaves out the median, 20, 21, 950 becomes 20, 950, 950.

## 2027-01-07, a second review, at ab65f06
**No bug found.** This one looked where the review above didn't.

### What was tried
- Other builds. 3,000 cases against a new model that sorts every window, in plain, `--dev`, `--min`, JavaScript and Wasm builds. Each ran all six jobs as a list and as a feed, on records that own a Text. They had up to 2,500 items, windows around each power of two up to 257, and readings, times and fractions past 2^53. Nothing differed.
- Ways to hold and call it: one feed that four tasks push to, feeds in records, one job shared by a Map of feeds, a job that outlives its arguments, items that borrow or can't be copied, an empty or unsorted `wanted`, and a comparison that calls the package itself.
- A user's proof that calls on lists never panic, in both ways, where test/importer.sh doesn't go: windows by time, `nan_as_missing`, ratios, roundings, closures that hold values, and Str, u8 and tuple items. Both passed, and the counts that `stet add` reports match README.md's.
- Time and memory, with ten million items in a list, thirty million through a feed, 200,000 feeds at once, a million short calls, 101 quantiles, a stuck clock, repeated bursts, and gaps at and just past the limit. They were near the figures under Speed.

### For the owner to decide
Each of these follows the rules in README.md and NOTES.md, but could hurt a user. The six above still stand.

7. **A comparison with a small tolerance can give medians that are far off, with no warning.** The readings `i * 37 % 101`, for i from 0 to 1,999, put each of 0 to 100 in every full `Window.trailing(101)`, so each median is 50. With `(a, b) => a + 1 < b`, `medians` refused nothing, and gave answers from 0 to 100, of which 622 in 1,900 were off by more than 5. On random readings under 100, a list was off by up to 63, and a feed by up to 2. Such a comparison isn't a consistent order, and std's sort goes wrong with it too. But README.md's examples of a faulty one are just `<=` and NaN, and when a tolerance is refused, as on 0, 2, 1, 3, the message points to a NaN.
8. **A NaN in a record's second key gets through.** Take (0, 1), (1, 950), (1, NaN), (1, 20), (1, 21), (1, 19), (1, 22), ordered by the first number and then the second. With `Window.trailing(3)`, nothing is refused, and the medians' second numbers are -, -, 950, NaN, 20, 20, 21. Rule 8 reads as if it would be refused, but it only ties with some of the other readings. `nan_as_missing` doesn't take records.
9. **A centered feed by count doesn't report a sensor's last readings while it's dead.** `Feed.centered(5, Job.flag_outliers(…))` on 20, 21, 22, 21, 950 and then a million missing items hands back only the first three positions, so the 950 isn't flagged. All the missing items wait too, even past `longest_gap`: ten million took 440 MB.
10. **After an outage, a trailing window by count cleans a good reading with one from before it.** With a window of 5, a range of 25% to 75% and a margin of 5, take 20, 21, 22, 21, 20, then 100,000 missing items, then 60, 61, 62. The 60 becomes 21. `medians` also still gives 21 at the end of the outage.
11. **Two wild readings hide each other with README.md's own settings.** With a centered window of 5, a range of 25% to 75% and a margin of 5, cleaning keeps both 950s in 20, 21, 22, 950, 950, 21, 20, 22, since each is the top of the other's range. A window of 7 replaces both.
