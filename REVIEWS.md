# Reviews

## 2027-01-07, at c5bac86
**No bug found.**

### What was tried
All of it was in built programs that add the package as a user would.
- 40,000 random cases against a separate model, written from README.md and NOTES.md, that sorts every window. Each ran all six jobs as a list and as a feed, and checked the very item of each answer and the push that handed it back. They covered the four windows, every rounding, many ties in readings and times, gaps at and past the limit, refused times, and the largest counts, fractions, durations and times. Nothing differed.
- Two million items, with windows of 5 and 100,001: random, steady, zigzag, sparse and all missing, and with 300,000 at one time. The slowest run took 10 s. Long texts, feeds in a Map and a comparison that holds a large table cost nothing surprising.
- Fifteen types of item, among them optionals, empty records and 32 KB records. Also both zeros, infinities, a comparison that answers by chance, and releasing a program that uses feeds.

### For the owner to decide
Each of these follows the rules in README.md and NOTES.md, but could hurt a user.
1. **A feed gives wrong answers after an early NaN, where a list refuses.** `Feed.trailing(3, Job.medians(…))` on 950, NaN, 20, 21, 19, 22 refuses nothing, and gives -, -, 950, 21, 21, 19. The last two windows hold no NaN, and their medians are 20 and 21. With a window of 1,001 and one NaN as the second of 50,000 random readings, 6 of 50 runs had wrong medians after the NaN had left, up to 999 of them.
2. **One time that's far in the future stops a TimedFeed.** After a reading at minute 0 and one stamped a year later, all 1,000 readings at minutes 2 to 1,001 were refused with `:time_goes_back`. A caller who catches the failure and goes on, as README.md advises, loses every reading for a year. The only way out is a new feed.
3. **A list's NaNs can get through too.** With `Window.trailing(11)`, the medians of NaN, 20, four NaNs, 950, four NaNs, 21 end in NaN and 950. Nothing is refused, and cleaning with `Window.centered(11).needing(3)` keeps the 950.
4. **Part of an outage can be filled if few missing items stand for it.** Both of these have a limit of 1. `TimedFeed.centered(5m, …)` on 20, 21, 22, -, 30, at minutes 0, 1, 2 and 4 and then three days later, fills the missing item with 21. So does `Feed.trailing(3, …)` on 20, 21, 22, -, 1,000 NaNs that it refuses, and 21.
5. **With no `is_far`, a trailing window replaces every reading of a steady rise, however wide the range.** Cleaning 0 to 999 with `Window.trailing(101)` and a range of 0% to 100% replaced all 900 readings that had a verdict, and the 999 became 949. README.md offers a wide range as an alternative to `is_far`, but it doesn't help here.
6. **A wild reading can be kept or copied in a short window.** With a trailing window of 3, a range of 25% to 75%, a margin of 5 and a limit of 1, cleaning keeps 950, 20, 21, 22 as it is, since the 950 has no verdict. It turns 20, 950, 21, 950, -, 22 into 20, 950, 21, 950, 950, 22, since neither 950 is alone. With `Window.centered(3)` and a range of 0% to 0%, which leaves out the median, 20, 21, 950 becomes 20, 950, 950.
