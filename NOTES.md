# Notes

## Open questions about the spec
None.

## Rules that must always hold
1. Every answer is one of my items: the very one that stably sorting that window would put there.
2. A window holds the readings that I asked for and no others, and a missing reading never counts toward its size.
3. A window with too few readings gives no answer, and one with enough always gives one. A reading has a verdict exactly when its window has as many readings as it needs, and at least three. One without a verdict is never replaced.
4. A reading is flagged or replaced only if it's outside its neighbors' usual range.
5. A replacement never affects another window. If my usual range includes the median, cleaning never copies a lone wild reading over another, whatever the window.
6. A long window doesn't cost me a sort at each position.
7. A call always finishes, with its answers or a refusal, and never panics.
8. A comparison with `<=` is refused. So is a NaN, meaning a reading that ties with every other, if some reading differs from the first or from one of the four before it. A feed goes by the readings that it has already taken.
9. With a sound comparison, a feed hands back exactly the answers that the list of the items it took would get, each once, in order, and just when it's due.
10. A refused item changes nothing: the feed goes on as if I'd never sent it.
11. A feed's memory depends on its longest window and on the positions still waiting, never on how long it has run.
12. A feed never panics or hangs, whatever the comparison.
13. A missing item is only ever filled with its own window's median, and only in a gap that's no longer than my limit.
14. Filling never changes what cleaning does with a real reading.
15. In a list or a feed, a NaN never spoils a window that doesn't hold it, however many got through before or after. As in rule 8, that's a reading that ties with every other.

## Other rules
- A window measured by count reaches past gaps: the last 5 are the last five real readings, however old.
- A reading's neighbors are the other readings in its window, and never itself.
- An outlier is replaced by its neighbors' median, and of two in the middle, by the one on its own side.
- Refusing a NaN is a quick check that some NaNs get through. Treating NaNs as missing is the sure way, and README.md has to warn of that.
- A NaN that gets through takes a position and counts as a reading. The windows that hold it may be wrong.
- A comparison with a tolerance isn't an order, and nor is one that meets a NaN in a record's second key. Either may go unrefused, and then any answer may be wrong.
- A feed by time takes any time that doesn't go back, however far ahead it is.
- A position whose own reading is missing still gets its window's median and quantiles. It has no rank and no verdict, and `replace_outliers` leaves it missing unless it fills it.
- At such a position, a centered window measured by count takes one more reading from before it, so that it keeps its size.
- Near an end of the list, a centered window is cut short, and doesn't take more from its other side.
- A reading that ties with an end of its usual range is usual.
- A usual range needn't include the median. If it doesn't, a replacement may itself be outside the range.
- A window measured by count that needs more readings than its size never gives an answer.
- An item that a feed could refuse for its time and for its reading is refused for its time.
- A refused item's time doesn't count as having come, so it makes no answer due.
- A filled item is never a reading of any window, and doesn't count toward the three that filling takes.
- Each item of a short gap is filled or not by its own window, so part of a gap may stay missing.
- In a feed, a missing item that might be filled waits until its gap has ended or passed the limit, even in a trailing window.
- A missing item whose window has too few readings to fill it doesn't wait for its gap to end, unless it's behind one that does.
- A refused item neither ends a gap nor adds to its length.
