# Notes

## Open questions about the spec
None.

## Rules that must always hold
1. Every answer is one of my items: the very one that stably sorting that window would put there.
2. A window holds the readings that I asked for and no others, and a missing reading never counts toward its size.
3. A window with too few readings gives no answer, and one with enough always gives one. A reading has a verdict exactly when its window has as many readings as it needs, and at least three.
4. A reading is flagged or replaced only if it has a verdict and is outside its neighbors' usual range. If my usual range includes the median, cleaning never copies a lone wild reading over another, whatever the window.
5. A missing item is only ever filled with its own window's median, and only in a gap that's no longer than my limit.
6. A replacement or a filled item is never a reading of any window, so it never changes what cleaning does with another item.
7. A long window doesn't cost me a sort at each position.
8. Whatever the comparison, a call on a list or a feed always finishes, with its answers or a refusal, and never panics.
9. A comparison with `<=` is refused. So is a NaN, meaning a reading that ties with every other, if some reading differs from the first or from one of the four before it. A feed goes by the readings that it has already taken. Other NaNs get through, which README.md has to warn of, but none ever spoils a window that doesn't hold it.
10. With a sound comparison, a feed hands back exactly the answers that the list of the items it took would get, each once, in order, and just when it's due.
11. A refused item changes nothing: the feed goes on as if I'd never sent it. So its time makes no answer due, and it neither ends a gap nor adds to one.
12. A feed's memory depends on its longest window and on the positions still waiting, never on how long it has run.

## Other rules
- A position whose own reading is missing still gets its window's median and quantiles, but has no rank and no verdict.
- At such a position, a centered window measured by count takes one more reading from before it, so that it keeps its size.
- Near an end of the list, a centered window is cut short, and doesn't take more from its other side.
- A reading that ties with an end of its usual range is usual.
- A usual range needn't include the median. If it doesn't, a replacement may itself be outside the range.
- A window measured by count that needs more readings than its size never gives an answer.
- Each item of a short gap is filled or not by its own window, so part of a gap may stay missing.
- An item that a feed could refuse for its time and for its reading is refused for its time.
