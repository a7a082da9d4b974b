# Notes

## Open questions about the spec
- **Does a window measured by count reach past a gap?** SPEC.md says that missing readings never count toward a window's size, so here it does: the last 5 are the last five real readings, however old. The other reading, five positions of which some may be empty, can be had from a window measured by time.
- **What is a reading's "neighbors' usual range"?** Here it runs between two quantiles, which the caller chooses, of the other readings in its window. The reading itself is left out, so it can't stretch the range that judges it, or be its own replacement.
- **What replaces an outlier?** SPEC.md doesn't say. Here it's the neighbors' median, and of two in the middle, the one on the outlier's side. Always taking the lower, as `medians` does, would copy a wild low reading over its neighbor in a window of three.
- **Should every NaN be refused?** SPEC.md doesn't mention them, and here some get through (README.md says which). Ordinary data can do it: a slow sensor's column that starts with a NaN and has a number in every fifth row is accepted, its medians are NaNs or even a wild reading, and nothing is flagged. To a comparison, a NaN looks just like a tie, so being sure would take either a comparison of every pair in a steady signal, or items that have `==`. Here a call stays fast and takes any type, and relies on the caller to use `nan_as_missing`. Looking further back would only move the gap.

## Rules that must always hold
1. Every answer is one of my items: the very one that stably sorting that window would put there.
2. A window holds the readings that I asked for and no others, and a missing reading never counts toward its size.
3. A window with too few readings gives no answer, and one with enough always gives one. A reading has a verdict exactly when its window has as many readings as it needs, and at least three. One without a verdict is never replaced.
4. A reading is flagged or replaced only if it's outside its neighbors' usual range.
5. A replacement never affects another window. If my usual range includes the median, cleaning never copies a lone wild reading over another, whatever the window.
6. A long window doesn't cost me a sort at each position.
7. A call always finishes, with its answers or a refusal, and never panics.
8. A comparison with `<=` is refused. So is a NaN, if some reading differs from the first or from one of the four before it.

## Other rules
- A position whose own reading is missing still gets its window's median and quantiles. It has no rank and no verdict, and `replace_outliers` leaves it missing.
- At such a position, a centered window measured by count takes one more reading from before it, so that it keeps its size.
- Near an end of the list, a centered window is cut short, and doesn't take more from its other side.
- A reading that ties with an end of its usual range is usual.
- A usual range needn't include the median. If it doesn't, a replacement may itself be outside the range.
- A window measured by count that needs more readings than its size never gives an answer.
