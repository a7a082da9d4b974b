# Notes

## Open questions about the spec
- **Does a window measured by count reach past a gap?** SPEC.md says that missing readings never count toward a window's size, so here it does: the last 5 are the last five real readings, however old. The other reading, five positions of which some may be empty, can be had from a window measured by time.
- **What is a reading's "neighbors' usual range"?** Here it runs between two quantiles, which the caller chooses, of the other readings in its window. The reading itself is left out, so it can't stretch the range that judges it, or be its own replacement.

## Rules that must always hold
1. Every answer is one of my items: the very one that stably sorting that window would put there.
2. A window holds the readings that I asked for and no others, and a missing reading never counts toward its size.
3. A window with too few readings gives no answer, and one with enough always gives one.
4. A reading is flagged or replaced only if it's outside its neighbors' usual range.
5. A replacement never affects another window.
6. A long window doesn't cost me a sort at each position.
