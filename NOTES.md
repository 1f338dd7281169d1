# Notes

## Open questions
- The spec has a query "return" its slice. Stet could only return it as editable, which would let a caller break the boundaries. So a query lends the slice to a closure, read-only and uncopied, and returns the closure's result.
- The spec doesn't say what a reading is. Here it's any plain value with an order: a number, or a tuple or record such as (value, row).
- It doesn't say what deleting a repeated or absent reading does. Here a deletion removes one copy, and does nothing if none is live at that moment.
- It doesn't say whether 0.0 and -0.0 are one reading. Here they are, since generic code can't tell them apart. So a deletion may remove either, and if insertions of both are waiting at once, all come back with the sign of the oldest. The alternative is to store every insertion separately, which would make a very common value slow to change.
- The spec asks for both a cap and protection from creeping queries, but random splits need room in the table. So rule 7 asks for a large enough cap. Smaller caps are still allowed and give right answers, but a thousand creeping queries partition the array up to about 100 times over with a cap of 8, 900 with a cap of 4 and 1,500 with a cap of 2. Ten sweeps that take turns at a cap of 16 do so about 200 times. The alternative is to refuse small caps.
- It doesn't say how many changes may wait at once. This is built for a few million values, and beyond that their cost grows with the square of their number (see Speed in README.md). Tens of millions would need a tree of blocks in place of the flat list.

## Rules that must always hold
1. A query gives me exactly the live readings in my range, each as often as it occurs, counting every insertion and deletion that I've made.
2. Every remembered boundary has only smaller readings before it, and all the rest after it.
3. If I repeat a query straight away, with no change in between, nothing moves.
4. No call leaves more boundaries in the table than the cap that I set.
5. A query partitions only the pieces that contain its two bounds.
6. My insertions and deletions wait until a query's range includes them.
7. With a cap of 16 or more, and at least 8 for each place that's creeping at once, queries that creep steadily along don't each scan the rest of the array. A thousand that cross a million readings or more partition it under 50 times over in all. A wide range's two ends are two places.
8. Handing over my list doesn't sort it, or move any reading.

## Other rules
- A query that takes the table over its cap then forgets about a quarter of the boundaries at once, but never its own two bounds. It does that after it has partitioned, and before it gives its answer.
- A deletion cancels an insertion of the same value that's still waiting. The pair then takes no memory, and `stats()` doesn't count it as pending. Any other deletion waits, even of an absent value.
- An empty or reversed range touches nothing.
- A query may shift pieces outside its range or set some of their readings aside, to make room or to reclaim it, but never partitions them. `stats()` counts a reading that's set aside as a slot, and not as a pending change.
