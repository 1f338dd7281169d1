# Notes

## Rules that must always hold
1. A query gives me exactly the live readings in my range, each as often as it occurs, counting every insertion and deletion that I've made, however many of them are waiting.
2. Every remembered boundary has only smaller readings before it, and all the rest after it.
3. If I repeat a query straight away, with no change in between, nothing moves. With a cap of 4 or more, the same goes for a call by rank (`at_rank`, `percentile`, `least` or `greatest`).
4. No call leaves more boundaries in the table than the cap that I set. During a call, the table never holds more than the cap plus 128, whatever the readings and the seed.
5. A query partitions only the pieces that contain its two bounds. A call by rank partitions only pieces that contain its bounds or the rank that it seeks, or from which it merges a deletion.
6. My insertions and deletions wait until a query's range includes them, however many there are.
7. With a cap of 16 or more, queries that creep steadily along don't each scan the rest of the array. The cap must have 8 for the creeping place, and 8 for every other place that I ask about between two of its steps. A thousand that cross a million readings or more then partition it under 50 times over, counting just their own work. A wide range's two ends are two places, and so is a call by rank that's somewhere new each time.
8. Handing over my list doesn't sort it, or move any reading.
9. Asking for the stats or the count never changes which readings a later call finds. Neither is a query, so neither moves a reading or merges a change into the array.
10. A call by rank gives what I'd get by sorting the live readings in my range, whatever ties and waiting changes there are.
11. `live_count()` is exactly the number of readings that a query of everything would give me at that moment.

## Other rules
- An empty or reversed range touches nothing. In any other, a call by rank merges the changes even if it then gives nothing, as for a negative rank or a count of 0.
- A deletion of 0.0 or -0.0 may remove either. If insertions of both are waiting at once, all come back with the sign of the oldest.
- A deletion cancels an insertion of the same value that's still waiting. `stats()` doesn't count the pair as pending. Its memory is freed no later than the next `stats()`, or the next query that covers it or finds over 400,000 values newly changed. Any other deletion waits, even of an absent value.
- A query may shift pieces outside its range or set some of their readings aside, to make room or to reclaim it, but never partitions them. `stats()` counts a reading that's set aside as a slot, and not as a pending change.
- A call that takes the table over its cap forgets as few as an eighth of the boundaries at once, if the least useful quarter are neighbors, and repeats that if it's still over. It does so after it has partitioned, and before it gives its answer.
- A call never forgets its own two bounds. With a cap of 4 or more, a call by rank also keeps the two boundaries around what it found. With a cap of 2 or 3 it may forget those, so a repeat may move readings.
- Thinning takes only boundaries that many merges have passed over since a call last used them or deleted a reading beside them. The piece that's left has at most 24 times the square root of the number of readings. `stats()` counts those boundaries as forgotten.
- A call by rank halves each large piece that it searches for a deletion, even of an absent value, unless those searches were a small part of its merge. It leaves alone a piece of up to 4,096 readings, or up to 16 times the number of readings divided by the cap. `stats()` counts these as random splits.
