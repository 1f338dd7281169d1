# Reviews

## 2027-01-08, of 88ffd2e
I found no wrong answer, lost reading or panic. I found two uses that take minutes where seconds would do.

Times are from built programs that import the package, on four cores. Readings are Ints, calls by rank cover everything, and the cap and the seed are the defaults unless a case says otherwise. "Shuffled N" is k × 61,803,399 mod N for each k from 0 to N − 1.

### Bugs
**1. A percentile after deletions takes 0.37 s every time, and never gets quicker with use.** That's a dashboard whose feed corrects or expires readings.
- **Input:** Start with shuffled 100,000,000. For each k from 0 to 499,999, delete k × 61,803,399 mod 100,000,000 and insert it again. After each thousand, ask for the share 99 out of 100.
- **Right:** 98,999,999 each time, in a few seconds in all. SPEC.md says that what people ask about becomes quick. The same loop takes 1.5 s if the shares 1 to 1,000 out of 1,000 are asked first, which takes 0.4 s.
- **Seen:** The right answers, in **188 s**. Each quarter of the run took 47 s. With one deletion and insertion before each call, a call takes 14 ms. README.md gives 7 µs for a deletion and a query that merges it, and this isn't among its four costlier kinds of use.
- A query of everything after each deletion is slow too: 4.6 ms each on shuffled 10,000,000. Rules 5 and 11 limit which pieces a call may partition, so if they stand in the way, that's for the owner to decide.

**2. A call by rank after each insertion of a rising feed gets steadily slower.** Timestamps, counters and running totals make such a feed.
- **Input:** Start with shuffled 1,000,000. For each k from 0 to 199,999, insert 1,000,000 + k and ask for the median. Or ask for the 10 greatest instead.
- **Right:** The median is (1,000,000 + k) / 2, rounded down, and the run takes about a second. With a cap of 64, the medians take 0.38 s and the greatest take 0.23 s, and `partitioned` ends the same as at the default cap.
- **Seen:** The right answers, in **179 s** for the medians and **168 s** for the greatest. The medians' four quarters took 15, 33, 57 and 73 s. README.md gives 2 to 5 µs for an insertion and a query that merges it. It warns of a range with many boundaries only once there's been a deletion, and here there's none.
- Taking the least or the greatest reading and deleting it, over and over, slows down likewise: 50,000 of those take 20 to 25 s on shuffled 10,000,000.

### Known gaps, for the owner to decide
README.md or NOTES.md names each of these, so they aren't counted as bugs.
- **A count after each deletion is very slow** (the open question in NOTES.md). On shuffled 100,000,000, deleting 0 to 199 with a count after each takes 48 s. A dashboard that counts after every change would stall on a feed that has deletions.
- **One such count can break the ticket's second.** On shuffled 100,000,000, delete 97 × k for each k below a million. The next 40,000 insertions and counts take 2.2 s.
- **One deletion makes a repeated median a thousand times slower.** After 60,000 scattered queries of shuffled 100,000,000, a repeat takes 0.4 µs. Once a deletion of 5 has been merged, every repeat takes 0.4 ms.

### What else I tried
- **Random runs against a plain count,** about 12,000 of them, mixing every call. They had up to 300,000 readings that were shuffled, rising, falling or mostly one value, caps from 2 to the largest Int, extreme ranks and counts, and one core or four. The 19 types included Bool, `()`, Char, u64, i128, Decimal, Duration, infinite and subnormal floats, nested tuples and a 208-byte record.
- **Edges:** a NaN inside a tuple or an array, zeros of both signs, more deletions than copies, 40 million waiting copies of one value, a copied cracker, 4 KB readings and README.md's example. All were right.
- **The limits on partitioning,** on 13 shapes of data, with up to 20 places creeping at once and the least cap that rule 7 allows. The worst were 28 passes for creeping queries (of 50), 2.4 for a first median (of 6) and 13 for a thousand percentiles (of 50).
- **The other named gaps.** A cap of 10 million only doubles a query's time by 6 million boundaries. Creeping queries take 974 passes at a cap of 2 and 226 at 4, which the owner has already accepted.
- **What README.md calls proved,** against the claims. For rules 5 and 11 it said more than they do, so I corrected it. No claim ties the pieces that are partitioned to the call's own bounds or rank once the array has a gap, a reading set aside or a change to merge. The generated tests do check that.

## 2027-01-08, of af35494
The code is the same as in the review above, so I looked where that one didn't. I found no wrong answer, lost reading or panic. I found two more uses that take minutes where seconds would do, and one that breaks rule 7's limit. All three use only narrow queries, and none is among README.md's four costlier kinds of use. Times, defaults and "shuffled N" are as above.

### Bugs
**1. A feed from two sensors gets twenty times slower as it runs.** Its readings are `(sensor, time)`, and the program asks what's new from each sensor.
- **Input:** Start with `(v mod 2, v / 2)` for each v of shuffled 100,000,000. Make 16,000 rounds, where t starts at 50,000,000 and rises by 1,000 each round. In each, for sensor s = 0 and then 1, insert `(s, t)` to `(s, t + 999)`, and ask for the range from `(s, t)` to below `(s + 1, 0)`.
- **Right:** The thousand new readings each time, in seconds in all. If sensor 1's upper bound is `:unbounded` instead, which gives the same answers, the run takes 7.6 s and keeps its pace. NOTES.md allows a feed's 32nd million four times as long as its first, with a query after each thousand changes.
- **Seen:** The right answers, in **200 s**. The first million took 0.29 s, the 22nd took 18 s and the 32nd took 5.9 s. It takes 243 s if the starting readings are in time order, and 105 s if each range ends at `(s, t + 1000)`.
- Plain Ints do it too. On shuffled 10,000,000, add the next 100 values below the least reading and the next 100 above the greatest in each round, and ask for just those two ranges. The first 25,000 rounds take 11 s, and the next 25,000 take 39 s.

**2. Refilling an array that has been emptied takes 600 times as long as filling it.** That's a counter or a time of day that starts again.
- **Input:** Start with no readings. For each k from 0 to 199,999, insert k and ask for the range from k to below k + 1. Delete them all, and make a query of everything, which gives nothing. Then run the first loop again.
- **Right:** Just k each time, in about the 0.12 s that the first loop takes. With a cap of 64, both loops take 0.13 s. README.md gives 2 to 5 µs for an insertion and a query that merges it, and these ranges have no boundaries inside them.
- **Seen:** The right answers, in **73 s**. `shifts` reaches 6.7 billion, in an array of 200,000.
- It needs no deletion. On shuffled 10,000,000, make 60,000 queries of 1,000 values, scattered from 0 to 20,000,000. Then the same loop from k = 10,000,000 takes 14 s for its first 50,000, against 0.05 s if those queries had stayed below 10,000,000.

**3. Creeping queries pass rule 7's limit if a few fixed ranges are refreshed between them.** This only hurts at a small cap.
- **Input:** With a cap of 16, start with shuffled 1,000,000. For each k from 0 to 999, ask for the range from 1,000 × k to below 1,000 × (k + 1). After each, for j from 1 to 5, ask for the 10 values from 100,000 × j.
- **Right:** Under 50 passes for the creeping queries. Only one place is creeping, so rule 7's condition on the cap is met.
- **Seen:** The creeping queries alone partition the array **115 times** over, and all the queries 554 times. With a cap of 32 those are 11 and 13. The owner may prefer to have rule 7 and README.md say that other queries need room too.

### Costs for the owner to decide
These are named in README.md, or take less than minutes, so they aren't counted as bugs.
- **Expiring readings one at a time** meets the named cost of a range with many boundaries, though its answers are tiny. On shuffled 10,000,000, for each k below 200,000, delete k and ask for everything below k + 10. That takes 98 s, against 0.2 s if the range starts at k.
- **192 deletions can take ten times as long as 193.** Take a hundred million shuffled records of an F64, a u8 and a u32, and delete 192 different ones. A query of everything then takes 9 s, and after 193 it takes 1 s. Pairs of `(F64, Int)` take 4 to 5.5 s against 1.1 s when built with `--no-avx512`. The count does the same, also with i128 and 16-byte arrays.
- **Merging a very large backlog briefly takes six times the readings' memory.** Inserting a hundred million Ints into an empty cracker takes 2 GB, and the first median peaks at 5 GB. README.md gives such a cost only for the count.

### What else I tried
All of these were right, or within their limits.
- **Other builds.** I ran importers/many_types' comparison with a plain list on 13 types with `--no-avx512`, including a ranged Int and Moment. I ran it on two types, at 30,000 readings, with `--dev` and as JavaScript, where the Ints were beyond 2^53. A JavaScript run of all 13 hit my limit of 200 s, with no failure by then. README.md's example passes `stet release` in a project of its own.
- **Callers.** Crackers inside parallel loops and tasks, and a closure that feeds and queries a second cracker.
- **Waiting changes.** Every sequence of 8 steps that insert 0.0 or -0.0, delete it, or ask for the count and the stats, checking the signs. Also runs of insertions and deletions of one value, around 65,536 and 131,072 long.
- **Rule 7 in other company,** up and down at a cap of 16, on a million and a hundred million readings: overlapping and growing windows, moving percentiles, paging by `least` or `greatest`, drilling down, and changes in between. The worst was 33 passes, apart from bug 3. At the default cap with a full table, it was 14.
- **A feed's pace with about 30 million changes waiting,** for Ints, floats and pairs, with queries or medians inside the backlog. No late million took three times as long as the first.
- **Memory.** A window of 1,000 that slides over a hundred million insertions stays at 8 MB. After 32 million insertions are nearly all canceled, the process keeps most of its 0.6 GB, but later changes reuse it.
