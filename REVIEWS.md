# Reviews

## 2027-01-08, of 88ffd2e
I found no wrong answer, lost reading or panic. I found two uses that take minutes where seconds would do.

Times are from built programs that import the package, on four cores. Readings are Ints, calls by rank cover everything, and the cap and the seed are the defaults unless a case says otherwise. "Shuffled N" is k × 61,803,399 mod N for each k from 0 to N − 1.

### Bugs
**1. A percentile after deletions takes 0.37 s every time, and never gets quicker with use.** That's a dashboard whose feed corrects or expires readings.
- **Input:** Start with shuffled 100,000,000. For each k from 0 to 499,999, delete k × 61,803,399 mod 100,000,000 and insert it again. After each thousand, ask for the share 99 out of 100.
- **Right:** 98,999,999 each time, in a few seconds in all. SPEC.md says that what people ask about becomes quick. The same loop takes 1.5 s if the shares 1 to 1,000 out of 1,000 are asked first, which takes 0.4 s.
- **Seen:** The right answers, in **188 s**. Each quarter of the run took 47 s. With one deletion and insertion before each call, a call takes 14 ms. README.md gives 7 µs for a deletion and a query that merges it, and this isn't among its four costlier kinds of use.
- A query of everything after each deletion is slow too: 4.6 ms each on shuffled 10,000,000. Rules 5 and 11 limit which pieces a call may partition, so if they stand in the way, that's for the owner to decide.

**2. A call by rank after each insertion of a rising feed gets steadily slower.** Timestamps, counters and running totals make such a feed.
- **Input:** Start with shuffled 1,000,000. For each k from 0 to 199,999, insert 1,000,000 + k and ask for the median. Or ask for the 10 greatest instead.
- **Right:** The median is (1,000,000 + k) / 2, rounded down, and the run takes about a second. With a cap of 64, the medians take 0.38 s and the greatest take 0.23 s, and `partitioned` ends the same as at the default cap.
- **Seen:** The right answers, in **179 s** for the medians and **168 s** for the greatest. The medians' four quarters took 15, 33, 57 and 73 s. README.md gives 2 to 5 µs for an insertion and a query that merges it. It warns of a range with many boundaries only once there's been a deletion, and here there's none.
- Taking the least or the greatest reading and deleting it, over and over, slows down likewise: 50,000 of those take 20 to 25 s on shuffled 10,000,000.

### Known gaps, for the owner to decide
README.md or NOTES.md names each of these, so they aren't counted as bugs.
- **A count after each deletion is very slow** (the open question in NOTES.md). On shuffled 100,000,000, deleting 0 to 199 with a count after each takes 48 s. A dashboard that counts after every change would stall on a feed that has deletions.
- **One such count can break the ticket's second.** On shuffled 100,000,000, delete 97 × k for each k below a million. The next 40,000 insertions and counts take 2.2 s.
- **One deletion makes a repeated median a thousand times slower.** After 60,000 scattered queries of shuffled 100,000,000, a repeat takes 0.4 µs. Once a deletion of 5 has been merged, every repeat takes 0.4 ms.

### What else I tried
- **Random runs against a plain count,** about 12,000 of them, mixing every call. They had up to 300,000 readings that were shuffled, rising, falling or mostly one value, caps from 2 to the largest Int, extreme ranks and counts, and one core or four. The 19 types included Bool, `()`, Char, u64, i128, Decimal, Duration, infinite and subnormal floats, nested tuples and a 208-byte record.
- **Edges:** a NaN inside a tuple or an array, zeros of both signs, more deletions than copies, 40 million waiting copies of one value, a copied cracker, 4 KB readings and README.md's example. All were right.
- **The limits on partitioning,** on 13 shapes of data, with up to 20 places creeping at once and the least cap that rule 7 allows. The worst were 28 passes for creeping queries (of 50), 2.4 for a first median (of 6) and 13 for a thousand percentiles (of 50).
- **The other named gaps.** A cap of 10 million only doubles a query's time by 6 million boundaries. Creeping queries take 974 passes at a cap of 2 and 226 at 4, which the owner has already accepted.
- **What README.md calls proved,** against the claims. For rules 5 and 11 it said more than they do, so I corrected it. No claim ties the pieces that are partitioned to the call's own bounds or rank once the array has a gap, a reading set aside or a change to merge. The generated tests do check that.
