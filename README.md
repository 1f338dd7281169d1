# cracking

An array that sorts itself through use. Each range query partitions just the pieces that contain its two bounds and remembers where it divided them. The regions that people ask about become quick, with no initial sort.

Add it to a Stet program with `stet add DIR local/cracking`, where DIR is this folder.

```stet
import local/cracking { Cracker }

fn main() {
  var readings = Cracker<Int>.new([40, 10, 30, 20])
  total = readings.range(15, 35, found => found.sum())
  Console.print("{total}")  // 50

  readings.insert(25)
  readings.delete(30)
  large = readings.query(:excluding(20), :unbounded, found => found.sorted())
  Console.print("{large}")  // [25, 40]

  median = readings.percentile(:unbounded, :unbounded, 1, 2) else return
  worst = readings.greatest(:unbounded, :unbounded, 2, found => found.sorted())
  Console.print("{median} {worst}")  // 20 [25, 40]
}
```

| Call | What it does |
|-|-|
| `Cracker.new(readings, max_boundaries, seed)` | Takes over a list. The cap on boundaries can be any number from 2 up. It defaults to 131,072, and the seed for random splits to 0. |
| `range(low, high, use_answer)` | Finds the readings that are at least `low` and less than `high`. |
| `query(low, high, use_answer)` | The same, where each bound is `:including(x)`, `:excluding(x)` or `:unbounded`. |
| `at_rank(low, high, rank)` | Gives the reading at a rank, counted from 0, or none if there's no such rank. |
| `percentile(low, high, part, whole)` | Gives the least reading that has at least `part` out of `whole` of the readings at or below it, or none if there are no readings. It fails with `BadShare` unless `whole` is from 1 to a billion and `part` is from 0 to `whole`. |
| `least(low, high, count, use_answer)`, `greatest(…)` | Finds exactly that many of the least or greatest readings, or all of them if there are fewer. A negative count fails with `NegativeCount`. |
| `insert(reading)` | Adds a reading. |
| `delete(reading)` | Removes one copy of a reading, if any is live. |
| `live_count()` | Gives the number of live readings, as a query of everything would find them. Like `stats()`, it needs a cracker that you can edit, but moves no reading and merges no change. It takes next to no time, except for the first call after a deletion, which searches the pieces that have deletions waiting (see Speed). |
| `stats()` | Counts the boundaries, the pending changes and the work done so far. It needs a cracker that you can edit, since it keeps its count for next time, but it moves no reading and merges no change. |
| `is_sound()` | Checks every reading against the boundaries. It reads the whole array, so it's for tests. |

A query lends its answer to your closure as one read-only slice of the array, in no particular order, and returns what the closure returns. To keep the answer, pass `found => copy found`.

`at_rank`, `percentile`, `least` and `greatest` are the *calls by rank*. Each takes the same bounds as `query`, counts every copy of the live readings between them, and counts as a query of that range. `least` and `greatest` lend their answers as a query does.

A reading is any plain value with an order: an integer, a float, or a tuple such as `(value, row)`. A call that's given a NaN fails with `Unordered`. A call that's refused changes nothing.

demo/main.stet is a program to start from: `stet build demo/main.stet -o tmp/demo && tmp/demo`.

## How it works
- **Random splits.** A large piece is sampled before it's partitioned. If the bound is near its edge, as a creeping query's is, the piece is first split at the sample's median, up to 62 times for each bound. Those splits take room in the table, so they only protect you with a cap of 16 or more. It must have 8 for the creeping place, and 8 for every other place that you ask about between two of its steps. A thousand creeping queries then partition the array under 50 times over, counting just their own work. A wide range's two ends are two places, and so is a call by rank that's somewhere new each time.
- **Changes** are logged, and then counted in sorted batches, where they wait until a query's range includes them. New ones are counted apart from older ones and handed down in bulk, so a feed keeps its pace with tens of millions waiting. Deletions leave gaps between pieces. Insertions take the slots just above their range, and any readings there are set aside until they're asked for. The array is compacted, and those readings are put back, when about a fifth of it is gaps or too many are set aside.
- **Ranks.** Once its range is merged, a rank names one slot of the array. The piece with that slot is split at random, near its middle but clear of the rank, until it's small. Then the reading and its equals get a boundary on each side. The least or greatest few only need their edge to be a boundary. If the merge had to search large pieces for deletions, each of those is halved too, so a percentile that you keep refreshing gets quicker. All of those splits are remembered, and counted in `stats()`.
- **The count** is kept from one call to the next, and each insertion adds one to it. A deletion may be of an absent value, so the next `live_count()` works it out again, by looking for each waiting deletion's reading.
- **Forgetting.** A query that takes the table over its cap ends by dropping about a quarter of the boundaries: those that would be cheapest to make again and have gone unused the longest.
- **Thinning.** A merge visits every piece in its range, and may shift those above it. So boundaries that merges keep passing over, and that no call uses, are forgotten even if the table has room. Those between empty pieces go first, and those between large ones stay.
- **Cores.** Large pieces are partitioned, and wide ranges merged, on all cores. `STET_CORES` limits that, and doesn't change any answer or its order.

## Speed
These are for a hundred million readings that follow a bell curve, on four cores of a shared Xeon with AVX-512. They vary by about a tenth between runs, and include the caller's own sums, which take about a second.

| Work | Integers | Floats | (float, row) |
|-|-:|-:|-:|
| Handing over the list, and 100 queries of mixed widths | 0.30 s | 0.32 s | 0.76 s |
| 200,000 narrow queries, mostly in busy regions, summed | 1.8 s | 2.1 s | 3.7 s |
| 50,000 creeping queries, summed | 0.09 s | 0.21 s | 0.26 s |
| 200 rounds of 2,000 changes, 20 narrow queries and a wide one | 0.17 s | 0.47 s | 0.63 s |
| 2,000,000 changes, 1,000 narrow queries and one of everything | 0.09 s | 0.22 s | 0.34 s |
| **In all** | **2.5 s** | **3.3 s** | **5.7 s** |
| In all, on one core | 2.8 s | 4.3 s | 8.5 s |
| The list's own memory | 781 MB | 781 MB | 1,563 MB |
| The program's peak | 801 MB | 865 MB | 1,680 MB |

To repeat them: `stet build bench/sensors.stet -o tmp/sensors && tmp/sensors floats`, or `ints` or `pairs`.

bench/main.stet times single calls, on a hundred million shuffled Ints. A query covers 1,000 values unless the row says otherwise. Sorting the same list takes 3.4 s.

| Work | Time for each |
|-|-:|
| The first query | 42 ms |
| The next 100, scattered | 2.3 ms |
| The next 10,000 | 48 µs |
| The next 2,000,000 | 4 µs |
| A repeated query | 0.14 µs |
| 100,000 queries that creep across a new array | 11 µs |
| Recording a change | 0.08 µs |
| A change and then `stats()` | 1 µs, or 4 µs with 32 million waiting |
| An insertion and then `live_count()` | 0.1 µs |
| The first `live_count()` after a deletion | 20 µs, or up to 60 ms in a new array |
| The same, with 1,000 deletions waiting | 1 ms, or 0.5 s in a new array |
| The same, with 1,000,000 | 0.2 s, or 1.7 s in a new array |
| A deletion and a query that merges it | 7 µs |
| An insertion and a query that merges it | 2 to 5 µs |
| The same, alternating with queries of half the array | 0.8 ms |
| A query of everything that merges 2,000,000 changes | 0.1 s, or 1.7 s in a new array |
| The median of a new array | 75 ms |
| The 100 greatest, after that | 20 ms |
| A repeated median | 0.3 µs |
| 1,000 insertions, and the median again | 0.1 ms, as with a query of everything |
| 1,000 percentiles in order | 0.4 ms |

These are averages: now and then a query shifts much of the array, or a change waits a few milliseconds for the log to be counted. A query or `stats()` may also have to hand the newer changes down to the older ones, which takes about a tenth of a second for 400,000.

A feed of 32 million scattered insertions, with a query elsewhere after each thousand, takes about 0.35 s for its first million and 0.5 s for its last. With a query after each hundred, those are 0.7 s and 0.8 s. test/backlog_answers.stet and test/backlog_pace.stet print such times.

These feeds start from a shuffled array, with the default cap. To repeat them, and check each against its time limit: `stet build test/query_after_each_change.stet -o tmp/feeds && tmp/feeds alone`.

| Feed | In all |
|-|-:|
| 500 rounds of 1,000 corrections to a hundred million readings, and a percentile | 2.7 s, nearly all in the first rounds |
| 200,000 rising or falling insertions into a million, with a median after each | 0.4 s |
| Taking the least of ten million and deleting it, 100,000 times | 0.3 s |
| 32 million readings from two sensors, with a query after each thousand | 4 s |
| Refilling an emptied array with 200,000, with a query after each | 0.3 s |

Some kinds of use cost more than those tables suggest:
- **A wide range query that merges deletions** searches its large pieces every time, since a query only partitions at its bounds. That's 0.4 s for 1,000 deletions in a new array of a hundred million. To avoid it, make a call by rank of the same range just before the query, such as `at_rank(low, high, -1)`, which seeks nothing. That merges the deletions and halves their pieces, so the two calls soon take under 2 ms. Asking once for a thousand percentiles does about as well.
- **A range with very many boundaries in it.** Once a deletion has left a gap anywhere, a call visits each of them, even if it's a repeat or finds nothing. That's about 0.3 ms for 80,000. A call that merges a change visits them too, but a long run of those thins them out.
- **Merging up to 192 deletions into one large piece.** For some types of reading, such as a record of an F64, a u8 and a u32, 192 take several times as long as 193: 9 s against 1 s on a hundred million. The count does the same.
- **Merging a very large backlog.** A call that merges a hundred million waiting insertions of Ints peaks at 5 GB.
- **A cap in the millions.** Adding a boundary takes time in proportion to the table's size, which shows from about two million.
- **A rank that changes move into a large piece.** That happens if it was beside a query's bound or at the end of a very common value, and now and then as it drifts. That one call has to partition the piece.
- **A count after every deletion.** Each one starts again, so it searches for all the deletions that are waiting, and briefly copies all the waiting changes, at 24 bytes each for Ints. With 32 million insertions waiting, that's about 0.8 s. A query merges the changes in its range, so later counts skip those.

## What's proved
These are proved of the code that really runs, including its vector and parallel parts, for readings that are `Int`, `F64` or `(F64, Int)`. They hold for any readings, cap and seed, and after any sequence of calls, including those whose closure fails. Readings that compare equal, as 0.0 and -0.0 do, count as the same. The numbers are those of the rules in NOTES.md. The claims are in proved.stet, with more for rules 4 and 5 in src/array.stet, src/pieces.stet and src/halving.stet.
- **A query gives exactly the live readings in its range** (1), each as often as it occurs. Live means what you'd have by making each insertion and deletion at once, in a plain list.
- **Every boundary has the smaller readings before it, and all the rest after it** (2).
- **Repeating a query straight away moves nothing** (3): no reading, no boundary and no waiting change.
- **No call leaves more boundaries than your cap** (4), and during a call there are never more than 128 over it.
- **A query partitions only the pieces that contain its bounds** (5). This is only partly proved, as the next list says.
- **Changes wait** (6). An insertion or a deletion doesn't touch the array. A query or a call by rank merges the changes in its range, and leaves the others waiting.
- **There's no initial sort** (8). `Cracker.new` leaves every reading where it was.
- **Asking for the stats or the count never changes which readings a later call finds** (9). Both leave the array and its boundaries as they were, and every change waiting.
- **A call by rank finds the readings that sorting its range would** (10). For a percentile, that's the least reading with the share at or below it, with no rounding error.
- **A call by rank partitions only the pieces that contain its bounds or its rank, or from which it merges a deletion** (5). This is only partly proved too.
- **With a cap of 4 or more, repeating a call by rank straight away moves nothing** (3).
- **The count is exactly the number of readings that a query of everything would give** (11).
- **A call is refused if it's given a NaN, a bad share or a negative count, and never otherwise.** A refused call changes nothing.

Where the proofs stop:
- Rule 5 is proved for a call that has no changes to merge, in an array with no gaps and no readings set aside. Such a call moves no reading outside those pieces. Merging changes can leave gaps or set readings aside, so once you insert or delete, count this rule as only tested. Halving is proved to move only the readings in the pieces that it's given, but that each of those had a deletion is only tested.
- The proofs are about calls that return. Only tests show that no call panics or hangs.
- That a call has made and kept the boundaries it needs, at its bounds and around its rank, is checked on every call. Rules 1, 3 and 10 rely on that check, and the call would panic if it failed.
- The proofs say nothing about time or memory, or about the numbers in `stats()`.
- They're for three closures: one that ignores the answer, one that copies it and one that fails. Like those, yours can't change the answer.
- Other types of reading run the same code, but are only tested.
- The proofs assume the claims of Stet's library, and that parallel work gives what a plain loop would.

A program that imports the package has nothing to prove. The lemmas are in src/proofs/, and `stet doc FILE --code` prints a file without its proofs. From an empty cache, `stet prove --thorough` takes about twenty minutes on four cores.

## What's only tested
- **Creeping queries stay cheap** (7). That's tested at a cap of 16, in four directions, with generated seeds on 20,000 readings and in test/creeping.stet on up to ten million, and upward on a hundred million. Wide windows are tested on a million, one at a cap of 16 and two at 32. So is creeping with up to nine other queries or calls by rank between steps, fixed or scattered, at the least cap that the rule allows. It depends on random samples, so it's no promise about every seed.
- **Calls by rank are cheap.** test/ranks.stet allows a first median 6 passes over the array and a thousand percentiles 50, on a million readings in three orders with from one to a million different values. It checks first medians of a hundred million too, and creeping medians at a cap of 16. After a thousand insertions, it allows the same percentile to partition a twentieth of a million readings, and to take three times as long as a query. These depend on random samples too.
- **A query over the cap forgets about a quarter of the boundaries.** That's tested with generated caps up to 1,024, and in test/forgetting.stet up to 500,000.
- **A feed keeps its pace.** test/backlog_answers.stet and test/backlog_pace.stet time several kinds with up to 32 million changes waiting, and allow four times as long as with none.
- **A feed that's asked about as it goes takes seconds.** test/query_after_each_change.stet times eleven of them, and allows five times their limits when it shares the cores with the other scripts. Generated feeds check the causes: that merges are left with few pieces to visit or shift, that few readings stay set aside, and that calls by rank leave short searches for deletions.
- **`stats()` is exact and quick.** test/stats_after_each_change.stet calls it after each of 40,000 changes, and allows a second. A generated test checks that neither it nor `live_count()` even changes an answer's order, or the sign of a zero.
- **`live_count()` is quick.** test/live_count.stet calls it twice after each of 40,000 insertions into a hundred million readings, and allows a second. It does that with deletions waiting too, and with queries or `stats()` in between. The first count after a deletion has no time limit.
- **Which boundaries are forgotten or thinned out,** that random splits are only occasional, and that insertions don't keep shifting the array. These have example tests.
- **Other types.** test/many_types.sh compares nine kinds of reading with a plain list, using the vector code and all cores. It also checks the boundaries, the readings that are set aside, how many changes are waiting and the count.
- **No call panics or hangs.** test/upheavals.stet looks hardest, by emptying and refilling arrays that have thousands of boundaries.
- **The full size.** test/full_size.stet checks answers and boundaries on a hundred million readings.

Generated runs on integers, floats and tuples also check rules 1 to 6, 10 and 11 against a plain list after every query or call by rank, so most slips show up in `stet test`, without waiting for the proofs.
