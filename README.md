# cracking

This Stet package is for a program that has a very large list of unsorted readings, and doesn't know which ranges anyone will ask about. It answers range queries and percentiles without sorting the list first. Each query puts a little of the list in order, so the regions that people ask about become quick. You can insert and delete readings as you go.

## An example
Make a program and add the package to it, where DIR is the full path of this folder:

```sh
stet new example tool empty
cd example
stet add DIR local/cracking
```

Put this in src/main.stet, and run it with `stet run src/main.stet`. The comments show what it prints.

```stet
import local/cracking { Cracker }

fn main() {
  var readings = Cracker<Int>.new([40, 10, 30, 20])
  total = readings.range(15, 35, found => found.sum())
  Console.print("{total}")  // 50

  readings.insert(25)
  readings.delete(30)
  large = readings.query(:excluding(20), :unbounded, found => found.sorted())
  Console.print("{large}")  // [25, 40]

  median = readings.percentile(:unbounded, :unbounded, 1, 2) else return
  worst = readings.greatest(:unbounded, :unbounded, 2, found => found.sorted())
  Console.print("{median} {worst}")  // 20 [25, 40]
}
```

A query lends its answer to your closure as one read-only slice, in no particular order, and returns what the closure returns. To keep the answer, pass `found => copy found`.

For a larger example, run `stet run demo/main.stet` in this folder.

## How it works
A *reading* is any plain value with an order, such as an integer, a float or a tuple like `(value, row)`. It's *live* if it was in your list or has been inserted, and hasn't been deleted. A *cracker* keeps the readings in one array.

The array is divided into *pieces*. The pieces are in order, but the readings within one aren't. At first there's just one. A query *partitions* the pieces that contain its two bounds, which means that it moves their smaller readings ahead of the rest. Each place where it divided a piece is remembered as a *boundary*, and the answer is all that lies between two of those.

The table of boundaries has a *cap*. A call that goes over it *forgets* about a quarter of them: those that are cheapest to make again and have gone unused the longest.

Queries that *creep* steadily along would each scan the rest of the array to shave off a sliver. So if a bound is near the edge of a large piece, the piece first gets a *random split* near its middle, up to 62 times.

An insertion or a deletion waits outside the array until a call's range includes it. That call *merges* it, by making the change in the array. A deletion can leave a *gap* of free slots between two pieces. An insertion takes the slots just above its range, and any readings there are *set aside* until they're asked for. The array is packed together again when about a fifth of it is gaps, or too many readings are set aside.

A merge visits every piece in its range, so boundaries that merges keep passing over, and that no call uses, are forgotten even if the table has room. That's called *thinning*.

A reading's *rank* is its position, counted from 0, if its range were sorted. A *call by rank* counts as a query of its range, and then keeps splitting the piece that has the rank until it finds the reading. It also *halves* the large pieces that its merge had to search for deletions, so that later searches are shorter.

Large pieces are partitioned, and wide ranges merged, on all cores. `STET_CORES` limits that, and doesn't change any answer or its order.

## The calls
| Call | What it does |
|-|-|
| `Cracker.new(readings, max_boundaries, seed)` | Takes over a list. The cap can be any number from 2 up, and defaults to 131,072. The seed for random splits defaults to 0. |
| `range(low, high, use_answer)` | Finds the readings that are at least `low` and less than `high`. |
| `query(low, high, use_answer)` | Does the same, where each bound is `:including(x)`, `:excluding(x)` or `:unbounded`. |
| `at_rank(low, high, rank)` | Gives the reading at a rank, or none if there's no such rank. |
| `percentile(low, high, part, whole)` | Gives the least reading that has at least `part` out of `whole` of the readings at or below it, or none if there are no readings. It fails with `BadShare` unless `whole` is from 1 to a billion and `part` is from 0 to `whole`. |
| `least(low, high, count, use_answer)`, `greatest(…)` | Lends exactly that many of the least or greatest readings, or all of them if there are fewer. A negative count fails with `NegativeCount`. |
| `insert(reading)` | Adds a reading. |
| `delete(reading)` | Removes one copy of a reading, if any is live. |
| `live_count()` | Gives the number of live readings. |
| `stats()` | Counts the boundaries, the values that have a change waiting and the work done so far. |
| `is_sound()` | Checks every reading against the boundaries. It's for tests. |

The calls by rank are `at_rank`, `percentile`, `least` and `greatest`. They take the same bounds as `query`, and count every copy of a reading. `live_count()` and `stats()` need a cracker that you can edit, since they keep their results for next time.

A call that's given a NaN fails with `Unordered`. Readings that compare equal, as 0.0 and -0.0 do, count as the same reading.

## What's proved
These rules are proved of the real code, including its vector and parallel parts, for readings that are `Int`, `F64` or `(F64, Int)`. They hold for any readings, cap and seed, and after any sequence of calls, even those whose closure fails. The numbers are those in NOTES.md.

- A query gives exactly the live readings in its range, each as often as it occurs (rule 1).
- Every boundary has the smaller readings before it, and all the rest after it (rule 2).
- Repeating a query straight away moves nothing. With a cap of 4 or more, nor does repeating a call by rank (rule 3).
- No call leaves more boundaries than your cap, and during a call there are never more than 128 over it (rule 4).
- If a call has nothing to merge, and the array has no gaps and nothing set aside, it moves only the readings in the pieces that contain its bounds or its rank (part of rule 5).
- An insertion or a deletion doesn't touch the array. A query or a call by rank merges the changes in its range, and leaves the others waiting (rule 6).
- `Cracker.new` leaves every reading where it was (rule 8).
- Asking for the stats or the count leaves the array as it was, and every change waiting (rule 9).
- A call by rank finds the readings that sorting its range would, with no rounding error in a percentile (rule 10).
- The count is exactly the number of readings that a query of everything would give (rule 11).
- A call is refused if it's given a NaN, a bad share or a negative count, and never otherwise. A refused call changes nothing.

The proofs are about calls that return. Rules 1, 3 and 10 rely on a call having made and kept the boundaries that it needs. That's checked on every call, which would panic if it hadn't. The proofs use three closures, which ignore the answer, copy it or fail. They assume the claims of Stet's library, and that parallel work gives what a plain loop would.

## What's only tested
- Once you insert or delete, it's only tested that a call partitions just the pieces that rule 5 allows. Halving is proved to move only the readings in the pieces that it's given, but that each of those had a deletion is only tested.
- Only tests show that no call panics or hangs, and that the numbers in `stats()` are exact.
- Other types of reading run the same code. Nine kinds are compared with a plain list.
- Tests check which boundaries are forgotten or thinned out, that random splits are only occasional, and that insertions don't keep shifting the array.

Nothing about time or memory is proved. The following limits are tested, and those that depend on random splits are no promise about every seed.

- A thousand creeping queries partition a million readings or more under 50 times over, counting just their own work (rule 7). That needs a cap of at least 16, with 8 for the creeping place and 8 for every other place that you ask about between two of its steps. A wide range's two ends are two places, and so is a call by rank that's somewhere new each time.
- For a million readings or more, at the default cap and seed, a first median partitions the array under 6 times over, and a thousand percentiles in order under 50 times in all. The same percentile after another thousand insertions costs little more than a query of its range, unless they move its rank into a large piece.
- Tens of millions of changes may wait at once. With a query after each hundred or each thousand changes, the 32nd million takes at most four times as long as the first.
- At the default cap, with no warming up, a feed of changes takes seconds and not minutes if you make a call by rank or a narrow query after each change or batch. That holds whether it rises, falls, expires or corrects readings, grows in several places, or arrives where the array is empty.
- 40,000 changes, with `stats()` after each, take under a second. So do 40,000 insertions with `live_count()` after each, even on a hundred million readings. Counting again with no change in between takes next to no time, but the first count after a deletion may be slow.

## Speed
These times are for a hundred million readings that follow a bell curve, on four cores of a shared Xeon with AVX-512. They vary by about a tenth between runs, and include the caller's own sums, which take about a second.

| Work | Integers | Floats | (float, row) |
|-|-:|-:|-:|
| Handing over the list, and 100 queries of mixed widths | 0.30 s | 0.32 s | 0.76 s |
| 200,000 narrow queries, mostly in busy regions, summed | 1.8 s | 2.1 s | 3.7 s |
| 50,000 creeping queries, summed | 0.09 s | 0.21 s | 0.26 s |
| 200 rounds of 2,000 changes, 20 narrow queries and a wide one | 0.17 s | 0.47 s | 0.63 s |
| 2,000,000 changes, 1,000 narrow queries and one of everything | 0.09 s | 0.22 s | 0.34 s |
| **In all** | **2.5 s** | **3.3 s** | **5.7 s** |
| In all, on one core | 2.8 s | 4.3 s | 8.5 s |
| The list's own memory | 781 MB | 781 MB | 1,563 MB |
| The program's peak | 801 MB | 865 MB | 1,680 MB |

To repeat them, run `stet build bench/sensors.stet -o tmp/sensors && tmp/sensors floats`, or give it `ints` or `pairs`.

bench/main.stet times single calls, on a hundred million shuffled Ints. A query covers 1,000 values unless the row says otherwise. Sorting the same list takes 3.4 s.

| Work | Time for each |
|-|-:|
| The first query | 42 ms |
| The next 100, scattered | 2.3 ms |
| The next 10,000 | 48 µs |
| The next 2,000,000 | 4 µs |
| A repeated query | 0.14 µs |
| 100,000 queries that creep across a new array | 11 µs |
| Recording a change | 0.08 µs |
| A change and then `stats()` | 1 µs, or 4 µs with 32 million waiting |
| An insertion and then `live_count()` | 0.1 µs |
| The first `live_count()` after a deletion | 20 µs, or up to 60 ms in a new array |
| The same, with 1,000 deletions waiting | 1 ms, or 0.5 s in a new array |
| The same, with 1,000,000 | 0.2 s, or 1.7 s in a new array |
| A deletion and a query that merges it | 7 µs |
| An insertion and a query that merges it | 2 to 5 µs |
| The same, alternating with queries of half the array | 0.8 ms |
| A query of everything that merges 2,000,000 changes | 0.1 s, or 1.7 s in a new array |
| The median of a new array | 75 ms |
| The 100 greatest, after that | 20 ms |
| A repeated median | 0.3 µs |
| 1,000 insertions, and the median again | 0.1 ms, as with a query of everything |
| 1,000 percentiles in order | 0.4 ms |

These are averages. Now and then a query shifts much of the array, or a change takes a few milliseconds to sort those before it. A query or `stats()` may also have to file the newer waiting changes among the older ones, which takes about a tenth of a second for 400,000.

A feed of 32 million scattered insertions, with a query elsewhere after each thousand, takes about 0.35 s for its first million and 0.5 s for its last. With a query after each hundred, those are 0.7 s and 0.8 s.

The next feeds start from a shuffled array, with the default cap. To repeat them, run `stet build test/query_after_each_change.stet -o tmp/feeds && tmp/feeds alone`.

| Feed | In all |
|-|-:|
| 500 rounds of 1,000 corrections to a hundred million readings, and a percentile | 2.7 s, nearly all in the first rounds |
| 200,000 rising or falling insertions into a million, with a median after each | 0.4 s |
| Taking the least of ten million and deleting it, 100,000 times | 0.3 s |
| 32 million readings from two sensors, with a query after each thousand | 4 s |
| Refilling an emptied array with 200,000, with a query after each | 0.3 s |

### What costs more
- **A wide query that merges deletions searches its large pieces every time,** since a query only partitions at its bounds. That takes 0.4 s for 1,000 deletions in a new array of a hundred million. To avoid it, make a call by rank of the same range just before the query, such as `at_rank(low, high, -1)`, which seeks nothing. That merges the deletions and halves their pieces, so the two calls soon take under 2 ms. Asking once for a thousand percentiles does about as well.
- **A range with very many boundaries in it takes time to visit.** Once a deletion has left a gap anywhere, a call visits each of them, even if it's a repeat or finds nothing. That takes about 0.3 ms for 80,000. A call that merges a change visits them too, and a long run of merges only thins out the boundaries that go unused. On a hundred million readings, rounds of 100 insertions, a percentile and 20 scattered queries stay at 4 ms each.
- **Merging up to 192 deletions into one large piece can be slower than merging more.** For some types of reading, such as a record of an F64, a u8 and a u32, 192 take 9 s on a hundred million, and 193 take 1 s. The same goes for the count.
- **Merging very many changes at once takes memory.** A call that merges a hundred million waiting insertions of Ints peaks at 5 GB.
- **A cap in the millions slows each new boundary.** Adding one takes time in proportion to the table's size, which shows from about two million.
- **Changes can move a rank into a large piece,** which that one call then has to partition. That happens if the rank was beside a query's bound or at the end of a very common value, and now and then as it drifts.
- **The first count after each deletion starts again.** It searches for all the deletions that are waiting, and briefly copies all the waiting changes, at 24 bytes each for Ints. With 32 million insertions waiting, that takes about 0.8 s. A query merges the changes in its range, so later counts skip those.

## Working on the package
cracking.stet has the public calls, and src/array.stet shows their steps. `stet doc FILE --code` prints a file without its proofs.

proved.stet has the claims, in the order of NOTES.md. From an empty cache, `stet prove --thorough` takes about twenty minutes. A program that imports the package has nothing to prove.

`stet test` runs the tests in tests/, which are grouped by rule. With `--scripts`, it also runs the programs in test/, which check answers and costs on up to a hundred million readings.
