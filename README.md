# cracking

An array that sorts itself through use. Each range query partitions just the pieces that contain its two bounds and remembers where it divided them. The regions that people ask about become quick, with no initial sort.

Add it to a Stet program with `stet add DIR local/cracking`, where DIR is this folder.

```stet
import local/cracking { Cracker }

fn main() {
  var readings = Cracker<Int>.new([40, 10, 30, 20])
  total = readings.range(15, 35, found => found.sum())
  Console.print("{total}")  // 50

  readings.insert(25)
  readings.delete(30)
  large = readings.query(:excluding(20), :unbounded, found => found.sorted())
  Console.print("{large}")  // [25, 40]
}
```

| Call | What it does |
|-|-|
| `Cracker.new(readings, max_boundaries, seed)` | Takes over a list. The cap on boundaries defaults to 131,072, and the seed for random splits to 0. |
| `range(low, high, use_answer)` | Finds the readings that are at least `low` and less than `high`. |
| `query(low, high, use_answer)` | The same, where each bound is `:including(x)`, `:excluding(x)` or `:unbounded`. |
| `insert(reading)` | Adds a reading. |
| `delete(reading)` | Removes one copy of a reading, if any is live. |
| `stats()` | Counts the boundaries, the pending changes and the work done so far. It sorts the changes made since the last query, which can take milliseconds, so don't call it after each of many changes. |
| `is_sound()` | Checks every reading against the boundaries. It reads the whole array, so it's for tests. |

A query lends its answer to your closure as one read-only slice of the array, in no particular order, and returns what the closure returns. To keep the answer, pass `found => copy found`.

A reading is any plain value with an order: an integer, a float, or a tuple such as `(value, row)`. A call that's given a NaN fails with `Unordered` and changes nothing.

demo/main.stet is a program to start from: `stet build demo/main.stet -o tmp/demo && tmp/demo`.

## How it works
- **Random splits.** A large piece is sampled before it's partitioned. If the bound is near its edge, as a creeping query's is, the piece is first split at the sample's median. Those splits take room in the table, so they only protect you with a cap of 16 or more, and do best with a few dozen or more.
- **Changes** are logged, and then counted in sorted batches, where they wait until a query's range includes them. Deletions leave gaps between pieces. Insertions take the slots just above their range, and any readings there are set aside until they're asked for. The array is compacted when about a fifth of it is gaps.
- **Forgetting.** A full table drops the boundaries that would be cheapest to make again and have gone unused the longest.
- **Cores.** Large pieces are partitioned, and wide ranges merged, on all cores. `STET_CORES` limits that, and doesn't change any answer or its order.

## Speed
These are for a hundred million readings that follow a bell curve, on four cores of a shared Xeon with AVX-512. They vary by about a tenth between runs, and include the caller's own sums, which take about a second.

| Work | Integers | Floats | (float, row) |
|-|-:|-:|-:|
| Handing over the list, and 100 queries of mixed widths | 0.30 s | 0.32 s | 0.76 s |
| 200,000 narrow queries, mostly in busy regions, summed | 1.8 s | 2.1 s | 3.7 s |
| 50,000 creeping queries, summed | 0.09 s | 0.21 s | 0.26 s |
| 200 rounds of 2,000 changes, 20 narrow queries and a wide one | 0.17 s | 0.47 s | 0.63 s |
| 2,000,000 changes, 1,000 narrow queries and one of everything | 0.09 s | 0.22 s | 0.34 s |
| **In all** | **2.5 s** | **3.3 s** | **5.7 s** |
| In all, on one core | 2.8 s | 4.3 s | 8.5 s |
| The list's own memory | 781 MB | 781 MB | 1,563 MB |
| The program's peak | 801 MB | 851 MB | 1,667 MB |

To repeat them: `stet build bench/sensors.stet -o tmp/sensors && tmp/sensors floats`, or `ints` or `pairs`.

bench/main.stet times single calls, on a hundred million shuffled Ints. A query covers 1,000 values unless the row says otherwise. Sorting the same list takes 3.4 s.

| Work | Time for each |
|-|-:|
| The first query | 42 ms |
| The next 100, scattered | 2.3 ms |
| The next 10,000 | 48 µs |
| The next 2,000,000 | 4 µs |
| A repeated query | 0.14 µs |
| 100,000 queries that creep across a new array | 11 µs |
| Recording a change | 0.08 µs |
| A deletion and a query that merges it | 7 µs |
| An insertion and a query that merges it | 2 to 5 µs |
| The same, alternating with queries of half the array | 0.8 ms |
| A query of everything that merges 2,000,000 changes | 0.1 s, or 1.7 s in a new array |

These are averages: now and then a query shifts much of the array, or a change waits a few milliseconds for the log to be counted.

## What's proved
Only these small decisions are proved, for Int and F64 readings, and not the array that's built on them.
- A query's bounds are turned into cuts that take in exactly the values asked for, and are refused exactly when one is a NaN. A range is skipped as empty only if no value could be in it.
- In the tally of one value's waiting changes, an insertion adds one live copy, and a deletion takes one away if there is one. Logging, sorting and storing those tallies is only tested.
- A random split is proposed exactly when the sample's least and greatest are on the same side of the bound, and it falls between the bound and the sample's median.

## What's only tested
Generated runs of queries, insertions and deletions are compared with a plain list. After each query, they check that:
- its answer is exactly the live readings in its range
- every boundary separates smaller readings from the rest
- repeating it changes nothing at all
- the table is within its cap

Example tests check that a query partitions only its bounds' pieces, that changes wait, that creeping stays cheap and that useful boundaries are kept. test/full_size.stet checks answers on a hundred million readings, and test/many_types.sh compares nine kinds of reading with a plain list, using the vector code and all cores. Indexes and sums that the compiler couldn't prove safe are checked at run time.
