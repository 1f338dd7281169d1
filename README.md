# cracking

An array that sorts itself through use. Each range query partitions just the pieces that contain its two bounds and remembers where it divided them. The regions that people ask about become quick, with no initial sort.

Add it to a Stet program with `stet add DIR local/cracking`, where DIR is this folder.

```stet
import local/cracking { Cracker }

fn main() {
  var readings = Cracker<Int>.new([40, 10, 30, 20])
  total = readings.range(15, 35, found => found.sum())
  Console.print("{total}")  // 50

  readings.insert(25)
  readings.delete(30)
  large = readings.query(:excluding(20), :unbounded, found => found.sorted())
  Console.print("{large}")  // [25, 40]
}
```

| Call | What it does |
|-|-|
| `Cracker.new(readings, max_boundaries, seed)` | Takes over a list. The cap on boundaries defaults to 131,072, and the seed for random splits to 0. |
| `range(low, high, use_answer)` | Finds the readings that are at least `low` and less than `high`. |
| `query(low, high, use_answer)` | The same, where each bound is `:including(x)`, `:excluding(x)` or `:unbounded`. |
| `insert(reading)` | Adds a reading. |
| `delete(reading)` | Removes one copy of a reading, if any is live. |
| `stats()` | Counts the boundaries, the pending changes and the work done so far. |

A query lends its answer to your closure as one read-only slice of the array, in no particular order, and returns what the closure returns. To keep the answer, pass `found => copy found`.

A reading is any plain value with an order: an integer, a float, or a tuple such as `(value, row)`. A call that's given a NaN fails with `Unordered` and changes nothing.

demo/main.stet is a program to start from: `stet build demo/main.stet -o tmp/demo && tmp/demo`.

## How it works
- **Random splits.** A large piece is sampled before it's partitioned. If the bound is near its edge, as a creeping query's is, the piece is first split at the sample's median. Those splits take room in the table, so give it a cap of a few dozen at the very least.
- **Changes** wait in a sorted table until a query's range includes them. Deletions leave gaps between pieces, and insertions take slots from the nearest gaps above. The array is compacted when about a fifth of it is gaps.
- **Forgetting.** A full table drops the boundaries that would be cheapest to make again and have gone unused the longest.

## Speed
These are for a hundred million shuffled Ints, on one core of a 2.7 GHz Xeon with AVX-512. A query covers 1,000 values unless the row says otherwise. Sorting the same list takes 1.7 s.

| Work | Time for each |
|-|-:|
| The first query | 100 ms |
| The next 100, scattered | 5 ms |
| The next 10,000 | 60 µs |
| The next 2,000,000 | 5 µs |
| A repeated query | 0.09 µs |
| 100,000 queries that creep across a new array | 11 µs |
| Recording a change | 0.5 to 1.2 µs |
| A deletion and a query that merges it | 6 µs |
| An insertion and a query that merges it | 30 to 50 µs |
| The same, alternating with queries of half the array, which sweep the gaps away | 4 to 5 ms |
| A query of everything that merges 2,000,000 changes | 0.9 to 2 s |

These are averages: now and then an insertion shifts much of the array. Readings are partitioned in place, and a full table adds about 10 MB.

To repeat the timings, which need 3.2 GB and half a minute: `stet build bench/main.stet -o tmp/bench && tmp/bench`.

## What's proved
Only these small decisions are proved, for Int and F64 readings, and not the array that's built on them.
- A query's bounds are turned into cuts that take in exactly the values asked for, and are refused exactly when one is a NaN. A range is skipped as empty only if no value could be in it.
- In the tally of one value's waiting changes, an insertion adds one live copy, and a deletion takes one away if there is one.
- A random split is proposed exactly when the sample's least and greatest are on the same side of the bound, and it falls between the bound and the sample's median.

## What's only tested
Generated runs of queries, insertions and deletions are compared with a plain list. After each query, they check that:
- its answer is exactly the live readings in its range
- every boundary separates smaller readings from the rest
- repeating it changes nothing at all
- the table is within its cap

Example tests check that a query partitions only its bounds' pieces, that changes wait, that creeping stays cheap and that useful boundaries are kept. test/full_size.stet checks answers on a hundred million readings. Indexes and sums that the compiler couldn't prove safe are checked at run time.
