// Rules 5 and 8: a call partitions only the pieces that it has to, and nothing is sorted at first.
import /cracking { Cracker, Stats }
import /test/support/readings { shuffled }
import ./support/crackers { cost_of, greatest_of_all, least_of_all, query_list, range_list }

test "there's no initial sort" {
  readings = shuffled(each(10, 70_000))
  var cracker = Cracker.new(readings)
  expect query_list(edit cracker, :unbounded, :unbounded) == readings
  expect cracker.stats() is Stats { boundaries: 0, partitioned: 0, .. }
}

test "a query partitions only the pieces that contain its bounds" {
  var cracker = Cracker.new(shuffled(1000))
  for bound in [100, 300, 600, 650] { _ = query_list(edit cracker, :unbounded, :excluding(bound)) }
  before = query_list(edit cracker, :unbounded, :unbounded)
  partitioned = cracker.stats().partitioned

  expect range_list(edit cracker, 200, 620).size == 420
  expect cracker.stats().partitioned == partitioned + 200 + 50
  after = query_list(edit cracker, :unbounded, :unbounded)
  expect after[..100] == before[..100] and after[650..] == before[650..]
  expect after[300..600] == before[300..600]
}

test "a table at or near its cap doesn't make a query partition any more" {
  var cracker = Cracker.new(shuffled(1000), max_boundaries: each(4, 3, 2))
  _ = cost_of(edit cracker, 400, 410)
  expect cost_of(edit cracker, 400, 405) == 10
}

test "a query can use the boundaries that a rank has left" {
  var cracker = Cracker.new(shuffled(5000))
  expect cracker.at_rank(:unbounded, :unbounded, 1234) == 1234
  before = cracker.stats()
  expect before.partitioned > 5000 and before.random_splits > 0
  expect query_list(edit cracker, :including(1234), :including(1234)) == [1234]
  expect cracker.stats() == before
}

test "the least or greatest few cost nothing if their edge is a boundary or an end" {
  var cracker = Cracker.new(shuffled(5000))
  _ = query_list(edit cracker, :unbounded, :excluding(2000))
  before = cracker.stats()
  for count in [0, 2000, 5000] { expect least_of_all(edit cracker, count).size == count }
  for count in [0, 3000, 5000] { expect greatest_of_all(edit cracker, count).size == count }
  expect cracker.stats() == before
}
