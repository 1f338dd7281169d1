// A generic function is only proved for the types that it's used with, which are these.
part of proved

pub data Trial<T: Plain + Ordered> {
  readings: List<T>,
  cap: BoundaryCap,
  seed: u64,
  calls: List<Call<T>>,
  query: Query<T>,
  reading: T,
  is_insert: Bool,
  rank_call: RankCall<T>,
  rising: List<T>,
}

fn Trial.use_each_rule(self) {
  var cracker = make_calls(@readings, @cap, @seed, @calls)
  _ = query_gives_live_readings(@readings, @cap, @seed, @calls, @query)
  _ = boundaries_stay_true(@readings, @cap, @seed, @calls)
  _ = repeated_query_moves_nothing(edit cracker, @query)
  _ = repeated_rank_call_moves_nothing(edit cracker, @rank_call)
  _ = table_stays_within_cap(@readings, @cap, @seed, @calls)
  query_partitions_only_its_pieces(edit cracker, @query)
  rank_call_partitions_only_its_pieces(edit cracker, @rank_call)
  change_leaves_array_alone(edit cracker, @reading, @is_insert)
  query_merges_only_its_range(edit cracker, @query)
  rank_call_merges_only_its_range(edit cracker, @rank_call)
  _ = handing_over_moves_nothing(@readings, @cap, @seed)
  stats_move_nothing(edit cracker)
  count_moves_nothing(edit cracker)
  _ = rank_call_agrees_with_sorting(@readings, @cap, @seed, @calls, @rank_call, @rising)
  _ = count_agrees_with_query(edit cracker)
  only_bad_input_is_refused(@readings, @cap, @seed, @calls)
  refused_change_changes_nothing(edit cracker, @reading, @is_insert)
  refused_query_changes_nothing(edit cracker, @query)
  refused_rank_call_changes_nothing(edit cracker, @rank_call)
}

pub fn with_ints(trial: Trial<Int>) { trial.use_each_rule() }

pub fn with_floats(trial: Trial<F64>) { trial.use_each_rule() }

pub fn with_pairs(trial: Trial<(F64, Int)>) { trial.use_each_rule() }
