// A generic function is only proved for the types that it's used with, so this file uses the whole
// package with each type of reading that the README names.
import ./cracking { Bound, BoundaryCap, Cracker }

pub type Call<T: Plain + Ordered> = insert(T) | delete(T) | query(Bound<T>, Bound<T>)

fn run<T: Plain + Ordered>(readings: [T], cap: BoundaryCap, seed: u64, calls: [Call<T>]) {
  var cracker = Cracker.new(copy readings, cap, seed)
  for call in calls {
    match call {
      :insert(reading) => cracker.insert(reading)
      :delete(reading) => cracker.delete(reading)
      :query(low, high) => cracker.query(low, high, _ => {})
    }
  }
}

pub fn run_ints(readings: [Int], cap: BoundaryCap, seed: u64, calls: [Call<Int>]) {
  run(readings, cap, seed, calls)
}

pub fn run_floats(readings: [F64], cap: BoundaryCap, seed: u64, calls: [Call<F64>]) {
  run(readings, cap, seed, calls)
}

pub fn run_pairs(readings: [(F64, Int)], cap: BoundaryCap, seed: u64, calls: [Call<(F64, Int)>]) {
  run(readings, cap, seed, calls)
}
