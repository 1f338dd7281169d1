// Checks that feeds of every kind keep their pace with tens of millions of changes waiting. What
// they ask merges hardly any of those, unlike the feeds in test/query_after_each_change.stet.
import cracking { Cracker }
import ./support/pace { check_pace, run }
import ./support/readings { million, scramble }

const size = 32 * million

type Feed = scattered | rising | falling | deletions

fn Feed.value(self, k: Int) -> Int {
  match self {
    :scattered | :deletions => scramble(k, size)
    :rising => k
    :falling => size - 1 - k
  }
}

// What a monitor does as its feed comes in.
type Habit = nothing | ask_about_alarms | ask_about_newest | ask_for_stats

fn step(edit cracker: Cracker<Int>, feed: Feed, habit: Habit, k: Int) {
  value = feed.value(k)
  if feed is :deletions { cracker.delete(value) } else { cracker.insert(value) }
  match habit {
    :nothing => {}
    :ask_about_alarms => if k % 100 == 0 {
      cracker.range(size - 10, size, _ => {})
    }
    :ask_about_newest => if k % 1000 == 0 {
      cracker.range(value - 5, value + 5, _ => {})
    }
    :ask_for_stats => if k % 100 == 0 { _ = cracker.stats() }
  }
}

// An exact count has to look each new value up among all the others. If the values are scattered,
// that waits on memory, so test/stats_after_each_change.stet times it against the clock instead.
fn Feed.habits(self) -> List<Habit> {
  match self {
    :scattered | :deletions => [:ask_about_alarms, :ask_about_newest]
    :rising | :falling => [:ask_about_alarms, :ask_about_newest, :ask_for_stats]
  }
}

fn main() {
  for feed in Feed.all {
    var cracker = Cracker<Int>.new([]), made = size - feed.habits().size * million
    _ = run(edit cracker, 0, made, (edit behind, k) => step(edit behind, feed, :nothing, k))
    _ = cracker.stats()
    for habit in feed.habits() {
      check_pace(Cracker.new([]), edit cracker, made, (edit either, k) => {
        step(edit either, feed, habit, k)
      })

      made += million
    }
  }
}
