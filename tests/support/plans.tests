// Tries every short plan of calls about one value, against a plain count of its copies.
import /cracking { Cracker }
import ./crackers { range_list }

pub type Action = insert | delete | query | stats | live_count

// Each plan has this many steps, and starts with from none to two copies in the array.
pub fn expect_every_plan_agrees(actions: [Action], steps: Int) {
  for stored in 0..3 {
    for plan in 0..actions.size.pow(steps) {
      var cracker = Cracker.new(List.filled(stored, 5)), live = stored
      for step in 0..steps {
        match actions[plan / actions.size.pow(step) % actions.size] {
          :insert => {
            cracker.insert(5)
            live += 1
          }
          :delete => {
            cracker.delete(5)
            live -= Int(live > 0)
          }
          :query => expect range_list(edit cracker, 5, 6).size == live
          :stats => _ = cracker.stats()
          :live_count => expect cracker.live_count() == live
        }
      }

      expect cracker.live_count() == live
    }
  }
}
