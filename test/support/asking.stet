// Ways of asking about an array, which the tests and the scripts share.
import cracking { Cracker }

pub fn median(edit cracker: Cracker<Int>) -> Int? {
  cracker.percentile(:unbounded, :unbounded, 1, 2)
}

// Which way a run of queries creeps. The last two take turns between two places.
pub type Direction = up | down | inward | outward

// Which of the `steps` positions is asked about at a step. Each is asked about once.
pub fn Direction.position(self, step: Int, steps: Int) -> Int {
  match self {
    :up => step
    :down => steps - 1 - step
    :inward => if step % 2 == 0 { step / 2 } else { steps - 1 - step / 2 }
    :outward => if step % 2 == 0 { steps / 2 + step / 2 } else { steps / 2 - 1 - step / 2 }
  }
}
