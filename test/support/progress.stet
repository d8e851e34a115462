// Lets a script's threads see whether its workers have finished, and what those found.

import groupfs { Position }

pub locked port Workers = Progress { finish, are_busy, outcome_of }

// How long a worker took, or where its records went, if the script asks.
pub data Outcome { time: Duration = 0s, positions: List<Position> = [] }

pub type Progress { workers: Size, outcomes: Map<Int, Outcome> }

// The workers are busy until this many threads have finished.
pub fn Progress.new(workers: Size) -> Progress { Progress { workers, outcomes: Map() } }

pub fn Progress.finish(edit self, thread: Int, take outcome: Outcome) {
  @outcomes[thread] = outcome
}

pub fn Progress.are_busy(self) -> Bool { @outcomes.size < @workers }

pub fn Progress.outcome_of(self, thread: Int) -> Outcome {
  @outcomes.get(thread) else panic("the thread didn't finish")
}
