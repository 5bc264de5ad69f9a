// How far two files have been compared. That's done a slice at a time, and between slices it passes
// through the queue, the evidence and the plan. None of those can set its fields, so none of them
// can skip a byte.
import ./inventory { Version }

// A clip, and a file under a backup root that may be a copy of it.
pub data Pair { clip: Version, backup: Version }

pub type Outcome = undecided | same | different

pub type Comparison {
  pub readonly pair: Pair,
  pub readonly same_up_to: Size = 0,
  pub readonly outcome: Outcome = :undecided,
}

pub fn Comparison.new(pair: Pair) -> Comparison { Comparison { pair } }

// Adds the next slice, which ends at `to` and was the same in both files.
pub fn Comparison.extended(self, to: Size) -> Comparison {
  require @same_up_to <= to <= @pair.clip.stamp.size
  require @pair.clip.stamp.size == @pair.backup.stamp.size

  outcome: Outcome = if to == @pair.clip.stamp.size { :same } else { :undecided }
  Comparison { pair: @pair, same_up_to: to, outcome }
}

pub fn Comparison.refuted(self) -> Comparison { Comparison { pair: @pair, outcome: :different } }
