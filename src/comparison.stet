// How far two files have been compared. That's done a slice at a time, and between slices it passes
// through the queue, the evidence and the plan. None of those can set its fields, so none of them
// can skip a byte.
import ./hashing { Hashing }
import ./inventory { Version }

// A clip, and a file under a backup root that may be a copy of it.
pub data Pair { clip: Version, backup: Version }

pub type Outcome = undecided | same | different

pub data Span { from: Size, to: Size }

pub type Comparison {
  pub readonly pair: Pair,
  pub readonly same_up_to: Size = 0,
  pub readonly outcome: Outcome = :undecided,
  // If records are kept, the same bytes are hashed, so that no file is read again for its record.
  pub readonly hashing: Frozen<Hashing>? = none,
  // The slices that were read and found the same.
  pub readonly passed: ProofOnly<List<Span>> = proof_only([]),
}
  claim covers(@passed, @same_up_to)
  claim @same_up_to <= @pair.clip.stamp.size
  claim if @outcome is :same {
    @same_up_to == @pair.clip.stamp.size and @same_up_to == @pair.backup.stamp.size
  }

// Whether every byte before `end` is in one of these.
spec fn covers(spans: [Span], end: Int) -> Bool {
  every at in 0..end {
    any span in spans { span.from <= at < span.to }
  }
}

// These three are the only ways to make one. A rule in main.stet says when a slice may be added.
pub fn Comparison.new(pair: Pair) -> Comparison {
  claim result.pair == pair and result.passed.is_empty() and result.outcome is :undecided

  Comparison { pair }
}

// Adds the next slice, which ends at `to` and was the same in both files.
pub fn Comparison.extended(self, to: Size, hashing: Hashing? = none) -> Comparison {
  require @same_up_to <= to <= @pair.clip.stamp.size
  require @pair.clip.stamp.size == @pair.backup.stamp.size
  require if hashing is some(hash) { hash.version == @pair.backup and hash.hashed_up_to() == to }
  claim result.pair == @pair and result.passed == @passed + [Span { from: @same_up_to, to }]
  claim result.same_up_to == to and (result.outcome is :same) == (to == @pair.clip.stamp.size)

  outcome: Outcome = if to == @pair.clip.stamp.size { :same } else { :undecided }
  spec passed = @passed + [Span { from: @same_up_to, to }]
  Comparison {
    pair: @pair,
    same_up_to: to,
    outcome,
    hashing: hashing.map(hash => Frozen.of(hash)),
    passed: proof_only(passed),
  }
}

pub fn Comparison.refuted(self) -> Comparison {
  claim result.pair == @pair and result.passed.is_empty() and result.outcome is :different

  Comparison { pair: @pair, outcome: :different }
}

// The harm: a copy with one wrong byte, wherever that is, is taken for a match.
pub proof fn no_wrong_byte_is_missed(comparison: Comparison, original: [u8], copied: [u8]) {
  require original.size == comparison.pair.clip.stamp.size
  require copied.size == comparison.pair.backup.stamp.size
  require every span in comparison.passed {
    span.from <= span.to <= min(original.size, copied.size)
      and original[span.from..span.to] == copied[span.from..span.to]
  }

  claim if comparison.outcome is :same { original == copied }
}
