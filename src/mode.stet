// How a single check differs from live watching: it limits what's read, so that its work runs out.
import ./evidence { Evidence, Finding }

const retry_delay = 3s
const time_to_trace = 1s

pub type Mode = live | single_check(first_round_ended: MonotonicTime?)

pub fn Mode.end_round(edit self, now: MonotonicTime) {
  if self is :single_check(none) { self = :single_check(now) }
}

// A file that arrives or changes after this isn't read. So a single check reads only the files that
// its first round found.
pub fn Mode.cutoff(self) -> MonotonicTime {
  if self is :single_check(some(ended)) { ended } else { MonotonicTime.distant_future() }
}

// When to try the file again, if this finding is a setback. `evidence` doesn't have it yet.
pub fn Mode.retry_at(
  self,
  finding: Finding,
  evidence: Evidence,
  now: MonotonicTime,
) -> MonotonicTime {
  match self {
    :live => now + retry_delay

    // Only a file that wasn't where it had been listed gets a second try, since its folder may just
    // have been renamed. A third would let endless renaming keep the check from ending.
    :single_check(_) => {
      may_have_moved = finding is :set_back(version, :changed) and evidence.trouble(version) is none
      if may_have_moved { now + time_to_trace } else { MonotonicTime.distant_future() }
    }
  }
}
