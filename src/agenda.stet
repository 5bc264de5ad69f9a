// The reading that a plan asks of the checker.
import ./candidates { Source }
import ./comparison { Comparison }
import ./evidence { Evidence }
import ./hashing { Hashing }

pub type Job =
  | sample(Source)
  | compare(clip: Source, backup: Source, so_far: Comparison)
  | hash(backup: Source, so_far: Hashing)

fn Job.is_retry(self, evidence: Evidence) -> Bool {
  match self {
    :sample(source) | :hash(source, _) => evidence.needs_retry(source.version)
    :compare(clip, backup, _) => {
      evidence.needs_retry(clip.version) or evidence.needs_retry(backup.version)
    }
  }
}

fn Job.retry_at(self, evidence: Evidence) -> MonotonicTime {
  match self {
    :sample(source) | :hash(source, _) => evidence.retry_at(source.version)
    :compare(clip, backup, _) => {
      max(evidence.retry_at(clip.version), evidence.retry_at(backup.version))
    }
  }
}

// Retries are kept apart because they may be slow to fail. The checker's queue shares its time
// between the two lists.
pub data Agenda {
  first_tries: List<Job> = [],
  retries: List<Job> = [],  // the one that has waited longest is first
}

// Reading for cards goes before hashing for records.
pub fn Agenda.new(
  take for_cards: List<Job>,
  take for_records: List<Source>,
  evidence: Evidence,
) -> Agenda {
  // A retry gets a share of the time, so a record's is left out while a card has a first try.
  if for_cards.any(job => not job.is_retry(evidence)) {
    for_records.retain(backup => not evidence.needs_retry(backup.version))
  }

  var agenda = Agenda {}
  for job in take for_cards { agenda.add(job, evidence) }
  for backup in take for_records {
    so_far = evidence.unfinished_hash(backup.version) else panic("it has no fingerprint yet")
    agenda.add(:hash(backup, so_far), evidence)
  }

  agenda.retries.sort_by(job => job.retry_at(evidence))
  agenda
}

fn Agenda.add(edit self, take job: Job, evidence: Evidence) {
  if job.is_retry(evidence) { @retries.push(job) } else { @first_tries.push(job) }
}

pub fn Agenda.is_empty(self) -> Bool { @first_tries.is_empty() and @retries.is_empty() }
