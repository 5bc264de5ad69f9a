// What has been learned by reading files. All that's in a file's favor is about one version, so
// none of it applies to a file that has changed since.
import system { FileTime }
import ./comparison { Comparison, Outcome, Pair }
import ./hashing { Hashing }
import ./inventory { FileId, Version }
import ./record { Fingerprint }

// Why a file couldn't be checked. The texts are the system's reasons.
pub type Trouble = changed | being_written | unreadable(Text) | unsaved(Text)

pub type Finding =
  | compared(Comparison)
  | hashed(Hashing)
  | sampled(Version, u64)
  | set_back(Version, Trouble)

data Setback { trouble: Trouble, retry_at: MonotonicTime }

// The part of a version that's the same after a rename, a new link or a gap in the reports.
data Content { id: FileId, size: Size, modified: FileTime }

fn content_of(version: Version) -> Content {
  Content { id: version.stamp.id, size: version.stamp.size, modified: version.stamp.modified }
}

pub type Evidence {
  // For each clip, the files that have proved to be the same as it.
  matches: Map<Version, List<Version>> = Map(),
  unmatched: Map<Pair, Comparison> = Map(),
  // These are only taken if records are kept. The two are apart because only a backup is flushed.
  pub readonly clip_prints: Map<Version, Fingerprint> = Map(),
  pub readonly backup_prints: Map<Version, Fingerprint> = Map(),
  partly_hashed: Map<Version, Hashing> = Map(),
  samples: Map<Version, u64> = Map(),
  setbacks: Map<Version, Setback> = Map(),
  // Linux reports a failed flush only once, so a second try would succeed with the bytes lost.
  unsaved: Map<Content, Text> = Map(),
  recorded: ProofOnly<List<Comparison>> = proof_only([]),
}
  // Every match comes from a comparison of those two files that reached their last byte.
  claim every clip, backups in @matches, backup in backups {
    any comparison in @recorded { is_match(comparison, clip, backup) }
  }
  claim every pair, comparison in @unmatched {
    comparison.pair == pair and comparison.outcome is not :same
  }

spec fn is_match(comparison: Comparison, clip: Version, backup: Version) -> Bool {
  comparison.outcome is :same and comparison.pair == Pair { clip, backup }
}

pub fn Evidence.new() -> Evidence {
  claim every clip: Version { result.matches_of(clip).is_empty() }

  Evidence {}
}

pub fn Evidence.matches_of(self, clip: Version) -> [Version] {
  if @matches.get(clip) is some(found) { found[..] } else { [] }
}

pub fn Evidence.outcome(self, pair: Pair) -> Outcome {
  if @matches_of(pair.clip).has(pair.backup) { return :same }
  @unmatched.get(pair)?.outcome else :undecided
}

// The comparison to go on with, or none if it's decided.
pub fn Evidence.unfinished(self, pair: Pair) -> Comparison? {
  claim if result is some(so_far) { so_far.pair == pair }

  if @outcome(pair) is not :undecided { return none }
  @unmatched.get(pair) else Comparison(pair)
}

pub fn Evidence.record_comparison(edit self, comparison: Comparison) {
  claim every clip: Version, backup: Version {
    @matches_of(clip).has(backup)
      == ((old self).matches_of(clip).has(backup) or is_match(comparison, clip, backup))
  }

  claim every backup, print in @backup_prints {
    (old @backup_prints).get(backup) == print
      or (comparison.outcome is :same
        and comparison.pair.backup == backup
        and comparison.hashing?.fingerprint() == print)
  }

  pair = comparison.pair
  @recorded = proof_only(@recorded + [comparison])
  if comparison.outcome is :same {
    @matches.get_or_insert(pair.clip, []).push_unique(pair.backup)
    @unmatched.swap_remove(pair)
    if comparison.hashing?.fingerprint() is some(print) {
      (@clip_prints[pair.clip], @backup_prints[pair.backup]) = (print, print)
    }
  } else {
    @unmatched[pair] = comparison
  }
}

// The hash of a backup to go on with, or none if its fingerprint is known.
pub fn Evidence.unfinished_hash(self, backup: Version) -> Hashing? {
  if @backup_prints.has(backup) { return none }
  @partly_hashed.get(backup) else Hashing(backup)
}

pub fn Evidence.sample(self, version: Version) -> u64? { @samples.get(version) }

// What went wrong the last time that this file was read, if anything did.
pub fn Evidence.trouble(self, version: Version) -> Trouble? {
  if @unsaved.get(content_of(version)) is some(reason) { return :unsaved(reason) }
  @setbacks.get(version)?.trouble
}

// Whether the last try at this file failed. A failed flush isn't counted, since it gets no retry.
pub fn Evidence.needs_retry(self, version: Version) -> Bool { @setbacks.has(version) }

// This is long past for a file that needs no retry. So sorting by it puts those first, and then has
// the others take turns.
pub fn Evidence.retry_at(self, version: Version) -> MonotonicTime {
  @setbacks.get(version)?.retry_at else MonotonicTime.distant_past()
}

// When a file may be read: once it has been left alone for `settle`, and any retry is due.
pub fn Evidence.ready_at(self, version: Version, settle: Duration) -> MonotonicTime {
  claim result >= version.since + settle

  if @unsaved.has(content_of(version)) { return MonotonicTime.distant_future() }
  max(version.since + settle, @retry_at(version))
}

pub fn Evidence.record(edit self, finding: Finding, retry_at: MonotonicTime) {
  claim every clip: Version, backup: Version {
    @matches_of(clip).has(backup)
      == ((old self).matches_of(clip).has(backup)
        or (finding is :compared(comparison) and is_match(comparison, clip, backup)))
  }

  // A backup only gets a fingerprint from a hash of that very version that reached its last byte.
  claim every backup, print in @backup_prints {
    (old @backup_prints).get(backup) == print
      or (finding is :hashed(hashing)
        and hashing.version == backup
        and hashing.fingerprint() == print)
      or (finding is :compared(comparison)
        and comparison.outcome is :same
        and comparison.pair.backup == backup
        and comparison.hashing?.fingerprint() == print)
  }

  match finding {
    :compared(comparison) => {
      @record_comparison(comparison)
      @setbacks.swap_remove(comparison.pair.clip)
      @setbacks.swap_remove(comparison.pair.backup)
    }
    :hashed(hashing) => {
      if hashing.fingerprint() is some(print) {
        @backup_prints[hashing.version] = print
        @partly_hashed.swap_remove(hashing.version)
      } else {
        @partly_hashed[hashing.version] = hashing
      }

      @setbacks.swap_remove(hashing.version)
    }
    :sampled(version, sample) => {
      @samples[version] = sample
      @setbacks.swap_remove(version)
    }
    :set_back(version, :unsaved(reason)) => @unsaved[content_of(version)] = reason
    :set_back(version, trouble) => @setbacks[version] = Setback { trouble, retry_at }
  }
}

// A file that has been written again may be flushed again, even if its time was put back.
pub fn Evidence.forgive(edit self, written: Set<FileId>) {
  @unsaved.retain((content, _) => not written.has(content.id))
}

// Frees what's known about versions that have gone, since none of them can come back.
pub fn Evidence.keep_only(edit self, current: Set<Version>) {
  claim every clip: Version, backup: Version {
    @matches_of(clip).has(backup)
      == ((old self).matches_of(clip).has(backup) and current.has(clip) and current.has(backup))
  }

  @matches.retain((clip, _) => current.has(clip))
  spec before = @matches
  for _, edit backups in @matches { backups.retain(backup => current.has(backup)) }
  prove every clip: Version { @matches.has(clip) == before.has(clip) }
  prove every clip, kept in @matches, backup: Version {
    kept.has(backup) == (before[clip].has(backup) and current.has(backup))
  }

  @unmatched.retain((pair, _) => current.has(pair.clip) and current.has(pair.backup))
  @clip_prints.retain((version, _) => current.has(version))
  @backup_prints.retain((version, _) => current.has(version))
  @partly_hashed.retain((version, _) => current.has(version))
  @samples.retain((version, _) => current.has(version))
  @setbacks.retain((version, _) => current.has(version))
  if not @unsaved.is_empty() {
    contents = Set.of(current.map(version => content_of(version)))
    @unsaved.retain((content, _) => contents.has(content))
  }
}
