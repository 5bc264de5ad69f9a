// Finds the likely copies of clips under one root. This only decides what's worth comparing, so a
// wrong guess here costs time and clears nothing.
import ./clearance { Census }
import ./comparison { Outcome, Pair }
import ./evidence { Evidence }
import ./inventory { Listing, Place, Version }
import ./trash { is_in_trash }

pub data Source { place: Place, path: Text, version: Version }

// The sizes and names of the clips that need copies.
pub data Wanted { sizes: Set<Size> = Set(), names: Set<Text> = Set() }

pub fn Wanted.add(edit self, path: Str, clip: Version) {
  @sizes.add(clip.stamp.size)
  @names.add(name_in(path))
}

pub fn name_in(path: Str) -> Str {
  if path.find_last('/') is some(slash) { path[slash + 1..] } else { path }
}

pub data Timing {
  now: MonotonicTime,
  settle: Duration,
  // A file that arrives or changes after this is never read.
  cutoff: MonotonicTime = MonotonicTime.distant_future(),
}

// When a file may be read.
pub fn Timing.ready_at(self, version: Version, evidence: Evidence) -> MonotonicTime {
  if version.since > @cutoff { return MonotonicTime.distant_future() }
  evidence.ready_at(version, @settle)
}

// The newest files come first, or are the only ones kept, since cameras reuse names. But one that
// has failed gives way to the others, so that it can't hide a good copy.
pub type Candidates {
  // These are ready to be read.
  ready_sizes: Set<Size> = Set(),
  twins: Map<(Text, Size), Source> = Map(),
  by_sample: Map<(Size, u64), List<Source>> = Map(),
  unsampled: Map<Size, List<Source>> = Map(),
  // These explain why a clip has no copy.
  namesakes: Map<Text, List<Source>> = Map(),
  not_ready: Map<Size, Source> = Map(),
  obstacles: Map<Text, (Text, Text)> = Map(),
  // When the next file that isn't ready will be.
  pub readonly changes_at: MonotonicTime = MonotonicTime.distant_future(),
}

pub fn Candidates.new(
  root: Size,
  listing: Listing,
  wanted: Wanted,
  census: Census,
  evidence: Evidence,
  timing: Timing,
) -> Candidates {
  var sources = List<Source>()
  for path, version in listing.files {
    if is_in_trash(path) { continue }
    if wanted.sizes.has(version.stamp.size) or wanted.names.has(name_in(path)) {
      sources.push(Source { place: :root(root), path, version })
    }
  }

  sources.sort_by(source => source.version.stamp.changed)
  var found = Candidates {}
  for path, reason in listing.obstacles {
    if is_in_trash(path) { continue }
    if wanted.names.has(name_in(path)) { found.obstacles[name_in(path)] = (path, reason) }
  }

  var ready = List<Source>()
  for source in reverse sources {
    (name, version, size) = (name_in(source.path), source.version, source.version.stamp.size)
    if wanted.names.has(name) { found.namesakes.get_or_insert(name, []).push(source) }
    if not wanted.sizes.has(size) or not census.has_backup(root, version) { continue }

    ready_at = timing.ready_at(version, evidence)
    if ready_at > timing.now {
      _ = found.not_ready.get_or_insert(size, source)
      found.changes_at = min(found.changes_at, ready_at)
    } else {
      ready.push(source)
    }
  }

  ready.sort_by(source => evidence.retry_at(source.version))
  for source in take ready {
    (name, version, size) = (name_in(source.path), source.version, source.version.stamp.size)
    found.ready_sizes.add(size)
    if wanted.names.has(name) { _ = found.twins.get_or_insert((name, size), source) }
    if evidence.sample(version) is some(sample) {
      found.by_sample.get_or_insert((size, sample), []).push(source)
    } else {
      found.unsampled.get_or_insert(size, []).push(source)
    }
  }

  found
}

// Returns the files to compare with a clip, best first: the newest with its name and size, and then
// those with its sample. Two different files are enough, since at most one of them is a hard link
// to a given copy elsewhere.
pub fn Candidates.likely_copies(self, clip: Source, evidence: Evidence) -> List<Source> {
  size = clip.version.stamp.size
  var likely = List<Source>()
  if @twins.get((name_in(clip.path), size)) is some(twin) and is_untried(clip, twin, evidence) {
    likely.push(twin)
  }

  sample = evidence.sample(clip.version) else return likely
  lookalikes = @by_sample.get((size, sample)) else return likely
  for source in lookalikes {
    if likely.size == 2 { break }
    is_new = likely.all(known => known.version.stamp.id != source.version.stamp.id)
    if is_new and is_untried(clip, source, evidence) { likely.push(source) }
  }

  likely
}

// Returns a file that was a likely copy until it was compared.
pub fn Candidates.refuted(self, clip: Source, evidence: Evidence) -> Source? {
  size = clip.version.stamp.size
  if @twins.get((name_in(clip.path), size)) is some(twin)
      and outcome(clip, twin, evidence) is :different {
    return twin
  }

  lookalikes = try @by_sample.get((size, try evidence.sample(clip.version)))
  lookalikes.first_where(source => outcome(clip, source, evidence) is :different)
}

fn outcome(clip: Source, backup: Source, evidence: Evidence) -> Outcome {
  evidence.outcome(Pair { clip: clip.version, backup: backup.version })
}

fn is_untried(clip: Source, backup: Source, evidence: Evidence) -> Bool {
  outcome(clip, backup, evidence) is :undecided
}

pub fn Candidates.unsampled_of_size(self, size: Size) -> [Source] {
  if @unsampled.get(size) is some(sources) { sources[..] } else { [] }
}

pub fn Candidates.has_ready_of_size(self, size: Size) -> Bool { @ready_sizes.has(size) }

pub fn Candidates.namesakes_of(self, clip: Source) -> [Source] {
  if @namesakes.get(name_in(clip.path)) is some(sources) { sources[..] } else { [] }
}

pub fn Candidates.not_ready_of_size(self, size: Size) -> Source? { @not_ready.get(size) }

// The path of something with a clip's name that isn't a readable file, and what's wrong with it.
pub fn Candidates.obstacle(self, clip: Source) -> (Text, Text)? {
  @obstacles.get(name_in(clip.path))
}
