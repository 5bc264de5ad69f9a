import system { FakeDisk }
import ./candidates { Timing }
import ./comparison { Comparison, Pair }
import ./hashing { Hashing }
import ./inventory { Inventory, Place, Version }
import ./made_up { at, not_begun, version }
import ./plan { Plan }
import ./scanning

with Fs, Disk, FileInfo, FileControl = FakeDisk.new()

fn source(inode: Int) -> Source {
  Source { place: :root(0), path: "{inode}", version: version(inode) }
}

fn pair(clip: Int, backup: Int) -> Comparison { not_begun(version(clip), version(backup)) }

fn comparing(clip: Int, backup: Int, from: Size = 0) -> Job {
  :compare(source(clip), source(backup), pair(clip, backup).extended(from))
}

fn JobQueue.is_next(edit self, clip: Int, backup: Int, from: Size = 0) -> Bool {
  some(:compare(one, other, so_far)) = @next() else return false
  (one, other, so_far.pair, so_far.same_up_to)
    == (source(clip), source(backup), pair(clip, backup).pair, from)
}

test "a comparison that a new plan has overtaken goes on from where it stopped" {
  var queue = JobQueue()
  queue.assign(Agenda { first_tries: [comparing(3, 4), comparing(1, 2)] })
  queue.report(:compared(pair(1, 2).extended(50)), 0s)
  expect queue.is_next(3, 4)
  queue.report(:compared(pair(3, 4).extended(100)), 0s)
  expect queue.is_next(1, 2, 50)
  expect queue.take_findings().size == 2 and queue.take_findings().is_empty()
}

test "a job that ends after it was overtaken isn't done again" {
  var queue = JobQueue()
  queue.assign(Agenda { first_tries: [comparing(3, 4), comparing(1, 2)] })
  queue.report(:compared(pair(1, 2).refuted()), 0s)
  queue.report(:compared(pair(3, 4).extended(100)), 0s)
  expect queue.next() is none
}

test "a setback drops every job that needs the file" {
  var queue = JobQueue()
  queue.assign(Agenda {
    first_tries: [comparing(1, 2), comparing(5, 6), :sample(source(2)), comparing(3, 2)],
  })

  queue.report(:set_back(version(2), :changed), 0s)
  expect queue.is_next(5, 6)
  queue.report(:compared(pair(5, 6).extended(100)), 0s)
  expect queue.next() is none
}

test "what's found while a plan is being made applies to that plan, and not to the next" {
  var queue = JobQueue()
  queue.report(:compared(pair(1, 2).extended(100)), 0s)
  queue.report(:set_back(version(4), :being_written), 0s)
  queue.assign(Agenda { first_tries: [comparing(1, 2), comparing(3, 4)] })
  expect queue.next() is none
  _ = queue.take_findings()
  queue.assign(Agenda { first_tries: [comparing(3, 4)] })
  expect queue.is_next(3, 4)
}

test "a hash goes on from where it stopped, until its fingerprint is known or it has a setback" {
  var queue = JobQueue()
  queue.assign(Agenda { first_tries: [:hash(source(2), Hashing(version(2)))] })
  queue.report(:hashed(made_up.hashed(version(2), "dance")), 0s)
  expect queue.next() is some(:hash(_, so_far)) and so_far.hashed_up_to() == 5

  whole = made_up.hashed(version(2), "x".repeat(100))
  finding: Finding = match each(0..3) {
    0 => :hashed(whole)
    1 => :compared(pair(1, 2).extended(100, whole))
    else => :set_back(version(2), :changed)
  }

  queue.report(finding, 0s)
  expect queue.next() is none
}

test "a slow failure gives the other jobs three times as long, and then a retry has its turn" {
  var queue = JobQueue()
  queue.report(:set_back(version(9), :unreadable("bad sector")), 8s)
  queue.assign(Agenda { first_tries: [comparing(1, 2)], retries: [comparing(3, 4)] })
  for slice in 0..3 {
    expect queue.is_next(1, 2, slice)
    queue.report(:compared(pair(1, 2).extended(slice + 1)), 8s)
  }

  expect queue.is_next(3, 4)
}

test "with nothing else to do, a retry waits only for the plan that a finding leads to" {
  var queue = JobQueue()
  queue.assign(Agenda { first_tries: [:sample(source(1))], retries: [comparing(3, 4)] })
  queue.report(:set_back(version(9), :unreadable("bad sector")), 8s)
  queue.report(:sampled(version(1), 7), 10ms)
  expect queue.next() is none
  _ = queue.take_findings()
  queue.assign(Agenda { retries: [comparing(3, 4)] })
  expect queue.is_next(3, 4)
}

test "the checker reports on each job" with Jobs = JobQueue() {
  folders = Folders { cards: "cards", roots: ["raid"] }
  Fs.files["cards/A/clip"] = "dance".bytes
  Fs.files["raid/clip"] = "dance".bytes
  [clip, backup] = [Place.card("A"), :root(0)].map(place => {
    stamp = scanning.scan_card(folders.path(place)).files["clip"]
    Source { place, path: "clip", version: Version { stamp, since: at(0s) } }
  }) else panic("there are two places")

  so_far = not_begun(clip.version, backup.version)
  Jobs.assign(Agenda { first_tries: [:compare(clip, backup, so_far), :sample(source(9))] })
  tasks.limit_waits(1s, () => run(folders))
  expect Jobs.take_findings() is [:compared(comparison), :set_back(missing, :changed)]
    and comparison.pair == Pair { clip: clip.version, backup: backup.version }
    and comparison.outcome is :same
    and missing == version(9)
}

// The checker reads slices while the watcher takes findings and makes plans, in any order.
type Step = read_slice | take_findings | replan
type Steps = List<Step> where it.size <= 16
type SliceBytes = Int where 1 <= it <= 4

const dance = "ten bytes!"

type Pipeline { folders: Folders, inventory: Inventory, evidence: Evidence, queue: JobQueue }

fn Pipeline.new(on_ssd: [u8], records: Path? = none) -> Pipeline {
  Fs.files["cards/A/clip"] = dance.bytes
  Fs.files["raid/clip"] = dance.bytes
  Fs.files["ssd/clip"] = copy on_ssd
  folders = Folders { cards: "cards", roots: ["raid", "ssd"], records }
  var inventory = Inventory(2)
  for place in [Place.card("A"), :root(0), :root(1)] {
    inventory.listing(place).update(scanning.scan_card(folders.path(place)), at(0s))
  }

  Pipeline { folders, inventory, evidence: Evidence(), queue: JobQueue() }
}

fn Pipeline.plan(self) -> Plan {
  Plan(@inventory, @evidence, Timing { now: at(10s), settle: 2s })
}

fn Pipeline.advance(edit self, step: Step, slice_bytes: Size) {
  match step {
    :read_slice => if @queue.next() is some(job) {
      @queue.report(perform(@folders, job, slice_bytes), 0s)
    }
    :take_findings => for finding in @queue.take_findings() { @evidence.record(finding, at(0s)) }
    :replan => @queue.assign(@plan().agenda)
  }
}

test "a wrong byte is found wherever it is, however slices and plans interleave" (
  steps: Steps,
  slice_bytes: SliceBytes,
) {
  wrong_at = each(0..=dance.size)  // The last choice leaves the copy whole.
  var on_ssd = copy dance.bytes
  if wrong_at < on_ssd.size { on_ssd[wrong_at] = '?' }
  var pipeline = Pipeline(on_ssd)
  for step in steps { pipeline.advance(step, slice_bytes) }
  pipeline.advance(:replan, slice_bytes)
  for _ in 0..2 * dance.size { pipeline.advance(:read_slice, slice_bytes) }
  pipeline.advance(:take_findings, slice_bytes)

  is_whole = wrong_at == dance.size
  expect pipeline.plan().cards[0].verdict == if is_whole { :safe } else { :hold }

  // No slice is read twice, either. Each takes one read of the clip and one of the copy.
  if is_whole {
    expect Disk.read_at_yielding.calls.size == 4 * dance.size.ceil_div(slice_bytes)
  }
}

test "with records, comparing gives each file's fingerprint, and takes no more reading" (
  steps: Steps,
  slice_bytes: SliceBytes,
) {
  has_records = each(true, false)
  var pipeline = Pipeline(dance, if has_records { "records" } else { none })
  for step in steps { pipeline.advance(step, slice_bytes) }
  pipeline.advance(:replan, slice_bytes)
  for _ in 0..2 * dance.size { pipeline.advance(:read_slice, slice_bytes) }
  pipeline.advance(:take_findings, slice_bytes)

  print = made_up.fingerprint(dance)
  expect pipeline.evidence.clip_prints.values()
    == List.filled(if has_records { 1 } else { 0 }, print)
  expect pipeline.evidence.backup_prints.values()
    == List.filled(if has_records { 2 } else { 0 }, print)
  expect Disk.read_at_yielding.calls.size == 4 * dance.size.ceil_div(slice_bytes)
}
