// Works through the planned jobs. It goes a slice at a time, so a new plan takes effect within one
// slice, however long the clip is.
import tasks
import ./agenda { Agenda, Job }
import ./candidates { Source }
import ./evidence { Evidence, Finding }
import ./folders { Folders }
import ./reading { Located }

const usual_slice_bytes = 32 << 20

// After a try fails, the other jobs get this many times as long as it took before the next retry.
const retry_backoff = 3
const jobs_arrived = tasks.Notify.new()

pub locked port Jobs = JobQueue { assign, next, report, take_findings }

// A job stays in the queue until it's finished. The checker carries on while a plan is being made,
// so `recent` has what it has found that the plan doesn't know.
pub type JobQueue {
  first_tries: Deque<Job> = Deque(),
  retries: Deque<Job> = Deque(),
  // How much longer first tries go before retries, so that neither can keep the other waiting for
  // good.
  time_owed: Duration = 0s,
  findings: List<Finding> = [],
  recent: Evidence = Evidence(),
  // Whether the next plan may have more jobs, such as a comparison that a sample has led to.
  expects_jobs: Bool = false,
}

pub fn JobQueue.new() -> JobQueue { JobQueue {} }

// The agenda has to come from a plan that knows all the findings that have been taken.
pub fn JobQueue.assign(edit self, take agenda: Agenda) {
  (@first_tries, @retries) = (Deque(), Deque())
  for job in take agenda.first_tries { @first_tries.push_back(job) }
  for job in take agenda.retries { @retries.push_back(job) }
  @recent = Evidence()
  for finding in @findings { @recent.record(finding, MonotonicTime.distant_future()) }
  @expects_jobs = @findings.any(finding => finding is not :set_back(..))
  jobs_arrived.wake_all()
}

pub fn JobQueue.next(edit self) -> Job? {
  first_try = first_open(edit @first_tries, @recent)
  retry = first_open(edit @retries, @recent)
  if @time_owed <= 0s { return retry else first_try }
  if first_try is not none or @expects_jobs { first_try } else { retry }
}

fn first_open(edit jobs: Deque<Job>, recent: Evidence) -> Job? {
  loop {
    if rest_of(try jobs.first(), recent) is some(job) { return job }
    _ = jobs.pop_front()
  }
}

pub fn JobQueue.report(edit self, finding: Finding, time_taken: Duration) {
  if finding is :set_back(..) {
    @time_owed = max(@time_owed, time_taken * retry_backoff)
  } else {
    (@time_owed, @expects_jobs) = (@time_owed - time_taken, true)
  }

  @recent.record(finding, MonotonicTime.distant_future())
  @findings.push(finding)
}

pub fn JobQueue.take_findings(edit self) -> List<Finding> { replace(edit @findings, []) }

// Returns none if the job is done, or needs a file that has had a setback.
fn rest_of(job: Job, recent: Evidence) -> Job? {
  match job {
    :sample(source) => {
      is_open = recent.sample(source.version) is none and recent.trouble(source.version) is none
      if is_open { job } else { none }
    }
    :compare(clip, backup, planned) => {
      if recent.trouble(clip.version) is not none { return none }
      if recent.trouble(backup.version) is not none { return none }
      latest = try recent.unfinished(planned.pair)
      :compare(clip, backup, if latest.same_up_to > planned.same_up_to { latest } else { planned })
    }
    :hash(backup, planned) => {
      if recent.trouble(backup.version) is not none { return none }
      latest = try recent.unfinished_hash(backup.version)
      :hash(backup, if latest.hashed_up_to() > planned.hashed_up_to() { latest } else { planned })
    }
  }
}

// Runs until it's canceled.
pub fn run(folders: Folders) {
  while jobs_arrived.wait_for_item(() => Jobs.next()) is :ok(job) {
    started = Clock.monotonic()
    finding = perform(folders, job)
    Jobs.report(finding, Clock.monotonic() - started)
  }
}

fn perform(folders: Folders, job: Job, slice_bytes: Size = usual_slice_bytes) -> Finding {
  attempt(folders, job, slice_bytes) catch reading.Unusable { version, trouble } {
    :set_back(version, trouble)
  }
}

fn attempt(folders: Folders, job: Job, slice_bytes: Size) -> Finding {
  match job {
    :sample(source) => :sampled(source.version, reading.sample(locate(folders, source)))
    :hash(backup, so_far) => :hashed(reading.hash(locate(folders, backup), so_far, slice_bytes))
    :compare(clip, backup, so_far) => :compared(
      reading.compare(
        locate(folders, clip),
        locate(folders, backup),
        so_far,
        slice_bytes,
        is_hashed: folders.records is not none,
      )
    )
  }
}

fn locate(folders: Folders, source: Source) -> Located {
  Located { top: folders.path(source.place), path: source.path, version: source.version }
}
