// Works through the planned jobs in a task of its own, so that changes are still noticed while a
// long clip is being read. It goes a slice at a time, so a new plan takes effect within one slice.
import cores
import tasks
import ./candidates { Source }
import ./evidence { Finding, Pair }
import ./folders { Folders }
import ./inventory { Version }
import ./plan { Job }
import ./reading { Located }

const slice_bytes = 32 << 20
const jobs_arrived = tasks.Notify.new()

pub shared port Jobs = JobQueue { assign, next, report, take_findings }

// A job stays in the queue until it's finished.
pub type JobQueue { jobs: Deque<Job> = Deque(), findings: List<Finding> = [] }

pub fn JobQueue.new() -> JobQueue { JobQueue {} }

pub fn JobQueue.assign(edit self, take jobs: List<Job>) {
  @jobs.clear()
  for job in take jobs { @jobs.push_back(job) }
  jobs_arrived.wake_all()
}

pub fn JobQueue.next(self) -> Job? { @jobs.first() }

// The plan may have changed since the job was started, so it may be anywhere in the queue, or gone.
pub fn JobQueue.report(edit self, finding: Finding) {
  if finding is :compared(pair, :same_up_to(done)) {
    for index in 0..@jobs.size {
      if edit @jobs[index] is :compare(clip, backup, from)
          and pair == Pair { clip: clip.version, backup: backup.version } {
        from = done
        break
      }
    }
  } else if finding is not :set_back(..) and @jobs.first() is some(job) and ends(finding, job) {
    _ = @jobs.pop_front()
  } else {
    @jobs.retain(job => not ends(finding, job))
  }

  @findings.push(finding)
}

pub fn JobQueue.take_findings(edit self) -> List<Finding> { replace(edit @findings, []) }

fn ends(finding: Finding, job: Job) -> Bool {
  match finding {
    :compared(pair, _) => job is :compare(clip, backup, _)
      and clip.version == pair.clip
      and backup.version == pair.backup
    :sampled(version, _) => job is :sample(source) and source.version == version
    :set_back(version, _) => reads(job, version)
  }
}

fn reads(job: Job, version: Version) -> Bool {
  match job {
    :sample(source) => source.version == version
    :compare(clip, backup, _) => clip.version == version or backup.version == version
  }
}

// Runs until it's canceled.
pub fn run(folders: Folders) {
  while jobs_arrived.wait_for_item(() => Jobs.next()) is :ok(job) {
    finding = cores.without_blocking(() => perform(folders, job)) catch cores.Interrupted(_) {
      return
    }

    Jobs.report(finding)
  }
}

fn perform(folders: Folders, job: Job) -> Finding {
  attempt(folders, job) catch reading.Unusable { version, trouble } { :set_back(version, trouble) }
}

fn attempt(folders: Folders, job: Job) -> Finding {
  match job {
    :sample(source) => :sampled(source.version, reading.sample(locate(folders, source)))
    :compare(clip, backup, from) => {
      comparison =
        reading.compare(locate(folders, clip), locate(folders, backup), from, slice_bytes)
      :compared(Pair { clip: clip.version, backup: backup.version }, comparison)
    }
  }
}

fn locate(folders: Folders, source: Source) -> Located {
  Located { top: folders.path(source.place), path: source.path, version: source.version }
}
