// The jobs that are waiting for a last run. A request gets one, on exactly its own path, when a
// wider run has failed on its last try.
//
// They're kept apart from the tree, so they're never widened, absorbed or counted as siblings.
must only panic explicitly

import sorted { SortedMap }
import ./jobs { Group, Job, Number, Request }

// A job's key is its path and the wider run that failed, so no other run's requests join it.
pub type LastRuns {
  pub readonly jobs: SortedMap<(Text, Number), Job> = SortedMap.new(),
  by_deadline: SortedMap<(MonotonicTime, Text, Number), ()> = SortedMap.new(),
}
  claim every entry in @jobs.entries() { entry.value.is_exact() }
  claim @jobs.is_valid() and @by_deadline.is_valid()
  claim every entry in @jobs.entries() { entry.value.target == entry.key.0 }
  claim every entry in @jobs.entries() {
    @by_deadline.has((entry.value.deadline, entry.key.0, entry.key.1))
  }
  claim every entry in @by_deadline.entries() {
    @jobs.get((entry.key.1, entry.key.2)) is some(job) and job.deadline == entry.key.0
  }

pub fn LastRuns.new() -> LastRuns {
  claim result.jobs.is_empty()

  LastRuns {}
}

// How many of the group's requests are waiting for a last run.
pub spec fn LastRuns.count(self, group: Group) -> Int {
  @jobs.entries().sum(entry => entry.value.count(group))
}

pub fn LastRuns.add(edit self, take request: Request, failed_run: Number) {
  claim every group: Group {
    @count(group) == (old self).count(group) + Int(group.has(old request))
  }

  job = Job.of(request)
  if @jobs.has((job.target, failed_run)) {
    var earlier = @remove(job.target, failed_run)
    earlier.absorb(job)
    return @insert(earlier, failed_run)
  }

  @insert(job, failed_run)
}

// Returns the deadline and the path of the job that `take_most_urgent` would remove.
pub fn LastRuns.next_up(self) -> (MonotonicTime, Str)? {
  claim (result is none) == @jobs.is_empty()
  claim if result is some((deadline, _)) {
    (any entry in @jobs.entries() { deadline == entry.value.deadline })
      and every entry in @jobs.entries() { deadline <= entry.value.deadline }
  }

  first = try @by_deadline.first()
  (first.key.0, first.key.1)
}

// Removes the job with the earliest deadline.
pub fn LastRuns.take_most_urgent(edit self) -> Job? {
  claim (result is none) == (old @jobs).is_empty()
  claim if result is some(job) {
    job.is_exact() and every entry in (old @jobs).entries() { job.deadline <= entry.value.deadline }
  }

  claim every group: Group {
    (old self).count(group)
      == @count(group) + if result is some(job) { job.count(group) } else { 0 }
  }

  (_, path, failed_run) = (try @by_deadline.first()).key
  @remove(path, failed_run)
}

fn LastRuns.insert(edit self, take job: Job, failed_run: Number) {
  proved require job.is_exact(), not @jobs.has((job.target, failed_run))
  claim every group: Group {
    @count(group) == (old self).count(group) + (old job).count(group)
  }

  _ = @by_deadline.put((job.deadline, job.target, failed_run), ())
  _ = @jobs.put((job.target, failed_run), job)
}

fn LastRuns.remove(edit self, path: Text, failed_run: Number) -> Job {
  proved require @jobs.has((path, failed_run))
  claim result.target == path and result.is_exact() and not @jobs.has((path, failed_run))
  claim every group: Group {
    @count(group) + result.count(group) == (old self).count(group)
  }

  job = @jobs.remove((path, failed_run)) else panic("the caller found this job")
  _ = @by_deadline.remove((job.deadline, path, failed_run))
  job
}
