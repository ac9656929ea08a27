// The tree of pending work.
//
// Jobs are kept in the order of their paths, which is a depth-first walk of the tree, so a folder's
// subtree is one range of keys. A folder with no job takes no room, however deep a path goes.
import sorted { SortedMap }
import ./jobs { Job, Request }
import ./targets { covers }

pub type Tree {
  pub readonly jobs: SortedMap<Text, Job> = SortedMap.new(),
  by_deadline: SortedMap<(MonotonicTime, Text), ()> = SortedMap.new(),
}
  claim @jobs.is_valid() and @by_deadline.is_valid()
  claim every entry in @jobs.entries() { entry.value.target == entry.key }
  claim every entry in @jobs.entries() { @by_deadline.has((entry.value.deadline, entry.key)) }
  claim every entry in @by_deadline.entries() {
    @jobs.get(entry.key.1) is some(job) and job.deadline == entry.key.0
  }

pub fn Tree.new() -> Tree { Tree {} }

// How many times the request is in the tree.
pub spec fn Tree.copies_of(self, request: Request) -> Int {
  @jobs.entries().sum(entry => entry.value.copies_of(request))
}

// Adds a request to the job that covers it, or else as a new job that absorbs those below it.
pub fn Tree.add(edit self, take request: Request) {
  claim every each: Request {
    @copies_of(each) == (old self).copies_of(each) + if each == old request { 1 } else { 0 }
  }

  var job = Job.of(request)
  if @covering(job.target) is some(target) {
    var wider = @remove(target)
    wider.absorb(job)
    return @insert(wider)
  }

  @absorb_subtree(edit job)
  @insert(job)
}

// Removes the job with the earliest deadline.
pub fn Tree.take_most_urgent(edit self) -> Job? {
  claim (result is none) == (old @jobs).is_empty()
  claim if result is some(job) {
    every entry in (old @jobs).entries() { job.deadline <= entry.value.deadline }
  }

  claim every each: Request {
    (old self).copies_of(each)
      == @copies_of(each) + if result is some(job) { job.copies_of(each) } else { 0 }
  }

  target = (try @by_deadline.first()).key.1
  @remove(target)
}

fn Tree.absorb_subtree(edit self, edit job: Job) {
  claim job.target == (old job).target and not @jobs.has(job.target)
  claim every each: Request {
    @copies_of(each) + job.copies_of(each) == (old self).copies_of(each) + (old job).copies_of(each)
  }

  while @first_within(job.target) is some(target) {
    invariant every each: Request {
      @copies_of(each) + job.copies_of(each)
        == (old self).copies_of(each) + (old job).copies_of(each)
    }

    job.absorb(@remove(target))
  }
}

// No job covers another, so there's none between a path and the one that covers it.
fn Tree.covering(self, path: Str) -> Text? {
  claim if result is some(target) { @jobs.has(target) and covers(target, path) }

  nearest = try @jobs.iter().at_most(path).descending().next()
  if covers(nearest.key, path) { nearest.key } else { none }
}

fn Tree.first_within(self, target: Str) -> Text? {
  claim if result is some(path) { @jobs.has(path) and covers(target, path) }
  claim if result is none { not @jobs.has(target) }

  nearest = try @jobs.iter().at_least(target).next()
  if covers(target, nearest.key) { nearest.key } else { none }
}

fn Tree.insert(edit self, take job: Job) {
  proved require not @jobs.has(job.target)
  claim every each: Request {
    @copies_of(each) == (old self).copies_of(each) + (old job).copies_of(each)
  }

  _ = @by_deadline.put((job.deadline, job.target), ())
  _ = @jobs.put(job.target, job)
}

fn Tree.remove(edit self, target: Text) -> Job {
  proved require @jobs.has(target)
  claim result.target == target and not @jobs.has(target)
  claim every each: Request {
    @copies_of(each) + result.copies_of(each) == (old self).copies_of(each)
  }

  job = @jobs.remove(target) else panic("the caller found this job")
  _ = @by_deadline.remove((job.deadline, target))
  job
}
