// The tree of pending work.
//
// Jobs are kept in the order of their paths, which is a depth-first walk of the tree, so a folder's
// subtree is one range of keys. A folder with no job takes no room, however deep a path goes.
must only panic explicitly

import sorted { SortedMap }
import ./customers { Customers }
import ./jobs { Group, Job, Request }
import ./targets { Target, covers, needs_widening }

pub type Tree {
  pub readonly customers: Customers,
  pub readonly jobs: SortedMap<Text, Job> = SortedMap.new(),
  by_deadline: SortedMap<(MonotonicTime, Text), ()> = SortedMap.new(),
  children: Map<Text, Int> = Map(),  // How many jobs are directly in each folder that has any.
}
  claim every entry in @jobs.entries() { is_justified(entry.value, @customers) }
  claim @jobs.is_valid() and @by_deadline.is_valid()
  claim every entry in @jobs.entries() { entry.value.target == entry.key }
  claim every entry in @jobs.entries() { @by_deadline.has((entry.value.deadline, entry.key)) }
  claim every entry in @by_deadline.entries() {
    @jobs.get(entry.key.1) is some(job) and job.deadline == entry.key.0
  }
  // Whatever could be absorbed has been.
  claim every one in @jobs.entries() {
    every other in @jobs.entries() { one.key == other.key or not covers(one.key, other.key) }
  }

  // Whatever should be widened has been, going by a true count of each folder's jobs.
  claim every folder: Text { (@children.get(folder) else 0) == @jobs_directly_in(folder) }
  claim every folder: Text {
    not @customers.should_widen(folder, @children.get(folder) else 0)
  }

  claim every method { identical(@customers, old @customers) }

pub fn Tree.new(take known: Customers) -> Tree {
  claim identical(result.customers, old known) and result.jobs.is_empty()

  Tree { customers: known }
}

// Either somebody asked for exactly this purge, or it's one that the daemon may widen to.
pub spec fn is_justified(job: Job, known: Customers) -> Bool {
  job.is_requested() or known.permits_widening(job.target)
}

// How many of the group's requests are in the tree.
pub spec fn Tree.count(self, group: Group) -> Int {
  @jobs.entries().sum(entry => entry.value.count(group))
}

spec fn Tree.jobs_directly_in(self, folder: Str) -> Int {
  @jobs.entries().count(entry => targets.parent(entry.key) == folder)
}

// Adds a request to the job that covers it, or else as a new job that absorbs those below it. A new
// job may crowd its folder, and once that's widened, it may crowd the folder above.
pub fn Tree.add(edit self, take request: Request) {
  proved require if needs_widening(request.path) { @customers.permits_widening(request.target()) }
  claim every group: Group {
    @count(group) == (old self).count(group) + Int(group.has(old request))
  }

  var job = Job.of(request)
  if @covering(job.target) is some(target) {
    var wider = @remove(target)
    wider.absorb(job)
    return @insert(wider)
  }

  @absorb_subtree(edit job)
  while @crowded_parent(job.target) is some(folder) {
    invariant every group: Group {
      @count(group) + job.count(group) == (old self).count(group) + Int(group.has(old request))
    }

    job.widen(folder)
    @absorb_subtree(edit job)
  }

  @insert(job)
}

// Returns the deadline and the path of the job that `take_most_urgent` would remove.
pub fn Tree.next_up(self) -> (MonotonicTime, Str)? {
  claim (result is none) == @jobs.is_empty()
  claim if result is some((deadline, _)) {
    (any entry in @jobs.entries() { deadline == entry.value.deadline })
      and every entry in @jobs.entries() { deadline <= entry.value.deadline }
  }

  first = try @by_deadline.first()
  (first.key.0, first.key.1)
}

// Removes the job with the earliest deadline.
pub fn Tree.take_most_urgent(edit self) -> Job? {
  claim if result is some(job) { is_justified(job, @customers) }
  claim (result is none) == (old @jobs).is_empty()
  claim if result is some(job) {
    every entry in (old @jobs).entries() { job.deadline <= entry.value.deadline }
  }

  // However it was merged, no request is passed over for a job that's due after it.
  claim if result is some(job) {
    every request: Request {
      if (old self).count(:copies(request)) > 0 { job.deadline <= request.deadline }
    }
  }

  claim every group: Group {
    (old self).count(group)
      == @count(group) + if result is some(job) { job.count(group) } else { 0 }
  }

  target = (try @by_deadline.first()).key.1
  job = @remove(target)

  // An empty Map still holds the room that a flood took, which would count against the next one.
  if @children.is_empty() { @children = Map() }
  job
}

// Whether one more job at `path` would leave its folder as it is.
spec fn Tree.has_room_for(self, path: Str) -> Bool {
  folder = targets.parent(path) else return true
  not @customers.should_widen(folder, (@children.get(folder) else 0) + 1)
}

// Returns the folder to widen to, if one more job at `path` would be too many for it.
fn Tree.crowded_parent(self, path: Target) -> Target? {
  claim if result is some(folder) { covers(folder, path) and @customers.permits_widening(folder) }
  claim (result is none) == @has_room_for(path)

  folder = try targets.parent(path)
  siblings = (@children.get(folder) else 0) + 1
  if @customers.should_widen(folder, siblings) { folder } else { none }
}

fn Tree.absorb_subtree(edit self, edit job: Job) {
  claim if (old job).is_requested() { job.is_requested() }
  claim job.target == (old job).target and not @jobs.has(job.target)
  claim not @has_job_within(job.target)
  claim every entry in @jobs.entries() { (old @jobs).has(entry.key) }
  claim every group: Group {
    @count(group) + job.count(group) == (old self).count(group) + (old job).count(group)
  }

  while @first_within(job.target) is some(target) { job.absorb(@remove(target)) }
}

spec fn Tree.has_job_within(self, target: Str) -> Bool {
  any entry in @jobs.entries() { covers(target, entry.key) }
}

spec fn Tree.has_job_over(self, path: Str) -> Bool {
  any entry in @jobs.entries() { covers(entry.key, path) }
}

// No job covers another, so there's none between a path and the one that covers it.
fn Tree.covering(self, path: Str) -> Text? {
  claim if result is some(target) { @jobs.has(target) and covers(target, path) }
  claim if result is none { not @has_job_over(path) }

  nearest = try @jobs.iter().at_most(path).descending().next()
  if covers(nearest.key, path) { nearest.key } else { none }
}

fn Tree.first_within(self, target: Str) -> Text? {
  claim if result is some(path) { @jobs.has(path) and covers(target, path) }
  claim if result is none { not @jobs.has(target) and not @has_job_within(target) }

  nearest = try @jobs.iter().at_least(target).next()

  // In the order of paths, all that a purge covers comes right after its target.
  prove every entry in @jobs.entries() {
    if covers(target, entry.key) { covers(target, nearest.key) }
  }

  if covers(target, nearest.key) { nearest.key } else { none }
}

fn Tree.insert(edit self, take job: Job) {
  proved require not @has_job_over(job.target), not @has_job_within(job.target)
  proved require @has_room_for(job.target)
  proved require not @jobs.has(job.target), is_justified(job, @customers)
  claim every group: Group {
    @count(group) == (old self).count(group) + (old job).count(group)
  }

  if targets.parent(job.target) is some(folder) { @children.increment(folder) }
  _ = @by_deadline.put((job.deadline, job.target), ())
  _ = @jobs.put(job.target, job)
}

fn Tree.remove(edit self, target: Text) -> Job {
  proved require @jobs.has(target)
  claim result.target == target and not @jobs.has(target) and is_justified(result, @customers)
  claim not @has_job_over(target) and not @has_job_within(target) and @has_room_for(target)
  claim every entry in @jobs.entries() { (old @jobs).has(entry.key) }
  claim every group: Group {
    @count(group) + result.count(group) == (old self).count(group)
  }

  job = @jobs.remove(target) else panic("the caller found this job")
  _ = @by_deadline.remove((job.deadline, target))
  if targets.parent(target) is some(folder) {
    @children[folder] -= 1
    if @children[folder] == 0 { @children.swap_remove(folder) }
  }

  job
}
