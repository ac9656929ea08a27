// A job is one purge that's waiting to run, with the requests that it will satisfy.
must only panic explicitly

import ./targets { Target, covers, is_starred, needs_widening, target_of }

// Requests and runs take their numbers from one counter, so a higher number came later.
pub type Number = Int

// Where a request came from, so that its answer can go back there.
pub data Origin { caller: Int, line: Int }

// This is the origin of a request from before a restart. Real callers are numbered from 1.
pub const nobody = Origin { caller: 0, line: 0 }

pub data Request {
  number: Number,
  origin: Origin,
  customer: Size,
  path: Target,  // As it was sent, with any star.
  deadline: MonotonicTime,
  failed_runs: Int = 0,
}

// What a run of exactly this request purges.
pub fn Request.target(self) -> Str { target_of(@path) }

pub type Failures = Int where it >= 0

// What outlasts a restart of a request. None of it depends on the customers or the options.
pub data SavedRequest {
  number: Number,
  user: u32,
  path: Target,
  deadline: Duration,  // Saved times count from an epoch, since the steady clock starts afresh.
  failed_tries: Failures = 0,
  stranded_by: Number? = none,  // The wider run whose failure left it owed a last run.
}

// The ways in which claims count requests.
pub spec type Group = copies(Request) | of_customer(Int) | from(Origin)

pub spec fn Group.has(self, request: Request) -> Bool {
  match self {
    :copies(original) => request == original
    :of_customer(customer) => request.customer == customer
    :from(origin) => request.origin == origin
  }
}

pub type Job {
  pub readonly target: Target,
  pub readonly deadline: MonotonicTime,
  pub readonly requests: List<Request>,
}
  // It covers all of its requests.
  claim every request in @requests { covers(@target, request.path) }

  // The command would take a star for part of a file's name.
  claim not is_starred(@target)

  // It has the earliest of their deadlines.
  claim every request in @requests { @deadline <= request.deadline }
  claim any request in @requests { @deadline == request.deadline }

pub fn Job.of(take request: Request) -> Job {
  claim result.target == (old request).target() and result.requests == [old request]
  claim every group: Group { result.count(group) == Int(group.has(old request)) }

  // Making a Target from a Str checks its spelling again, which only a starred path should pay for.
  target: Target = if is_starred(request.path) { request.target() } else { request.path }
  Job { target, deadline: request.deadline, requests: [request] }
}

pub fn Job.absorb(edit self, take other: Job) {
  proved require covers(@target, other.target)
  claim @target == old @target and @requests == old @requests + (old other).requests
  claim every group: Group {
    @count(group) == (old self).count(group) + (old other).count(group)
  }

  @deadline = min(@deadline, other.deadline)
  @requests.append(take other.requests)
}

pub fn Job.widen(edit self, take folder: Target) {
  proved require covers(folder, @target)
  claim @target == old folder and @requests == old @requests

  @target = folder
}

pub spec fn Job.count(self, group: Group) -> Int { @requests.count(request => group.has(request)) }

// Whether one of its requests asked for the whole target, so that nothing extra is purged.
pub spec fn Job.is_requested(self) -> Bool {
  any request in @requests {
    request.target() == @target and not needs_widening(request.path)
  }
}

// Whether none of its requests could have a narrower run.
pub spec fn Job.is_exact(self) -> Bool {
  every request in @requests { request.target() == @target }
}
