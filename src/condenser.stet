// The life of a request: it's admitted to the tree, leaves it in a run, and is answered when that
// run ends. If the run fails, the request pauses, and then goes back to the tree or to a last run
// of its own path. A starred request counts as one for its folder throughout. Nothing here reads a
// clock or starts a program.
must only panic explicitly

import ./answers { Answer, Ending, FinishedRun, Outcome }
import ./customers { Customers, Denial }
import ./jobs { Group, Job, Number, Origin, Request, SavedRequest }
import ./last_runs { LastRuns }
import ./targets { Target, covers, is_starred, needs_widening, target_of }
import ./tree { Tree, is_justified }

pub type Tries = Int where it >= 1
pub data Retries { tries: Tries, pause: Duration }

// A failed run leads to at most this many last runs, so an outage can't turn it into thousands.
const max_last_runs = 100

// Whether the request is answered when the job's run ends this way.
spec fn Retries.is_final(self, request: Request, job: Job, outcome: Outcome) -> Bool {
  outcome is :purged
    or (request.failed_runs + 1 >= @tries
      and (request.target() == job.target or @stranded_paths(job) > max_last_runs))
}

// Whether the job's failure would use up the request's tries, though it asked for less.
spec fn Retries.is_stranded(self, request: Request, job: Job) -> Bool {
  request.failed_runs + 1 >= @tries and request.target() != job.target
}

// How many different targets the job's stranded requests have.
spec fn Retries.stranded_paths(self, job: Job) -> Int {
  opaque
  range_list(0, job.requests.size).count(at => @is_first_stranded(job, at))
}

// Whether the request at this position is stranded, and no earlier one with its target is.
spec fn Retries.is_first_stranded(self, job: Job, at: Int) -> Bool {
  job.requests.get(at) is some(request)
    and @is_stranded(request, job)
    and not any earlier in job.requests[..at] {
      @is_stranded(earlier, job) and earlier.target() == request.target()
    }
}

fn Retries.strands_too_many(self, job: Job) -> Bool {
  claim result == (@stranded_paths(job) > max_last_runs)

  var paths = Set<Str>()
  for at, request in job.requests {
    invariant paths.size <= max_last_runs
    invariant paths.size == range_list(0, at).count(each => @is_first_stranded(job, each))
    invariant every path: Text {
      paths.has(path) == any earlier in job.requests[..at] {
        @is_stranded(earlier, job) and earlier.target() == path
      }
    }

    if request.failed_runs >= @tries - 1 and request.target() != job.target {
      paths.add(request.target())
    }

    if paths.size > max_last_runs { return true }
  }

  false
}

// A job that is no longer pending. No request can join it, so one that arrives while the command is
// running waits for a run of its own.
pub type Run { pub readonly number: Number, pub readonly job: Job }
  claim every request in @job.requests { request.number < @number }

// A request whose run failed. It stays out of the tree for a while, where it holds up nothing else.
pub data Paused { until: MonotonicTime, request: Request, failed_run: Number }

pub type Condenser {
  pub readonly retries: Retries,
  pub readonly pending: Tree,
  pub readonly last_runs: LastRuns = LastRuns(),  // These are pending too, but not in the tree.
  pub readonly running: Run? = none,
  pub readonly paused: Deque<Paused> = Deque(),  // Every pause is as long, so these are in order.
  pub readonly next_number: Number = 1,
  unanswered: List<Int>,  // How many requests each customer has pending, running or paused.
}
  claim every request: Request {
    if @pending.count(:copies(request)) > 0 {
      @has_admitted(request) and request.failed_runs < @retries.tries
    }
  }
  claim every request: Request {
    if @last_runs.count(:copies(request)) > 0 {
      @has_admitted(request) and request.failed_runs == @retries.tries
    }
  }
  claim if @running is some(run) {
    every request in run.job.requests {
      @has_admitted(request)
        and (request.failed_runs < @retries.tries or request.target() == run.job.target)
    }
  }
  claim every each in @paused { @has_admitted(each.request) }

  // If a count drifted, its customer could be refused as busy for good.
  claim @unanswered.size == @pending.customers.all.size
    and every customer, count in @unanswered { count == @count(:of_customer(customer)) }

  claim every method {
    @next_number >= old @next_number and @retries == old @retries
  }
  claim every method { identical(@pending.customers, old @pending.customers) }

spec fn Condenser.has_admitted(self, request: Request) -> Bool {
  request.number < @next_number
    and 0 <= request.failed_runs <= @retries.tries
    and @pending.customers.owns(request.customer, request.target())
    and @pending.customers.is_within_one_customer(request.target())
    and (not needs_widening(request.path) or @pending.customers.permits_widening(request.target()))
}

// How many of the group's requests are pending, running or paused.
pub spec fn Condenser.count(self, group: Group) -> Int {
  @pending.count(group)
    + @last_runs.count(group)
    + (if @running is some(run) { run.job.count(group) } else { 0 })
    + @paused.count(each => group.has(each.request))
}

// How a run went.
pub data Report { outcome: Outcome, began: Moment, ended: Moment, ended_at: MonotonicTime }

// An answer, on its way to the line that asked for the purge. Only the end of a run makes one.
pub type Delivery { pub readonly origin: Origin, pub readonly answer: Answer }
  claim @answer.verdict is :ran(run) and not is_starred(run.target)

// All that it says of its request.
spec fn Delivery.asked(self) -> (Origin, Number, Text, Duration) {
  (@origin, @answer.number, @answer.path, @answer.deadline)
}

// What the end of a run decides: the record to save, and the answers to send.
pub data Settlement { ending: Ending, deliveries: List<Delivery> }

pub data OverQuota {}

pub fn Condenser.new(
  take known: Customers,
  retries: Retries,
  next_number: Number = 1,
) -> Condenser {
  claim identical(result.pending.customers, old known) and result.retries == retries
  claim result.next_number == next_number and result.running is none
  claim every group: Group { result.count(group) == 0 }

  Condenser {
    retries,
    next_number,
    unanswered: List.filled(known.all.size, 0),
    pending: Tree(known),
  }
}

pub fn Condenser.admit(
  edit self,
  origin: Origin,
  user: u32,
  path: Target,
  deadline: MonotonicTime,
) {
  claim if fails { identical(self, old self) }
  claim identical(@running, old @running) and identical(@paused, old @paused)
  claim identical(@last_runs, old @last_runs)

  // A request is admitted if its user may purge the path and its customer has room.
  spec known = old @pending.customers
  claim (fails Denial) == not known.may_purge(user, path)
  claim every owner in 0..known.all.size {
    if known.may_purge(user, path) and known.owns(owner, target_of(path)) {
      succeeds == ((old self).count(:of_customer(owner)) < known.all[owner].max_waiting)
    }
  }

  // Then it's in the tree as it was asked, and nothing else has come or gone.
  claim if succeeds {
    any request: Request {
      request.number == old @next_number
        and request.failed_runs == 0
        and (request.origin, request.path, request.deadline) == (origin, path, deadline)
        and known.owns(request.customer, target_of(path))
        and known.all[request.customer].users.has(user)
        and @pending.count(:copies(request)) == 1
        and every group: Group {
          @pending.count(group) == (old @pending).count(group) + Int(group.has(request))
        }
    }
  }

  customer = @pending.customers.authorize(user, path)
  if @unanswered[customer] >= @pending.customers.all[customer].max_waiting { fail OverQuota {} }
  @unanswered[customer] += 1
  @pending.add(Request { number: @next_number, origin, customer, path, deadline })
  @next_number += 1
}

// Takes back a request from before a restart, with no pause, and whatever its customer's quota.
pub fn Condenser.restore(edit self, saved: SavedRequest, epoch: MonotonicTime) {
  require saved.number < @next_number
  claim if fails { identical(self, old self) }
  claim @next_number == old @next_number

  // It's checked against the customers as they are now.
  spec known = old @pending.customers
  claim succeeds == known.may_purge(saved.user, saved.path)

  // It gets just its last run if it was owed one, and otherwise the tries it has left, or else one.
  claim if succeeds {
    any request: Request {
      (request.number, request.path) == (saved.number, saved.path)
        and request.deadline == epoch + saved.deadline
        and request.origin == jobs.nobody
        and known.owns(request.customer, target_of(saved.path))
        and @retries.tries - request.failed_runs
          == (if saved.stranded_by is none {
            max(@retries.tries - saved.failed_tries, 1)
          } else {
            0
          })
        and every group: Group {
          @count(group) == (old self).count(group) + Int(group.has(request))
        }
    }
  }

  claim if saved.stranded_by is none {
    identical(@last_runs, old @last_runs)
  } else {
    identical(@pending, old @pending)
  }

  SavedRequest { number, user, path, deadline, failed_tries, stranded_by } = saved
  customer = @pending.customers.authorize(user, path)
  @unanswered[customer] += 1
  request = Request { number, origin: jobs.nobody, customer, path, deadline: epoch + deadline }
  if stranded_by is some(failed_run) {
    @last_runs.add(Request { ..request, failed_runs: @retries.tries }, failed_run)
  } else {
    @pending.add(Request { ..request, failed_runs: min(failed_tries, @retries.tries - 1) })
  }
}

pub fn Condenser.unanswered_count(self) -> i128 { @unanswered.sum(count => i128(count)) }

// What the purge command is to do in a run.
pub type Order {
  pub readonly number: Number,
  pub readonly target: Target,
  pub readonly request_count: Size,
}
  claim not is_starred(@target)

pub fn Condenser.has_work(self) -> Bool {
  not (@pending.jobs.is_empty() and @last_runs.jobs.is_empty())
}

// Jobs go by deadline and then by path. If both are the same, the last run has waited longer.
fn Condenser.is_last_run_next(self) -> Bool {
  last_run = @last_runs.next_up() else return false
  other = @pending.next_up() else return true
  last_run <= other
}

// Takes the most urgent of the pending jobs. Start its command after this call, and not before.
pub fn Condenser.begin_run(edit self) -> Order? {
  require @running is none
  claim (result is none) == ((old @pending).jobs.is_empty() and (old @last_runs).jobs.is_empty())
  claim if result is some(order) {
    @running is some(run)
      and (order.number, order.target) == (run.number, run.job.target)
      and old @next_number == run.number < @next_number
      and is_justified(run.job, @pending.customers)
      and @pending.customers.is_within_one_customer(order.target)
  }

  // Whoever's request it runs for, a purge only removes that customer's files.
  claim if @running is some(run) {
    every request in run.job.requests { @pending.customers.owns(request.customer, run.job.target) }
  }

  claim if @running is some(run) {
    every entry in (old @pending).jobs.entries() { run.job.deadline <= entry.value.deadline }
  }

  claim if @running is some(run) {
    every entry in (old @last_runs).jobs.entries() { run.job.deadline <= entry.value.deadline }
  }

  // A request that has had all its tries only runs on exactly its path, with others like it.
  claim if @running is some(run) {
    every request in run.job.requests {
      if request.failed_runs >= @retries.tries {
        run.job.is_exact()
          and every other in run.job.requests { other.failed_runs == @retries.tries }
      }
    }
  }

  claim identical(@paused, old @paused)
  claim every group: Group { @count(group) == (old self).count(group) }

  job = try if @is_last_run_next() {
    @last_runs.take_most_urgent()
  } else {
    @pending.take_most_urgent()
  }

  // Only last runs have requests that are out of tries.
  prove if (old self).is_last_run_next() {
    every request in job.requests {
      (old @last_runs).count(:copies(request)) > 0 and request.failed_runs == @retries.tries
    }
  } else {
    every request in job.requests {
      (old @pending).count(:copies(request)) > 0 and request.failed_runs < @retries.tries
    }
  }

  order = Order { number: @next_number, target: job.target, request_count: job.requests.size }
  @running = Run { number: @next_number, job }
  @next_number += 1
  order
}

// Answers the run's requests, apart from those that will be tried again. Each counts its own tries,
// so one that joined a failing job late still gets all of them.
pub fn Condenser.end_run(edit self, report: Report, epoch: MonotonicTime) -> Settlement {
  require @running is not none
  claim @running is none and identical(@pending, old @pending)
  claim identical(@last_runs, old @last_runs)

  // The ending has the run as it went, and lists the requests that get answers, each from that run.
  claim if old @running is some(run) {
    result.ending.run == FinishedRun {
      number: run.number,
      target: run.job.target,
      outcome: report.outcome,
      began: report.began,
      ended: report.ended,
      ended_at: report.ended_at - epoch,
    }
  }

  claim result.ending.answered == result.deliveries.map(each => each.answer.number)
  claim every each in result.deliveries {
    each.answer.verdict is :ran(run) and run.value == result.ending.run
  }

  // Each request is either answered or paused, and a success answers them all.
  claim if old @running is some(run) {
    every number: Number {
      result.deliveries.count(each => each.answer.number == number)
          + @paused.count(each => each.request.number == number)
        == run.job.requests.count(request => request.number == number)
          + (old @paused).count(each => each.request.number == number)
    }
  }

  claim every origin: Origin {
    @count(:from(origin)) + result.deliveries.count(each => each.origin == origin)
      == (old self).count(:from(origin))
  }

  claim if report.outcome is :purged { identical(@paused, old @paused) }

  // Only a run of exactly its path fails a request, unless over 100 paths would need their own.
  claim if old @running is some(run) and report.outcome is :failed(_) {
    every each in result.deliveries {
      target_of(each.answer.path) == run.job.target or @retries.stranded_paths(run.job) > 100
    }
  }

  // A request is only given up on after its last try, and after a last run if it's owed one.
  claim if old @running is some(run) {
    result.deliveries.map(each => each.asked())
      == run.job.requests
        .filter(request => @retries.is_final(request, run.job, report.outcome))
        .map(request => (request.origin, request.number, request.path, request.deadline - epoch))
  }

  // The others join the end of the paused ones, and only their count of failed runs changes.
  claim if old @running is some(run) {
    @paused.items()
      == (old @paused).items()
        + run.job.requests
          .filter(request => not @retries.is_final(request, run.job, report.outcome))
          .map(request => Paused {
            until: report.ended_at + @retries.pause,
            request: Request { ..request, failed_runs: request.failed_runs + 1 },
            failed_run: run.number,
          })
  }

  Run { number, job } = @running.take() else panic("a run has begun")
  spec requests = job.requests
  finished = Frozen.of(FinishedRun {
    number,
    target: job.target,
    outcome: report.outcome,
    began: report.began,
    ended: report.ended,
    ended_at: report.ended_at - epoch,
  })

  is_purged = report.outcome is :purged
  strands_too_many = not is_purged and @retries.strands_too_many(job)
  var deliveries = List<Delivery>(), retried = List<Number>(), stranded = List<Number>()
  for at, request in job.requests {
    invariant every customer, count in @unanswered {
      count <= (old @unanswered)[customer]
        and count
          == @pending.count(:of_customer(customer))
            + @last_runs.count(:of_customer(customer))
            + requests[at..].count(each => Group.of_customer(customer).has(each))
            + @paused.count(each => Group.of_customer(customer).has(each.request))
    }

    invariant every origin: Origin {
      deliveries.count(each => each.origin == origin)
          + requests[at..].count(each => Group.from(origin).has(each))
          + @paused.count(each => Group.from(origin).has(each.request))
        == requests.count(each => Group.from(origin).has(each))
          + (old @paused).count(each => Group.from(origin).has(each.request))
    }

    invariant every each_number: Number {
      deliveries.count(each => each.answer.number == each_number)
          + @paused.count(each => each.request.number == each_number)
        == requests[..at].count(each => each.number == each_number)
          + (old @paused).count(each => each.request.number == each_number)
    }

    invariant deliveries.map(each => each.asked())
      == requests[..at]
        .filter(each => @retries.is_final(each, job, report.outcome))
        .map(each => (each.origin, each.number, each.path, each.deadline - epoch))

    invariant @paused.items()
      == (old @paused).items()
        + requests[..at]
          .filter(each => not @retries.is_final(each, job, report.outcome))
          .map(each => Paused {
            until: report.ended_at + @retries.pause,
            request: Request { ..each, failed_runs: each.failed_runs + 1 },
            failed_run: number,
          })

    is_out_of_tries = request.failed_runs >= @retries.tries - 1
    if is_purged or (is_out_of_tries and (request.target() == job.target or strands_too_many)) {
      @unanswered[request.customer] -= 1
      answer = Answer(request.number, request.path, request.deadline - epoch, :ran(finished))
      deliveries.push(Delivery { origin: request.origin, answer })
    } else {
      if is_out_of_tries { stranded.push(request.number) } else { retried.push(request.number) }
      @paused.push_back(Paused {
        until: report.ended_at + @retries.pause,
        request: Request { ..request, failed_runs: request.failed_runs + 1 },
        failed_run: number,
      })
    }
  }

  answered = deliveries.map(each => each.answer.number)
  Settlement { ending: Ending { run: finished.value, answered, retried, stranded }, deliveries }
}

// Makes the requests whose pause is over pending again, with the deadlines that they had. A failed
// run's requests all come back in one call, so none of them misses its path's last run.
pub fn Condenser.resume(edit self, now: MonotonicTime) {
  claim identical(@running, old @running)
  claim every group: Group { @count(group) == (old self).count(group) }

  // They leave from the front, none before its time, until the first one that isn't due.
  spec waited = (old @paused).items()
  claim @paused.size <= waited.size and @paused.items() == waited[waited.size - @paused.size..]
  claim every at in 0..waited.size - @paused.size { waited[at].until <= now }
  claim if @paused.first() is some(next) { next.until > now }

  while @paused.first() is some(next) and next.until <= now {
    if next.request.failed_runs < @retries.tries {
      @pending.add(next.request)
    } else {
      @last_runs.add(next.request, next.failed_run)
    }

    _ = @paused.pop_front()
  }

  if @paused.is_empty() { @paused.shrink_to_fit() }
}
