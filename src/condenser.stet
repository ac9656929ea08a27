// The life of a request: it's admitted to the tree, leaves it in a run, and is answered when that
// run ends. Nothing here reads a clock or starts a program.
import ./customers { Customers }
import ./jobs { Job, Number, Origin, Request }
import ./targets { Target, covers }
import ./tree { Tree, is_justified }

pub type Condenser {
  pub readonly pending: Tree,
  pub readonly next_number: Number = 1,
  unanswered: List<Int>,  // How many requests each customer has waiting or running.
}
  claim every request: Request {
    if @pending.copies_of(request) > 0 { @has_admitted(request) }
  }

spec fn Condenser.has_admitted(self, request: Request) -> Bool {
  request.number < @next_number and @pending.customers.is_within_one_customer(request.path)
}

// A job that has left the tree. No request can join it, so one that arrives while the command is
// running waits for a run of its own.
pub unique type Run { pub readonly number: Number, pub readonly job: Job }
  claim every request in @job.requests { request.number < @number }

pub type Outcome = purged | failed(reason: Text)

// How a run went.
pub data Report { outcome: Outcome, began: Moment, ended: Moment, ended_at: MonotonicTime }

pub data FinishedRun { number: Number, target: Target, report: Report }

// The last word on a request. It's a receipt if the run succeeded.
pub type Answer { pub readonly request: Request, pub readonly run: Frozen<FinishedRun> }
  claim covers(@run.target, @request.path) and @request.number < @run.number

pub data OverQuota {}

pub fn Condenser.new(take known: Customers) -> Condenser {
  Condenser { unanswered: List.filled(known.all.size, 0), pending: Tree(known) }
}

pub fn Condenser.admit(
  edit self,
  origin: Origin,
  user: u32,
  path: Target,
  deadline: MonotonicTime,
) {
  claim if fails { identical(self, old self) }
  claim if succeeds {
    any request: Request {
      request.number == old @next_number
        and (request.origin, request.path, request.deadline) == (origin, path, deadline)
        and @pending.customers.owns(request.customer, path)
        and @pending.customers.all[request.customer].users.has(user)
        and @pending.copies_of(request) == 1
    }
  }

  customer = @pending.customers.authorize(user, path)
  if @unanswered[customer] >= @pending.customers.all[customer].max_waiting { fail OverQuota {} }
  @unanswered[customer] += 1
  @pending.add(Request { number: @next_number, origin, customer, path, deadline })
  @next_number += 1
}

// Takes the most urgent job out of the tree. Start its command after this call, and not before.
pub fn Condenser.begin_run(edit self) -> Run? {
  claim (result is none) == (old @pending).jobs.is_empty()
  claim if result is some(run) { run.number == old @next_number and run.number < @next_number }
  claim if result is some(run) { is_justified(run.job, @pending.customers) }
  claim if result is some(run) { @pending.customers.is_within_one_customer(run.job.target) }

  job = try @pending.take_most_urgent()
  run = Run { number: @next_number, job }
  @next_number += 1
  run
}

pub fn Condenser.end_run(edit self, take run: Run, take report: Report) -> List<Answer> {
  claim every answer in result {
    answer.run.number == (old run).number
      and answer.run.target == (old run).job.target
      and answer.run.report == old report
  }

  claim result.map(answer => answer.request) == (old run).job.requests

  Run { number, job } = take run
  finished = Frozen.of(FinishedRun { number, target: job.target, report })
  for request in job.requests { @unanswered[request.customer] -= 1 }
  job.requests.map(request => Answer { request, run: finished })
}
