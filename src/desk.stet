// The state that the callers' sessions share with the task that runs purges. No method waits, so
// each happens all at once.
import tasks
import ./condenser { Answer, Condenser, Order, OverQuota, Report }
import ./customers { Denial }
import ./jobs { Origin }
import ./targets { Target }

pub const work_added = tasks.Notify.new()
const answer_added = tasks.Notify.new()

// A run may answer a million requests, and a session sends them a few at a time.
const answers_per_write = 256

pub shared port Desk = State {
  join,
  leave,
  admit,
  unanswered_count,
  has_work,
  next_retry,
  begin_run,
  end_run,
  has_answers,
  take_answers,
}

pub type State {
  condenser: Condenser,
  outboxes: Map<Int, Deque<Answer>> = Map(),
  last_caller: Int = 0,
}

pub fn State.new(take condenser: Condenser) -> State { State { condenser } }

// This is woken when the caller has an answer to take.
pub fn answered(caller: Int) -> tasks.Notify { answer_added.derive(caller) }

// Returns an id for the caller, or none if its user can't purge anything.
fn State.join(edit self, user: u32) -> Int? {
  if not @condenser.pending.customers.has_user(user) { return none }
  @last_caller += 1
  @outboxes[@last_caller] = Deque()
  @last_caller
}

// The caller's requests are still purged, though nobody hears of it.
fn State.leave(edit self, caller: Int) { @outboxes.swap_remove(caller) }

fn State.admit(edit self, origin: Origin, user: u32, path: Target, deadline: MonotonicTime)
    fails Denial | OverQuota {
  @condenser.admit(origin, user, path, deadline)
  work_added.wake_all()
}

fn State.unanswered_count(self) -> Int { @condenser.unanswered_count() }

fn State.has_work(self) -> Bool { not @condenser.pending.jobs.is_empty() }

fn State.next_retry(self) -> MonotonicTime? { @condenser.paused.first()?.until }

fn State.begin_run(edit self, now: MonotonicTime) -> Order? {
  @condenser.resume(now)
  @condenser.begin_run()
}

fn State.end_run(edit self, take report: Report) {
  answers = @condenser.end_run(report)
  for answer in take answers {
    caller = answer.request.origin.caller
    edit outbox = @outboxes.get(caller) else continue
    if outbox.is_empty() { answered(caller).wake_all() }
    outbox.push_back(answer)
  }
}

fn State.has_answers(self, caller: Int) -> Bool { not @outboxes[caller].is_empty() }

fn State.take_answers(edit self, caller: Int) -> List<Answer> {
  edit outbox = @outboxes[caller]
  var answers = List<Answer>()
  while answers.size < answers_per_write and outbox.pop_front() is some(answer) {
    answers.push(answer)
  }

  answers
}
