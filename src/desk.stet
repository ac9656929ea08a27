// The state that the callers' sessions share with the task that runs purges. No method waits, so
// each happens all at once.
import tasks
import ./condenser { Answer, Condenser, Order, OverQuota, Report }
import ./customers { Denial }
import ./jobs { Origin }
import ./targets { Target }

pub const work_added = tasks.Notify.new()
const answer_added = tasks.Notify.new()

// A run may answer a million requests, and a session sends them a few at a time.
const answers_per_write = 256

pub shared port Desk = State {
  join,
  leave,
  admit,
  unanswered_count,
  reserved_memory,
  has_work,
  next_retry,
  begin_run,
  end_run,
  has_answers,
  take_answers,
}

pub type State {
  condenser: Condenser,
  outboxes: Map<Int, Deque<Answer>> = Map(),
  last_caller: Int = 0,
  reserved_bytes: Int = 0,  // The sum of `memory_to_finish` for the unanswered requests.
}
  claim every method { @last_caller >= old @last_caller }

  // An answer only waits for the caller that asked.
  claim every caller, outbox in @outboxes {
    caller <= @last_caller and every answer in outbox { answer.request.origin.caller == caller }
  }

  // An id is never used again, so nobody inherits the requests of a caller that has left.
  claim every origin: Origin {
    if origin.caller > @last_caller { @condenser.count(:from(origin)) == 0 }
  }

// How many answers the line has coming. `admit` adds one, and `take_answers` hands it over.
spec fn State.owed(self, origin: Origin) -> Int {
  outbox = @outboxes.get(origin.caller) else return 0
  @condenser.count(:from(origin)) + outbox.count(answer => answer.request.origin == origin)
}

pub fn State.new(take condenser: Condenser) -> State {
  proved require every origin: Origin { condenser.count(:from(origin)) == 0 }

  State { condenser }
}

// About how much more memory a request may take after it's admitted. It passes through the paused
// requests, its run's answers and an outbox, each of which may have twice the room that it needs.
// And a retry may give it a job of its own, for which the tree keeps four copies of its path.
fn memory_to_finish(path: Str) -> Int { 768 + 4 * path.size }

// This is woken when the caller has an answer to take.
pub fn answered(caller: Int) -> tasks.Notify { answer_added.derive(caller) }

// Returns an id for the caller, or none if its user can't purge anything.
fn State.join(edit self, user: u32) -> Int? {
  claim (result is not none) == @condenser.pending.customers.has_user(user)
  claim if result is some(caller) { caller > old @last_caller and @outboxes.has(caller) }
  claim every origin: Origin { @owed(origin) == (old self).owed(origin) }

  if not @condenser.pending.customers.has_user(user) { return none }
  @last_caller += 1
  @outboxes[@last_caller] = Deque()
  @last_caller
}

// The caller's requests are still purged, though nobody hears of it.
fn State.leave(edit self, caller: Int) {
  claim identical(@condenser, old @condenser) and not @outboxes.has(caller)
  claim every origin: Origin {
    origin.caller == caller or @owed(origin) == (old self).owed(origin)
  }

  @outboxes.swap_remove(caller)
}

fn State.admit(edit self, origin: Origin, user: u32, path: Target, deadline: MonotonicTime)
    fails Denial | OverQuota {
  require @outboxes.has(origin.caller)
  claim Condenser.admit(_, origin, user, path, deadline) called and Condenser.admit.calls.size == 1
  claim succeeds == Condenser.admit returned _
  claim every each: Origin {
    @owed(each) == (old self).owed(each) + Int(succeeds and each == origin)
  }

  @condenser.admit(origin, user, path, deadline)
  @reserved_bytes += memory_to_finish(path)
  work_added.wake_all()
}

fn State.unanswered_count(self) -> i128 { @condenser.unanswered_count() }

// How much memory has to stay free, or the requests that were admitted might not get their answers.
fn State.reserved_memory(self) -> Int { @reserved_bytes }

fn State.has_work(self) -> Bool { @condenser.has_work() }

fn State.next_retry(self) -> MonotonicTime? { @condenser.paused.first()?.until }

fn State.begin_run(edit self, now: MonotonicTime) -> Order? {
  claim before Condenser.begin_run { Condenser.resume(_, now) called }
  claim last Condenser.begin_run returned order and result == order
  claim every origin: Origin { @owed(origin) == (old self).owed(origin) }

  @condenser.resume(now)
  @condenser.begin_run()
}

fn State.end_run(edit self, take report: Report) {
  claim before Condenser.end_run(_, passed) { passed == old report }
  claim Condenser.end_run.calls.size == 1
  claim every origin: Origin { @owed(origin) == (old self).owed(origin) }

  answers = @condenser.end_run(report)
  @reserved_bytes -= answers.sum(answer => memory_to_finish(answer.request.path))
  spec to_deliver = answers
  for at, answer in take answers {
    invariant every origin: Origin {
      @outboxes.has(origin.caller) == (old @outboxes).has(origin.caller)
        and if @outboxes.has(origin.caller) {
          @outboxes[origin.caller].count(each => each.request.origin == origin)
            == (old @outboxes)[origin.caller].count(each => each.request.origin == origin)
              + to_deliver[..at].count(each => each.request.origin == origin)
        }
    }

    caller = answer.request.origin.caller
    edit outbox = @outboxes.get(caller) else continue
    if outbox.is_empty() { answered(caller).wake_all() }
    outbox.push_back(answer)
  }
}

fn State.has_answers(self, caller: Int) -> Bool { not @outboxes[caller].is_empty() }

fn State.take_answers(edit self, caller: Int) -> List<Answer> {
  claim every answer in result { answer.request.origin.caller == caller }
  claim result.is_empty() == not (old self).has_answers(caller)
  claim every origin: Origin {
    @owed(origin) + result.count(answer => answer.request.origin == origin)
      == (old self).owed(origin)
  }

  edit outbox = @outboxes[caller]
  var answers = List<Answer>()
  while answers.size < answers_per_write and outbox.pop_front() is some(answer) {
    answers.push(answer)
  }

  // A caller may stay connected for good, and mustn't keep the room that its largest burst took.
  if outbox.is_empty() { outbox.shrink_to_fit() }
  answers
}
