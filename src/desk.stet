// The state that the callers' sessions share with the tasks that run purges and save them. No
// method waits, so each happens all at once.
import runtime
import tasks
import server/config
import ./collectors { Collectors }
import ./condenser { Answer, Condenser, Order, OverQuota, Report, Retries }
import ./customers { Customers, Denial }
import ./jobs { Number, Origin, SavedRequest }
import ./ledger { Ending, Entry, Found, Kept, Ledger, Mark, Progress, SavedRun }
import ./outboxes { Outboxes, Reply, memory_to_collect }
import ./protocol { Refusal }
import ./targets { Target }

pub const work_added = tasks.Notify.new()
pub const changed = tasks.Notify.new()
pub const saved = tasks.Notify.new()

pub shared port Desk = State {
  join,
  leave,
  admit,
  collect,
  refuse,
  has_room_for_replies,
  unanswered_count,
  make_room,
  has_work,
  next_retry,
  begin_run,
  end_run,
  has_replies,
  take_replies,
  has_unsaved,
  begin_save,
  end_save,
  has_saved,
  saved_bytes,
  mark,
  summarize,
  entries_being_saved,
}

pub type Keep = Int where it >= 1

// What only a daemon with a state folder has. Saved times count from `epoch`.
pub data Saving { launch: Text, epoch: MonotonicTime, keep: Keep }

// Changes that are saved together, and the replies that have to wait for that.
data Batch { entries: List<Entry> = [], replies: List<Reply> = [] }

pub type State {
  condenser: Condenser,
  outboxes: Outboxes = Outboxes(),
  reserved_bytes: Int = 0,  // The sum of `memory_to_finish` for the unanswered requests.
  saving: Saving? = none,
  ledger: Ledger = Ledger(),  // A change only gets here once it's safe on disk.
  unsaved: Batch = Batch {},
  being_saved: Batch = Batch {},
  collectors: Collectors = Collectors(),
}
  claim every method { @outboxes.last_caller >= old @outboxes.last_caller }

  // A caller's user never changes, and that's whose answers it may collect.
  claim every method {
    every caller, outbox in @outboxes.by_caller {
      if (old @outboxes).by_caller.get(caller) is some(earlier) { outbox.user == earlier.user }
    }
  }
  claim every reply in @unsaved.replies { reply is not :collected(_, _) }
  claim every reply in @being_saved.replies { reply is not :collected(_, _) }

  // An id is never used again, so nobody inherits the requests of a caller that has left.
  claim every origin: Origin {
    if origin.caller > @outboxes.last_caller { @on_the_way(origin) == 0 }
  }

// How many answers to the line have yet to reach an outbox.
spec fn State.on_the_way(self, origin: Origin) -> Int {
  @condenser.count(:from(origin))
    + @unsaved.replies.count(reply => reply.answers(origin))
    + @being_saved.replies.count(reply => reply.answers(origin))
}

// How many answers the line has coming. `admit` adds one, and `take_replies` hands it over.
spec fn State.owed(self, origin: Origin) -> Int {
  if @outboxes.has(origin.caller) { @on_the_way(origin) + @outboxes.count(origin) } else { 0 }
}

pub fn State.new(take condenser: Condenser) -> State {
  proved require every origin: Origin { condenser.count(:from(origin)) == 0 }

  State { condenser }
}

// Carries on from what a state folder held. A request that the customers no longer permit is
// denied.
pub fn State.restored(
  take known: Customers,
  retries: Retries,
  take ledger: Ledger,
  take saving: Saving,
) -> State {
  var bytes_needed = 0
  for (_, request) in ledger.waiting.pairs() { bytes_needed += memory_to_finish(request.path) }
  _ = ledger.make_room(bytes_needed)  // The requests come back whether or not there's room.

  var condenser = Condenser(known, retries, ledger.next_number)
  var denials = List<(Number, Denial)>(), reserved_bytes = 0
  for (number, request) in ledger.waiting.pairs() {
    condenser.restore(request, saving.epoch) catch denial {
      denials.push((number, denial))
      continue
    }

    reserved_bytes += memory_to_finish(request.path)
  }

  for (number, denial) in denials {
    ledger.apply(:denied(number, denial)) catch _ { panic("the request is waiting") }
  }

  ledger.keep_newest(saving.keep)
  State { condenser, reserved_bytes, saving, ledger }
}

// About how much more memory a request may take after it's admitted. It passes through the paused
// requests, its run's answers and an outbox, each of which may have twice the room that it needs.
// And a retry may give it a job of its own, for which the tree keeps four copies of its path.
fn memory_to_finish(path: Str) -> Int { 768 + 4 * path.size }

// A line that waits to collect takes about this much, and then its answer passes through an outbox.
const memory_to_wait = 128

// An outbox may hold this much, whatever the others hold.
const outbox_allowance = 16 << 10

// Kept answers leave this much free for collecting and for unread replies, so that those needn't
// push any of them out.
fn room_for_callers() -> Int { (runtime.read(:memory_limit) else Size.max_items()) / 5 }

// Returns an id for the caller, or none if its user can't purge anything.
fn State.join(edit self, user: u32) -> Int? {
  claim (result is not none) == @condenser.pending.customers.has_user(user)
  claim if result is some(caller) { caller > old @outboxes.last_caller and @outboxes.has(caller) }
  claim if result is some(caller) { @outboxes.user_of(caller) == user }
  claim every origin: Origin { @owed(origin) == (old self).owed(origin) }

  if not @condenser.pending.customers.has_user(user) { return none }
  @outboxes.open(user)
}

// The caller's requests are still purged, though nobody hears of it.
fn State.leave(edit self, caller: Int) {
  claim identical(@condenser, old @condenser) and not @outboxes.has(caller)
  claim every origin: Origin {
    origin.caller == caller or @owed(origin) == (old self).owed(origin)
  }

  @outboxes.close(caller)
  @collectors.remove_caller(caller)
}

fn State.admit(edit self, origin: Origin, user: u32, path: Target, deadline: MonotonicTime)
    fails Denial | OverQuota {
  require @outboxes.has(origin.caller)
  claim Condenser.admit(_, origin, user, path, deadline) called and Condenser.admit.calls.size == 1
  claim succeeds == Condenser.admit returned _
  claim every each: Origin {
    @owed(each) == (old self).owed(each) + Int(succeeds and each == origin)
  }

  // With a state folder, the request is to be saved as it was asked, and nobody is told yet.
  claim identical(@outboxes, old @outboxes)
  claim if succeeds and @saving is some(saving) {
    @unsaved.entries
      == old @unsaved.entries + [
        :admitted(SavedRequest {
          number: old @condenser.next_number,
          user,
          path,
          deadline: deadline - saving.epoch,
        }),
      ]
  }

  number = @condenser.next_number
  @condenser.admit(origin, user, path, deadline)
  @reserved_bytes += memory_to_finish(path)
  if @saving is some(saving) {
    @record(:admitted(SavedRequest { number, user, path, deadline: deadline - saving.epoch }))
    @unsaved.replies.push(:accepted(origin, number, path))
  }

  work_added.wake_all()
}

pub type CollectError = unknown | short_of_memory

// Has the line answered as the request was, at once or when that's been saved.
fn State.collect(edit self, origin: Origin, number: Number) fails CollectError {
  claim (fails :unknown) == ((old self).find(origin.caller, number) is none)
  claim identical(@condenser, old @condenser) and identical(@ledger, old @ledger)
  claim every each: Origin { @owed(each) == (old self).owed(each) }

  match @find(origin.caller, number) else fail CollectError.unknown {
    :kept(kept) => @outboxes.deliver(:collected(origin, kept))
    :waiting => {
      // The room that's reserved for a request is enough for one line to collect it.
      if @collectors.first(number) is not none and not (@has_room_for_callers() and @has_memory()) {
        fail CollectError.short_of_memory
      }

      @collectors.add(number, origin)
    }
  }
}

fn State.refuse(edit self, caller: Int, take refusal: Refusal) {
  claim identical(@condenser, old @condenser)
  claim every each: Origin { @owed(each) == (old self).owed(each) }

  @outboxes.refuse(caller, refusal)
}

fn State.find(self, caller: Int, number: Number) -> Found? {
  @ledger.find(@outboxes.user_of(caller), number)
}

fn State.answer_collectors(edit self, number: Number) {
  claim identical(self, State { ..old self, outboxes: @outboxes, collectors: @collectors })

  claim @outboxes.has_the_callers_of(old @outboxes)
  claim every each: Origin { @owed(each) == (old self).owed(each) }

  // However many lines are waiting, they share one copy of the answer.
  first = @collectors.first(number) else return
  some(:kept(kept)) = @find(first.caller, number) else panic("its request has been answered")
  while @collectors.first(number) is some(origin) {
    if @outboxes.user_of(origin.caller) != kept.request.user {
      panic("only its user could find it")
    }

    @collectors.remove(number, origin)
    @outboxes.deliver(:collected(origin, kept))
  }
}

fn State.unanswered_count(self) -> i128 { @condenser.unanswered_count() }

// How much memory has to stay free, or the requests that were admitted might not get their answers.
fn State.reserved_memory(self) -> Int { @reserved_bytes + @collectors.size() * memory_to_collect }

fn State.has_memory(self) -> Bool { config.has_memory_for_growth(@reserved_memory()) }

// How much of `room_for_callers` is in use.
fn State.callers_memory(self) -> Int {
  @outboxes.unsent_bytes + @collectors.size() * memory_to_wait
}

fn State.has_room_for_callers(self) -> Bool {
  @callers_memory() + @collectors.size() * memory_to_collect < room_for_callers()
}

// Whether more replies may be queued for a caller that isn't reading them.
fn State.has_room_for_replies(self, caller: Int) -> Bool {
  @outboxes.by_caller[caller].bytes < outbox_allowance
    or (@has_room_for_callers() and config.has_memory_for_growth())
}

// Says whether there's memory for another request. Kept answers give way to it, by the same amount
// however much of their room the callers are using.
fn State.make_room(edit self) -> Bool {
  for_callers = max(room_for_callers() - @callers_memory(), 0)
  @ledger.make_room(@reserved_bytes + for_callers) or @has_memory()
}

fn State.has_work(self) -> Bool { @condenser.has_work() }

fn State.next_retry(self) -> MonotonicTime? { @condenser.paused.first()?.until }

fn State.begin_run(edit self, now: MonotonicTime) -> Order? {
  claim before Condenser.begin_run { Condenser.resume(_, now) called }
  claim last Condenser.begin_run returned order and result == order
  claim every origin: Origin { @owed(origin) == (old self).owed(origin) }

  @condenser.resume(now)
  order = try @condenser.begin_run()
  if @saving is not none { @record(:began(order.number)) }
  order
}

fn State.end_run(edit self, take report: Report) {
  claim before Condenser.end_run(_, passed) { passed == old report }
  claim Condenser.end_run.calls.size == 1
  claim every origin: Origin { @owed(origin) == (old self).owed(origin) }

  // With a state folder, how the run went is to be saved, and nobody is told yet.
  claim if @saving is some(saving) and old @condenser.running is some(run) {
    identical(@outboxes, old @outboxes)
      and @unsaved.entries.last() is some(:ended(ending))
      and (ending.run.number, ending.run.target) == (run.number, run.job.target)
      and ending.run.outcome == (old report).outcome
      and (ending.run.began, ending.run.ended) == ((old report).began, (old report).ended)
      and ending.run.ended_at == (old report).ended_at - saving.epoch
      and last Condenser.end_run returned answers
      and ending.answered == answers.map(answer => answer.request.number)
  }

  run = @condenser.running else panic("a run has begun")
  saved_run = @saving.map(saving => SavedRun {
    number: run.number,
    target: run.job.target,
    outcome: report.outcome,
    began: report.began,
    ended: report.ended,
    ended_at: report.ended_at - saving.epoch,
  })

  paused_before = @condenser.paused.size
  answers = @condenser.end_run(report)
  prove every answer in answers { answer.request.origin.caller <= @outboxes.last_caller }
  @reserved_bytes -= answers.sum(answer => memory_to_finish(answer.request.path))
  if take saved_run is some(ended) { @record(:ended(@ending(ended, answers, paused_before))) }
  prove if @saving is not none { @unsaved.entries.last() is some(:ended(_)) }
  prove if @saving is not none and @unsaved.entries.last() is some(:ended(ending)) {
    ending.answered == answers.map(answer => answer.request.number)
  }

  prove if @saving is some(saving) and @unsaved.entries.last() is some(:ended(ending)) {
    ending.run.outcome == (old report).outcome
      and (ending.run.began, ending.run.ended) == ((old report).began, (old report).ended)
      and ending.run.ended_at == (old report).ended_at - saving.epoch
  }

  @pass_on(answers)
}

// Delivers the answers, unless they have to be saved first.
fn State.pass_on(edit self, take answers: List<Answer>) {
  proved require every answer in answers { answer.request.origin.caller <= @outboxes.last_caller }
  claim identical(@condenser, old @condenser) and @unsaved.entries == old @unsaved.entries
  claim if @saving is not none { identical(@outboxes, old @outboxes) }
  claim every origin: Origin {
    @owed(origin)
      == (old self).owed(origin)
        + if (old @outboxes).has(origin.caller) {
          (old answers).count(answer => answer.request.origin == origin)
        } else {
          0
        }
  }

  for at, answer in take answers {
    invariant if @saving is not none { identical(@outboxes, old @outboxes) }
    invariant every origin: Origin {
      @outboxes.has(origin.caller) == (old @outboxes).has(origin.caller)
        and @owed(origin)
          == (old self).owed(origin)
            + if @outboxes.has(origin.caller) {
              (old answers)[..at].count(each => each.request.origin == origin)
            } else {
              0
            }
    }

    if @saving is none {
      @outboxes.deliver(:answered(answer))
    } else {
      @unsaved.replies.push(:answered(answer))
    }
  }
}

// The run's requests that weren't answered are the paused ones from `first_paused` on.
fn State.ending(self, take run: SavedRun, answers: [Answer], first_paused: Size) -> Ending {
  var ending = Ending { run, answered: answers.map(answer => answer.request.number) }
  for at in first_paused..@condenser.paused.size {
    request = @condenser.paused[at].request
    if request.failed_runs < @condenser.retries.tries {
      ending.retried.push(request.number)
    } else {
      ending.stranded.push(request.number)
    }
  }

  ending
}

fn State.has_replies(self, caller: Int) -> Bool { @outboxes.has_replies(caller) }

fn State.take_replies(edit self, caller: Int) -> List<Reply> {
  claim every reply in result { reply.origin().caller == caller }
  claim result.is_empty() == not (old self).has_replies(caller)
  claim every origin: Origin {
    @owed(origin) + result.count(reply => reply.answers(origin)) == (old self).owed(origin)
  }

  @outboxes.take_replies(caller)
}

fn State.record(edit self, take entry: Entry) {
  if not @has_unsaved() { changed.wake_all() }
  @unsaved.entries.push(entry)
}

fn State.has_unsaved(self) -> Bool { not @unsaved.entries.is_empty() }

// Returns the entries to write. Call `end_save` once they're safe on disk.
fn State.begin_save(edit self) -> List<Entry> {
  claim result == old @unsaved.entries and @being_saved.entries == old @being_saved.entries + result
  claim @being_saved.replies == old @being_saved.replies + old @unsaved.replies
  claim every origin: Origin { @owed(origin) == (old self).owed(origin) }

  Batch { entries, replies } = replace(edit @unsaved, Batch {})
  @being_saved.entries.extend(entries)
  @being_saved.replies.append(replies)
  entries
}

fn State.end_save(edit self) {
  claim identical(@unsaved, old @unsaved)
  claim every origin: Origin { @owed(origin) == (old self).owed(origin) }

  saving = @saving else panic("only a daemon with a state folder saves")
  for entry in replace(edit @being_saved.entries, []) {
    invariant every origin: Origin { @owed(origin) == (old self).owed(origin) }

    @ledger.apply(entry) catch _ { panic("the ledger has each request that the condenser has") }
    :ended(ending) = entry else continue
    for number in ending.answered {
      invariant every origin: Origin { @owed(origin) == (old self).owed(origin) }

      @answer_collectors(number)
    }
  }

  // Whoever was waiting has its answer, even one that's forgotten here.
  @ledger.keep_newest(saving.keep)
  replies = replace(edit @being_saved.replies, [])
  spec to_deliver = replies
  for at, reply in take replies {
    invariant every origin: Origin {
      @outboxes.has(origin.caller) == (old @outboxes).has(origin.caller)
        and if @outboxes.has(origin.caller) {
          @owed(origin) + to_deliver[at..].count(each => each.answers(origin))
            == (old self).owed(origin)
        }
    }

    @outboxes.deliver(reply)
  }

  saved.wake_all()
}

// Whether a restart would know of the run's number, and of all that came before it.
fn State.has_saved(self, run: Number) -> Bool { @saving is none or run < @ledger.next_number }

fn State.saved_bytes(self) -> Int { @ledger.saved_bytes }

fn State.mark(self, date: Moment, now: MonotonicTime) -> Mark {
  saving = @saving else panic("only a daemon with a state folder saves")
  Mark {
    launch: saving.launch,
    next_number: @ledger.next_number,
    kept_count: @ledger.by_age.size,
    date,
    since_epoch: now - saving.epoch,
  }
}

fn State.summarize(self, edit progress: Progress) -> List<Entry> {
  @ledger.summarize(edit progress)
}

// These are in the journal already, but not yet in the ledger.
fn State.entries_being_saved(self) -> List<Entry> { @being_saved.entries }
