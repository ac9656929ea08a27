// The state that the callers' sessions share with the tasks that run purges and save them. No
// method waits, so each happens all at once. The desk joins up the condenser, the outboxes and
// what's being saved, and asks src/budget.stet what there's memory for.
import tasks
import ./budget { Load, memory_to_finish }
import ./collectors { Collectors }
import ./condenser { Condenser, Delivery, Order, OverQuota, Report, Retries, Settlement }
import ./customers { Customers, Denial }
import ./jobs { Number, Origin, SavedRequest }
import ./ledger { Entry, Found, Ledger, Mark, Progress }
import ./outboxes { Outboxes, Reply }
import ./protocol { Refusal }
import ./saving { Batch, Keep, Saving }
import ./targets { Target }

pub const work_added = tasks.Notify.new()
pub const saved = tasks.Notify.new()

pub shared port Desk = State {
  join,
  leave,
  admit,
  collect,
  refuse,
  has_room_for_replies,
  unanswered_count,
  make_room_for_purge,
  has_work,
  next_retry,
  begin_run,
  end_run,
  has_replies,
  take_replies,
  has_unsaved,
  begin_save,
  end_save,
  has_saved,
  saved_bytes,
  mark,
  summarize,
  entries_being_saved,
}

pub type State {
  condenser: Condenser,
  epoch: MonotonicTime,  // The times in answers and in the state folder count from this.
  outboxes: Outboxes = Outboxes(),
  bytes_to_finish: Int = 0,  // The sum of `memory_to_finish` for the unanswered requests.
  saving: Saving? = none,    // Only a daemon with a state folder has this.
  collectors: Collectors = Collectors(),
}
  claim every method { @outboxes.last_caller >= old @outboxes.last_caller }

  // A caller's user never changes, and that's whose answers it may collect.
  claim every method {
    every caller, outbox in @outboxes.by_caller {
      if (old @outboxes).by_caller.get(caller) is some(earlier) { outbox.user == earlier.user }
    }
  }

  // An id is never used again, so nobody inherits the requests of a caller that has left.
  claim every origin: Origin {
    if origin.caller > @outboxes.last_caller { @on_the_way(origin) == 0 }
  }

// How many answers to the line have yet to reach an outbox.
spec fn State.on_the_way(self, origin: Origin) -> Int {
  @condenser.count(:from(origin)) + if @saving is some(saving) { saving.count(origin) } else { 0 }
}

// How many answers the line has coming. `admit` adds one, and `take_replies` hands it over.
spec fn State.owed(self, origin: Origin) -> Int {
  if @outboxes.has(origin.caller) { @on_the_way(origin) + @outboxes.count(origin) } else { 0 }
}

pub fn State.new(take condenser: Condenser, epoch: MonotonicTime) -> State {
  proved require every origin: Origin { condenser.count(:from(origin)) == 0 }

  State { condenser, epoch }
}

// Carries on from what a state folder held. A request that the customers no longer permit is
// denied.
pub fn State.restored(
  take known: Customers,
  retries: Retries,
  take ledger: Ledger,
  epoch: MonotonicTime,
  keep: Keep,
) -> State {
  var bytes_needed = 0
  for (_, request) in ledger.waiting.pairs() { bytes_needed += memory_to_finish(request.path) }
  _ = ledger.make_room(bytes_needed)  // The requests come back whether or not there's room.

  var condenser = Condenser(known, retries, ledger.next_number)
  var denials = List<(Number, Denial)>(), bytes_to_finish = 0
  for (number, request) in ledger.waiting.pairs() {
    condenser.restore(request, epoch) catch denial {
      denials.push((number, denial))
      continue
    }

    bytes_to_finish += memory_to_finish(request.path)
  }

  for (number, denial) in denials {
    ledger.apply(:denied(number, denial)) catch _ { panic("the request is waiting") }
  }

  State { condenser, epoch, bytes_to_finish, saving: Saving(ledger, keep) }
}

// Returns an id for the caller, or none if its user can't purge anything.
fn State.join(edit self, user: u32) -> Int? {
  claim (result is not none) == @condenser.pending.customers.has_user(user)
  claim if result is some(caller) { caller > old @outboxes.last_caller and @outboxes.has(caller) }
  claim if result is some(caller) { @outboxes.user_of(caller) == user }
  claim every origin: Origin { @owed(origin) == (old self).owed(origin) }

  if not @condenser.pending.customers.has_user(user) { return none }
  @outboxes.open(user)
}

// The caller's requests are still purged, though nobody hears of it.
fn State.leave(edit self, caller: Int) {
  claim identical(@condenser, old @condenser) and not @outboxes.has(caller)
  claim every origin: Origin {
    origin.caller == caller or @owed(origin) == (old self).owed(origin)
  }

  @outboxes.close(caller)
  @collectors.remove_caller(caller)
}

fn State.admit(edit self, origin: Origin, user: u32, path: Target, deadline: MonotonicTime)
    fails Denial | OverQuota {
  require @outboxes.has(origin.caller)
  claim Condenser.admit(_, origin, user, path, deadline) called and Condenser.admit.calls.size == 1
  claim succeeds == Condenser.admit returned _
  claim every each: Origin {
    @owed(each) == (old self).owed(each) + Int(succeeds and each == origin)
  }

  // With a state folder, the request is to be saved as it was asked, and nobody is told yet.
  claim identical(@outboxes, old @outboxes)
  claim if succeeds and old @saving is some(earlier) {
    @saving is some(saving)
      and saving.unsaved.entries
        == earlier.unsaved.entries + [
          :admitted(SavedRequest {
            number: old @condenser.next_number,
            user,
            path,
            deadline: deadline - @epoch,
          }),
        ]
  }

  number = @condenser.next_number
  @condenser.admit(origin, user, path, deadline)
  @bytes_to_finish += memory_to_finish(path)
  if edit @saving is some(saving) {
    saving.record(:admitted(SavedRequest { number, user, path, deadline: deadline - @epoch }))
    saving.hold_back(:accepted(origin, number, path))
  }

  work_added.wake_all()
}

pub type CollectError = unknown | short_of_memory

// Has the line answered as the request was, at once or when that's been saved.
fn State.collect(edit self, origin: Origin, number: Number) fails CollectError {
  claim (fails :unknown) == ((old self).find(origin.caller, number) is none)
  claim identical(@condenser, old @condenser) and identical(@saving, old @saving)
  claim every each: Origin { @owed(each) == (old self).owed(each) }

  match @find(origin.caller, number) else fail CollectError.unknown {
    :kept(kept) => @outboxes.deliver(:collected(origin, kept))
    :waiting => {
      if @collectors.first(number) is not none and not @load().has_room_for_collector() {
        fail CollectError.short_of_memory
      }

      @collectors.add(number, origin)
    }
  }
}

fn State.refuse(edit self, caller: Int, take refusal: Refusal) {
  claim identical(@condenser, old @condenser)
  claim every each: Origin { @owed(each) == (old self).owed(each) }

  @outboxes.refuse(caller, refusal)
}

fn State.find(self, caller: Int, number: Number) -> Found? {
  (try @saving).ledger.find(@outboxes.user_of(caller), number)
}

fn State.answer_collectors(edit self, number: Number) {
  claim identical(self, State { ..old self, outboxes: @outboxes, collectors: @collectors })
  claim @outboxes.has_the_callers_of(old @outboxes)
  claim every each: Origin { @owed(each) == (old self).owed(each) }

  // However many lines are waiting, they share one copy of the answer.
  first = @collectors.first(number) else return
  some(:kept(kept)) = @find(first.caller, number) else panic("its request has been answered")
  while @collectors.first(number) is some(origin) {
    if @outboxes.user_of(origin.caller) != kept.user { panic("only its user could find it") }
    @collectors.remove(number, origin)
    @outboxes.deliver(:collected(origin, kept))
  }
}

fn State.unanswered_count(self) -> i128 { @condenser.unanswered_count() }

fn State.load(self) -> Load {
  Load {
    bytes_to_finish: @bytes_to_finish,
    unsent_bytes: @outboxes.unsent_bytes,
    collectors: @collectors.size(),
  }
}

// Says whether there's memory for another request, once kept answers have given way to it.
fn State.make_room_for_purge(edit self) -> Bool {
  load = @load()
  load.has_room_for_purge(bytes => edit @saving is some(saving) and saving.make_room(bytes))
}

fn State.has_room_for_replies(self, caller: Int) -> Bool {
  @load().has_room_for_replies(@outboxes.by_caller[caller].bytes)
}

fn State.has_work(self) -> Bool { @condenser.has_work() }

fn State.next_retry(self) -> MonotonicTime? { @condenser.paused.first()?.until }

fn State.begin_run(edit self, now: MonotonicTime) -> Order? {
  claim before Condenser.begin_run { Condenser.resume(_, now) called }
  claim last Condenser.begin_run returned order and result == order
  claim every origin: Origin { @owed(origin) == (old self).owed(origin) }

  @condenser.resume(now)
  order = try @condenser.begin_run()
  if edit @saving is some(saving) { saving.record(:began(order.number)) }
  order
}

fn State.end_run(edit self, report: Report) {
  claim before Condenser.end_run(_, passed, epoch) { passed == report and epoch == old @epoch }
  claim Condenser.end_run.calls.size == 1
  claim every origin: Origin { @owed(origin) == (old self).owed(origin) }

  // With a state folder, how the run went is to be saved, and nobody is told yet.
  claim if @saving is some(saving) {
    identical(@outboxes, old @outboxes)
      and saving.unsaved.entries.last() is some(:ended(ending))
      and last Condenser.end_run returned settlement
      and ending == settlement.ending
  }

  Settlement { ending, deliveries } = @condenser.end_run(report, @epoch)
  prove every each in deliveries { each.origin.caller <= @outboxes.last_caller }
  @bytes_to_finish -= deliveries.sum(each => memory_to_finish(each.answer.path))
  if edit @saving is some(saving) { saving.record(:ended(ending)) }
  @pass_on(deliveries)
}

// Delivers the answers, unless they have to be saved first.
fn State.pass_on(edit self, take deliveries: List<Delivery>) {
  proved require every each in deliveries { each.origin.caller <= @outboxes.last_caller }
  claim identical(@condenser, old @condenser)
    and @saving?.unsaved.entries == (old @saving)?.unsaved.entries
  claim if @saving is not none { identical(@outboxes, old @outboxes) }
  claim every origin: Origin {
    @owed(origin)
      == (old self).owed(origin)
        + if (old @outboxes).has(origin.caller) {
          (old deliveries).count(each => each.origin == origin)
        } else {
          0
        }
  }

  for at, delivery in take deliveries {
    invariant if @saving is not none { identical(@outboxes, old @outboxes) }
    invariant every origin: Origin {
      @outboxes.has(origin.caller) == (old @outboxes).has(origin.caller)
        and @owed(origin)
          == (old self).owed(origin)
            + if @outboxes.has(origin.caller) {
              (old deliveries)[..at].count(each => each.origin == origin)
            } else {
              0
            }
    }

    if edit @saving is some(saving) {
      saving.hold_back(:answered(delivery))
    } else {
      @outboxes.deliver(:answered(delivery))
    }
  }
}

fn State.has_replies(self, caller: Int) -> Bool { @outboxes.has_replies(caller) }

fn State.take_replies(edit self, caller: Int) -> List<Reply> {
  claim every reply in result { reply.origin().caller == caller }
  claim result.is_empty() == not (old self).has_replies(caller)
  claim every origin: Origin {
    @owed(origin) + result.count(reply => reply.answers(origin)) == (old self).owed(origin)
  }

  @outboxes.take_replies(caller)
}

// Whether a restart would know of the run's number, and of all that came before it.
fn State.has_saved(self, run: Number) -> Bool {
  @saving is not some(saving) or run < saving.ledger.next_number
}

// The methods below are for the journal, which only runs if there's a state folder.
fn present(saving: Saving?) -> edit Saving { saving else panic("there's no state folder") }

fn State.has_unsaved(self) -> Bool { present(@saving).has_unsaved() }

// Returns the entries to write. Call `end_save` once they're safe on disk.
fn State.begin_save(edit self) -> List<Entry> {
  claim last Saving.begin_save returned entries and result == entries
  claim every origin: Origin { @owed(origin) == (old self).owed(origin) }

  present(edit @saving).begin_save()
}

// Tells the callers of what has been saved.
fn State.end_save(edit self) {
  claim identical(@saving?.unsaved, (old @saving)?.unsaved)
  claim every origin: Origin { @owed(origin) == (old self).owed(origin) }

  Batch { entries, replies } = present(edit @saving).end_save()
  for entry in take entries {
    :ended(ending) = entry else continue
    for number in ending.answered { @answer_collectors(number) }
  }

  // Whoever was waiting has its answer, even one that's forgotten here.
  present(edit @saving).forget_old_answers()
  spec to_deliver = replies
  for at, reply in take replies {
    invariant every origin: Origin {
      @outboxes.has(origin.caller) == (old @outboxes).has(origin.caller)
        and if @outboxes.has(origin.caller) {
          @owed(origin) + to_deliver[at..].count(each => each.answers(origin))
            == (old self).owed(origin)
        }
    }

    @outboxes.deliver(reply)
  }

  saved.wake_all()
}

fn State.saved_bytes(self) -> Int { present(@saving).ledger.saved_bytes }

fn State.mark(self, date: Moment, now: MonotonicTime) -> Mark {
  present(@saving).ledger.mark(date, now - @epoch)
}

fn State.summarize(self, edit progress: Progress) -> List<Entry> {
  present(@saving).ledger.summarize(edit progress)
}

// These are in the journal already, but not yet in the ledger.
fn State.entries_being_saved(self) -> List<Entry> { present(@saving).being_saved.entries }
