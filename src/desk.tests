import ./answers { Outcome }
import ./ledger { Kept }
import ./samples { at }

type Step = ask | ask_longer | ask_denied | leave | run(Outcome)

fn State.run(edit self, outcome: Outcome) {
  if @begin_run(at(0)) is none { return }
  @end_run(Report { outcome, began: Moment.epoch(), ended: Moment.epoch(), ended_at: at(0) })
}

test "memory is reserved for as long as a request is unanswered" (steps: List<Step>) {
  var desk = State(Condenser(samples.customers(), Retries { tries: 2, pause: 0s }), at(0))
  var caller = desk.join(0) else panic("root is listed")
  for line, step in steps {
    origin = Origin { caller, line }
    match step {
      :ask => desk.admit(origin, 0, "/bolt/", at(0))
      :ask_longer => desk.admit(origin, 0, "/bolt/a/b", at(0))
      :ask_denied => { expect desk.admit(origin, 0, "/nobody/a", at(0)) fails _ }
      :leave => {
        desk.leave(caller)
        caller = desk.join(0) else panic("root is listed")
      }
      :run(outcome) => desk.run(outcome)
    }

    expect (desk.load().bytes_to_finish > 0) == (desk.unanswered_count() > 0)
  }

  while desk.unanswered_count() > 0 { desk.run(:purged) }
  expect desk.load().bytes_to_finish == 0
}

// A desk, with a plain list for its journal.
type Daemon {
  desk: State,
  caller: Int,
  journal: List<Entry> = [],
  accepted: List<Number> = [],
  saved_runs: Map<Number, Int> = Map(),  // For each request, how many of its runs' ends were saved.
}

const tries = 2

fn desk_from(journal: [Entry]) -> State {
  var ledger = Ledger("ab")
  for entry in journal { ledger.apply(entry) }
  State.restored(samples.customers(), Retries { tries, pause: 0s }, ledger, at(0), keep: 1000)
}

fn Daemon.restart(edit self) {
  @desk = desk_from(@journal)
  @caller = @desk.join(0) else panic("root is listed")
}

fn Daemon.write(edit self) {
  for entry in @desk.begin_save() {
    @journal.push(entry)
    :ended(ending) = entry else continue
    for number in ending.answered + ending.retried + ending.stranded {
      @saved_runs.increment(number)
    }
  }
}

fn Daemon.sync(edit self) {
  @desk.end_save()
  for reply in @desk.take_replies(@caller) {
    if reply is :accepted(_, number, _) { @accepted.push(number) }
  }
}

fn Daemon.rewrite(edit self) {
  var progress = Progress {}, part: List<Entry> = [:mark(@desk.mark(Moment.epoch(), at(0)))]
  @journal.clear()
  while not part.is_empty() {
    @journal.append(part)
    part = @desk.summarize(edit progress)
  }

  @journal.append(@desk.entries_being_saved())
}

fn Daemon.kept_answers(self) -> List<Kept?> {
  present(@desk.saving).ledger.by_age.map(number => present(@desk.saving).ledger.answer_to(number))
}

// Three of the files are widened, and the folder absorbs them, as the star does.
table Asked | path: Str {
  a         | "/acme/css/a"
  b         | "/acme/css/b"
  c         | "/acme/css/c"
  css       | "/acme/css/"
  star      | "/acme/css/a*"
}

type Event = ask(Asked) | run(Outcome) | write | sync | rewrite | restart
type Events = List<Event> where it.size <= 60

test "wherever restarts fall, an accepted request gets its tries and one answer" (events: Events) {
  var daemon = Daemon { desk: desk_from([]), caller: 0 }
  daemon.restart()
  for line, event in events {
    match event {
      :ask(asked) => daemon.desk.admit(Origin { caller: daemon.caller, line }, 0, asked.path, at(0))
      :run(outcome) => daemon.desk.run(outcome)
      :write => daemon.write()
      :sync => daemon.sync()
      :rewrite => daemon.rewrite()
      :restart => daemon.restart()
    }
  }

  while daemon.desk.unanswered_count() > 0 { daemon.desk.run(:failed("no")) }
  daemon.write()
  daemon.sync()
  answers = daemon.kept_answers()
  daemon.restart()
  expect daemon.kept_answers() == answers and daemon.desk.unanswered_count() == 0
  expect Set.of(daemon.accepted).size == daemon.accepted.size
  for number in daemon.accepted {
    expect daemon.desk.find(daemon.caller, number) is some(:kept(kept))
      and kept.answer.verdict is :ran(run)
      and daemon.saved_runs[number] <= tries + 1
      and (run.outcome is :purged
        or (run.target == kept.answer.path.replace("a*", "")
          and daemon.saved_runs[number] >= tries))
  }
}

type Visit = ask | run | collect | refuse(is_busy: Bool) | read | leave
type Visits = List<Visit> where it.size <= 100

test "each refusal comes once, and memory is counted while a line or a reply waits" (
  visits: Visits,
) {
  var daemon = Daemon { desk: desk_from([]), caller: 0 }, collecting = 0, refusals = List<Refusal>()
  daemon.restart()
  for line, visit in visits {
    origin = Origin { caller: daemon.caller, line }
    match visit {
      :ask => daemon.desk.admit(origin, 0, "/bolt/a", at(0))
      :run => daemon.desk.run(:purged)
      :collect => {
        daemon.desk.collect(origin, 1) catch :unknown { continue }
        collecting += 1
      }
      :refuse(is_busy) => {
        refusal = Refusal { line, code: if is_busy { :busy } else { :denied }, reason: "no" }
        daemon.desk.refuse(daemon.caller, refusal)
        refusals.push(refusal)
      }
      :read => {
        for reply in daemon.desk.take_replies(daemon.caller) {
          if reply is :collected(_, _) { collecting -= 1 }
          if reply is :refused(_, refusal, count) {
            expect refusal == refusals.remove(0) and count == 1
          }
        }

        expect refusals.is_empty()
      }
      :leave => {
        daemon.desk.leave(daemon.caller)
        daemon.caller = daemon.desk.join(0) else panic("root is listed")
        collecting = 0
        refusals.clear()
      }
    }

    daemon.write()
    daemon.desk.end_save()
    is_waiting = collecting > 0 or daemon.desk.has_replies(daemon.caller)
    expect daemon.desk.load().share_in_use().sign() == Int(is_waiting)
  }
}
