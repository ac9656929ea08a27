import ./answers { FinishedRun, Outcome }

fn request(number: Number, path: Str = "/bolt/a") -> SavedRequest {
  SavedRequest { number, user: 2, path, deadline: number * 1s }
}

fn run(number: Number, target: Str = "/bolt/", outcome: Outcome = :purged) -> FinishedRun {
  date = Moment.epoch()
  FinishedRun { number, target, outcome, began: date, ended: date + 1s, ended_at: 5s }
}

fn ledger_with(count: Int) -> Ledger {
  var ledger = Ledger("ab")
  for number in 1..=count { ledger.apply(:admitted(request(number))) }
  ledger
}

test "a request and its answer are only found for its own user" {
  var ledger = ledger_with(2)
  ledger.apply(:ended(Ending { run: run(3), answered: [1] }))
  expect ledger.find(2, 1) is some(:kept(kept))
    and (kept.user, kept.answer.number, kept.answer.path, kept.answer.deadline)
      == (2, 1, "/bolt/a", 1s)
  expect ledger.find(2, 2) is some(:waiting)
  for number in 1..=2 { expect ledger.find(0, number) is none }
  expect ledger.find(2, 3) is none
}

test "failed tries are counted, and a stranded request remembers its run" {
  var ledger = ledger_with(2)
  failed = Outcome.failed("no")
  ledger.apply(:ended(Ending { run: run(3, outcome: failed), answered: [], retried: [1, 2] }))
  ledger.apply(:ended(Ending {
    run: run(4, outcome: failed),
    answered: [],
    retried: [1],
    stranded: [2],
  }))

  expect ledger.waiting.values().map(each => (each.failed_tries, each.stranded_by))
    == [(2, none), (2, 4)]
}

test "answers are forgotten by the order of their runs, and then of their requests" {
  var ledger = ledger_with(5)
  ledger.apply(:ended(Ending { run: run(6), answered: [4] }))
  ledger.apply(:ended(Ending { run: run(7), answered: [3, 1, 2] }))
  for (count, left) in [(4, "1 2 3 4 5"), (3, "1 2 3 5"), (1, "3 5"), (0, "5")] {
    ledger.keep_newest(count)
    expect [1, 2, 3, 4, 5].filter(n => ledger.find(2, n) is not none).map(n => "{n}").join(" ")
      == left
  }
}

test "an entry can't answer a request twice, or with a run that's too early or elsewhere" {
  var ledger = ledger_with(3)
  ledger.apply(:denied(1, :not_yours))
  entry = each(
    Entry.admitted(request(1)),
    :admitted(request(2)),
    :ended(Ending { run: run(4), answered: [1] }),
    :ended(Ending { run: run(4), answered: [], retried: [1] }),
    :ended(Ending { run: run(2), answered: [3] }),
    :ended(Ending { run: run(4, "/bolt/b"), answered: [2] }),
    :began(Int.max_value()),
  )
  expect ledger.apply(entry) fails Mismatch {}
}

fn Ledger.read_back(self) -> Ledger {
  var again = Ledger("other"), progress = Progress {}
  again.apply(:mark(@mark(Moment.epoch(), 0s)))
  loop {
    part = @summarize(edit progress)
    if part.is_empty() { return again }
    for entry in part {
      again.apply(bytes.try_decode<Entry>(bytes.encode(entry)) else panic("it can't be read"))
    }
  }
}

fn Ledger.holds_the_same_as(self, other: Ledger) -> Bool {
  @waiting.values() == other.waiting.values()
    and @kept.keys() == other.kept.keys()
    and @by_age.all(number => @answer_to(number) == other.answer_to(number))
    and @by_age == other.by_age
    and @names == other.names
}

type Few = Int where 0 <= it <= 3
type Step = ask | run(Outcome, Few, Few) | deny | forget(Few) | relaunch

test "a summary rebuilds the ledger" (steps: List<Step>) {
  var ledger = Ledger("ab")
  for at, step in steps {
    number = ledger.next_number
    waiting = ledger.waiting.keys().reversed()
    match step {
      :ask => ledger.apply(:admitted(request(number)))
      :run(outcome, answered, stranded) => {
        rest = waiting[min(answered, waiting.size)..]
        ledger.apply(:began(number))
        ledger.apply(:ended(Ending {
          run: run(number, outcome: outcome),
          answered: waiting.first_items(answered),
          stranded: rest.first_items(stranded),
        }))
      }
      :deny => if waiting.first() is some(newest) { ledger.apply(:denied(newest, :not_yours)) }
      :forget(count) => ledger.keep_newest(count)
      :relaunch => ledger.relaunch("{at}")
    }
  }

  expect ledger.read_back().holds_the_same_as(ledger)
}

test "a summary rebuilds a ledger that takes several parts" {
  count = each(requests_per_part, 2 * requests_per_part + 1)
  var ledger = ledger_with(2 * count)
  ledger.apply(:ended(Ending { run: run(9999), answered: List.filled_by(count, n => 2 * n + 1) }))
  expect ledger.read_back().holds_the_same_as(ledger)
}
