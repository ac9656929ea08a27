import ./customers { Customer }
import ./samples { at }

const retries = Retries { tries: 2, pause: 10s }

fn Condenser.ask(edit self, line: Int, path: Str) {
  @admit(Origin { caller: 1, line }, user: 0, path: path, deadline: at(line))
}

fn Condenser.begin(edit self) -> Text? { copy @begin_run()?.target }

// Returns the lines of the requests that are answered.
fn Condenser.end(edit self, outcome: Outcome, now: Int = 0) -> List<Int> {
  report = Report { outcome, began: Moment.epoch(), ended: Moment.epoch(), ended_at: at(now) }
  @end_run(report, at(0)).deliveries.map(each => each.origin.line).sorted()
}

test "a request that arrives during a run waits for another, even if that run covers its path" {
  var condenser = Condenser(samples.customers(), retries)
  condenser.ask(1, "/bolt/a")
  condenser.ask(2, "/bolt/")
  expect condenser.begin() == "/bolt/"
  condenser.ask(3, "/bolt/a")
  expect condenser.end(:purged) == [1, 2]
  expect condenser.begin() == "/bolt/a" and condenser.end(:purged) == [3]
  expect condenser.begin() is none
}

test "a request is tried again after a pause, with its first deadline" {
  var condenser = Condenser(samples.customers(), retries)
  condenser.ask(1, "/bolt/z")
  expect condenser.begin() == "/bolt/z" and condenser.end(:failed("no"), now: 5) == []
  condenser.resume(at(14))
  expect condenser.begin() is none

  condenser.ask(2, "/bolt/a")
  condenser.resume(at(15))
  expect condenser.begin() == "/bolt/z" and condenser.end(:purged) == [1]
}

test "a request gets exactly its number of tries" {
  tries = each(1, 2, 5)
  var condenser = Condenser(samples.customers(), Retries { tries, pause: 0s })
  condenser.ask(1, "/bolt/a")
  for attempt in 1..=tries {
    expect condenser.begin() == "/bolt/a"
    expect condenser.end(:failed("no")).size == if attempt == tries { 1 } else { 0 }
    condenser.resume(at(0))
  }

  expect condenser.begin() is none and condenser.unanswered_count() == 0
}

test "a folder that keeps failing doesn't use up the tries of a file that joined it" {
  var condenser = Condenser(samples.customers(), retries)
  condenser.ask(1, "/bolt/")
  expect condenser.begin() == "/bolt/" and condenser.end(:failed("no")) == []
  condenser.ask(2, "/bolt/a")
  condenser.resume(at(10))
  expect condenser.begin() == "/bolt/" and condenser.end(:failed("no"), now: 10) == [1]
  condenser.resume(at(20))
  expect condenser.begin() == "/bolt/a" and condenser.end(:purged) == [2]
}

test "a run's ending says who is answered, who has a try left, and who is owed a last run" {
  var condenser = Condenser(samples.customers(), retries)
  condenser.ask(1, "/bolt/")
  condenser.ask(2, "/bolt/a")
  expect condenser.begin() == "/bolt/" and condenser.end(:failed("no")) == []
  condenser.ask(3, "/bolt/b")
  condenser.resume(at(10))
  expect condenser.begin() == "/bolt/"

  date = Moment.epoch()
  report = Report { outcome: :failed("no"), began: date, ended: date, ended_at: at(12) }
  ending = condenser.end_run(report, epoch: at(5)).ending
  expect (ending.answered, ending.retried, ending.stranded) == ([1], [4], [2])
  expect (ending.run.number, ending.run.ended_at) == (5, 7s)
}

test "a request that's denied leaves no work" {
  var condenser = Condenser(samples.customers(), retries)
  expect condenser.ask(1, "/acme/hosted/cove/a") fails :not_yours
  expect condenser.begin_run() is none
}

test "a customer's quota counts its own requests until they're answered" {
  acme = Customer { name: "acme", root: "/acme/", users: [0], max_waiting: 2 }
  var condenser =
    Condenser(Customers([acme, Customer { ..acme, name: "bolt", root: "/bolt/" }]), retries)
  for line in 1..=2 { condenser.ask(line, "/acme/a") }
  expect condenser.begin() == "/acme/a"
  expect condenser.ask(3, "/acme/a") fails OverQuota {}
  expect condenser.ask(4, "/bolt/a") succeeds

  expect condenser.end(:purged) == [1, 2]
  for line in 5..=6 { expect condenser.ask(line, "/acme/a") succeeds }
}

// Three of the files in /acme/css/ are widened, and either folder absorbs what's in it.
table Asked | path: Str          | own_run: Str {
  a         | "/acme/css/a"      | "/acme/css/a"
  b         | "/acme/css/b"      | "/acme/css/b"
  c         | "/acme/css/c"      | "/acme/css/c"
  css       | "/acme/css/"       | "/acme/css/"
  old_css   | "/acme/css/old/"   | "/acme/css/old/"
  old_file  | "/acme/css/old/a"  | "/acme/css/old/a"
  css_star  | "/acme/css/a*"     | "/acme/css/"
  old_star  | "/acme/css/old/*"  | "/acme/css/old/"
  old_names | "/acme/css/old/b*" | "/acme/css/old/"
}

fn own_run(path: Str) -> Str {
  Asked.all.first_where(asked => asked.path == path)?.own_run else panic("nobody asked")
}

type Due = Int where 0 <= it <= 2
type FewTries = Int where 1 <= it <= 3
type Step = ask(Asked, Due) | begin | end_well | end_badly | wait

// After the steps that were drawn, every run fails, until nothing is left.
fn step_at(steps: [Step], line: Int) -> Step {
  steps.get(line) else [Step.wait, :begin, :end_badly][line % 3]
}

// Returns the answers, each with the number of runs that its request was in.
fn answers_after(steps: [Step], tries: Tries) -> List<(Delivery, Int)> {
  var condenser = Condenser(samples.customers(), Retries { tries, pause: 1s })
  var now = 0, runs = Map<Int, Int>(), answers = List<(Delivery, Int)>()
  for line in 0..1000 {
    step = step_at(steps, line)
    match step {
      :ask(asked, due) => condenser.admit(Origin { caller: 1, line }, 0, asked.path, at(due))
      :wait => now += 1
      :begin if condenser.running is none => {
        condenser.resume(at(now))
        _ = condenser.begin_run()
      }
      :end_well | :end_badly if condenser.running is some(run) => {
        for request in run.job.requests { runs.increment(request.number) }
        outcome: Outcome = if step is :end_well { :purged } else { :failed("no") }
        report = Report { outcome, began: Moment.epoch(), ended: Moment.epoch(), ended_at: at(now) }
        for delivery in condenser.end_run(report, at(0)).deliveries {
          answers.push((delivery, runs[delivery.answer.number]))
        }
      }
      else => {}
    }
  }

  answers
}

type Steps = List<Step> where it.size <= 60

test "each request gets one answer in a bounded number of runs, and only its own path fails it" (
  steps: Steps,
  tries: FewTries,
) {
  answers = answers_after(steps, tries)
  for line, step in steps {
    expect answers.count(((delivery, _)) => delivery.origin.line == line) == Int(step is :ask(_, _))
  }

  for (delivery, runs) in answers {
    expect runs <= tries + 1
    :ran(run) = delivery.answer.verdict else panic("only a restart denies a request")
    if run.outcome is :failed(_) {
      expect run.target == own_run(delivery.answer.path) and runs >= tries
    }
  }
}

// The model keeps pauses and last runs in plain lists. For the other jobs it has a real tree, which
// has a model of its own.
data Purge { deadline: MonotonicTime, target: Text, requests: List<Request> }
type Retry = in_tree(Request) | alone(Purge)

type Model {
  tries: Int,
  tree: Tree,
  pausing: List<(Int, Retry)> = [],
  alone: List<Purge> = [],
  running: Purge? = none,
}

fn purge_of(target: Text, requests: List<Request>) -> Purge {
  Purge { deadline: requests.map(request => request.deadline).sorted()[0], target, requests }
}

fn Model.begin(edit self, now: Int) {
  for (_, retry) in @pausing.filter(((until, _)) => until <= now) {
    match retry {
      :in_tree(request) => @tree.add(request)
      :alone(purge) => @alone.push(purge)
    }
  }

  @pausing.retain(((until, _)) => until > now)
  var rest = copy @tree
  from_tree = rest.take_most_urgent().map(job => purge_of(job.target, job.requests))
  var choices = copy @alone
  if from_tree is some(purge) { choices.push(purge) }
  first = choices.find_min_by(purge => (purge.deadline, purge.target[..])) else return
  @running = choices[first]
  if first < @alone.size { _ = @alone.remove(first) } else { @tree = rest }
}

// Returns the lines of the requests that are answered.
fn Model.end(edit self, outcome: Outcome, now: Int) -> List<Int> {
  run = @running.take() else panic("a run has begun")
  var answered = List<Int>(), narrower = Map<Text, List<Request>>()
  for request in run.requests {
    tried = Request { ..request, failed_runs: request.failed_runs + 1 }
    if outcome is :failed(_) and tried.failed_runs < @tries {
      @pausing.push((now + 1, :in_tree(tried)))
    } else if outcome is :failed(_) and own_run(request.path) != run.target {
      narrower.get_or_insert(own_run(request.path), []).push(tried)
    } else {
      answered.push(request.origin.line)
    }
  }

  for path, requests in narrower { @pausing.push((now + 1, :alone(purge_of(path, requests)))) }
  answered.sorted()
}

test "runs and answers agree with plain lists" (steps: Steps, tries: FewTries) {
  var condenser = Condenser(samples.customers(), Retries { tries, pause: 1s })
  var model = Model { tries, tree: Tree(samples.customers()) }, now = 0, unanswered = 0
  for line in 0..1000 {
    step = step_at(steps, line)
    match step {
      :ask(asked, due) => {
        origin = Origin { caller: 1, line }
        number = condenser.next_number
        condenser.admit(origin, 0, asked.path, at(due))
        model.tree.add(Request { number, origin, customer: 0, path: asked.path, deadline: at(due) })
        unanswered += 1
      }
      :wait => now += 1
      :begin if model.running is none => {
        condenser.resume(at(now))
        model.begin(now)
        expect condenser.has_work() == (model.running is not none)
        expect condenser.begin() == model.running?.target
        expect condenser.running?.job.requests == model.running?.requests
      }
      :end_well | :end_badly if model.running is not none => {
        outcome: Outcome = if step is :end_well { :purged } else { :failed("no") }
        answered = model.end(outcome, now)
        expect condenser.end(outcome, now) == answered
        unanswered -= answered.size
      }
      else => {}
    }

    expect condenser.unanswered_count() == unanswered
  }

  expect unanswered == 0
}

test "only the paths that would need a last run count towards the limit of 100" {
  count = each(100, 101)
  var condenser = Condenser(samples.customers(), retries)
  condenser.ask(0, "/bolt/")
  for line in 1..=count { condenser.ask(line, "/bolt/{line}") }
  expect condenser.begin() == "/bolt/" and condenser.end(:failed("no")) == []

  // These have a try left when the folder fails again.
  for line in 201..=400 { condenser.ask(line, "/bolt/{line}") }
  condenser.resume(at(10))
  expect condenser.begin() == "/bolt/"
  expect condenser.end(:failed("no")) == List.filled_by(if count == 100 { 1 } else { 102 }, n => n)
}

test "a folder and its starred requests count as one path towards the limit of 100" {
  count = each(100, 101)
  bolt = Customer { name: "bolt", root: "/bolt/", users: [0], widen_at: 3 }
  var condenser = Condenser(Customers([bolt]), Retries { tries: 1, pause: 0s })
  condenser.ask(0, "/bolt/x*")
  for line in 1..=count {
    for ending in ["", "*", "a*", "b*"] { condenser.ask(line, "/bolt/{line}/{ending}") }
  }

  expect condenser.begin() == "/bolt/"
  expect condenser.end(:failed("no")).size == if count == 100 { 1 } else { 1 + 4 * count }
  condenser.resume(at(0))
  if count == 100 {
    for line in 1..=count {
      expect condenser.begin() == "/bolt/{line}/" and condenser.end(:purged) == List.filled(4, line)
    }
  }

  expect condenser.begin() is none
}

test "a last run has only its own requests, which count towards the quota until it ends" {
  bolt = Customer { name: "bolt", root: "/bolt/", users: [0], max_waiting: 3 }
  var condenser = Condenser(Customers([bolt]), Retries { tries: 1, pause: 10s })
  for line in [1, 3] {
    condenser.ask(line, "/bolt/a")
    condenser.ask(line + 1, "/bolt/")
    expect condenser.begin() == "/bolt/" and condenser.end(:failed("no")) == [line + 1]
  }

  condenser.resume(at(10))
  condenser.ask(5, "/bolt/a")
  expect condenser.ask(6, "/bolt/b") fails OverQuota {}
  for line in [1, 3, 5] {
    expect condenser.begin() == "/bolt/a" and condenser.end(:purged) == [line]
  }
}

fn saved(number: Number, path: Str) -> SavedRequest {
  SavedRequest { number, user: 0, path, deadline: number * 1s }
}

test "a restored request gets the tries that it has left, and at least one" {
  (failed_tries, tries, runs) = each((0, 3, 3), (1, 3, 2), (2, 3, 1), (3, 3, 1), (4, 1, 1))
  var condenser = Condenser(samples.customers(), Retries { tries, pause: 0s }, next_number: 9)
  condenser.restore(SavedRequest { ..saved(4, "/bolt/a"), failed_tries }, at(0))
  for _ in 0..runs {
    expect condenser.begin() == "/bolt/a"
    _ = condenser.end(:failed("no"))
    condenser.resume(at(0))
  }

  expect condenser.unanswered_count() == 0 and condenser.next_number == 9 + runs
}

test "restored requests get just the last runs that they were owed, shared as before" {
  var condenser = Condenser(samples.customers(), Retries { tries: 5, pause: 0s }, next_number: 9)
  for number, stranded_by in [7, 8, 7] {
    request = SavedRequest { ..saved(number, "/bolt/a"), failed_tries: 1, stranded_by }
    condenser.restore(request, at(0))
  }

  condenser.restore(saved(3, "/bolt/"), at(0))
  for request_count in [2, 1] {
    expect condenser.begin() == "/bolt/a" and condenser.end(:failed("no")).size == request_count
  }

  expect condenser.begin() == "/bolt/"
}

test "restored requests may exceed the quota, but need their user's permission" {
  bolt = Customer { name: "bolt", root: "/bolt/", users: [0], max_waiting: 1 }
  var condenser = Condenser(Customers([bolt]), retries, next_number: 9)
  for number in 1..=2 { condenser.restore(saved(number, "/bolt/a"), at(0)) }
  expect condenser.restore(SavedRequest { ..saved(3, "/bolt/"), user: 2 }, at(0)) fails :not_yours
  expect condenser.ask(4, "/bolt/b") fails OverQuota {}
  expect condenser.begin() == "/bolt/a" and condenser.end(:purged).size == 2
  expect condenser.ask(5, "/bolt/b") succeeds
}
