import ./customers { Customer }
import ./samples { at }

const retries = Retries { tries: 2, pause: 10s }

fn Condenser.ask(edit self, line: Int, path: Str) {
  @admit(Origin { caller: 1, line }, user: 0, path: path, deadline: at(line))
}

fn Condenser.begin(edit self) -> Text? { copy @begin_run()?.target }

// Returns the lines of the requests that are answered.
fn Condenser.end(edit self, outcome: Outcome, now: Int = 0) -> List<Int> {
  report = Report { outcome, began: Moment.epoch(), ended: Moment.epoch(), ended_at: at(now) }
  @end_run(report).map(answer => answer.request.origin.line).sorted()
}

test "a request that arrives during a run waits for another, even if that run covers its path" {
  var condenser = Condenser(samples.customers(), retries)
  condenser.ask(1, "/bolt/a")
  condenser.ask(2, "/bolt/")
  expect condenser.begin() == "/bolt/"
  condenser.ask(3, "/bolt/a")
  expect condenser.end(:purged) == [1, 2]
  expect condenser.begin() == "/bolt/a" and condenser.end(:purged) == [3]
  expect condenser.begin() is none
}

test "a request is tried again after a pause, with its first deadline" {
  var condenser = Condenser(samples.customers(), retries)
  condenser.ask(1, "/bolt/z")
  expect condenser.begin() == "/bolt/z" and condenser.end(:failed("no"), now: 5) == []
  condenser.resume(at(14))
  expect condenser.begin() is none

  condenser.ask(2, "/bolt/a")
  condenser.resume(at(15))
  expect condenser.begin() == "/bolt/z" and condenser.end(:purged) == [1]
}

test "a request gets exactly its number of tries" {
  tries = each(1, 2, 5)
  var condenser = Condenser(samples.customers(), Retries { tries, pause: 0s })
  condenser.ask(1, "/bolt/a")
  for attempt in 1..=tries {
    expect condenser.begin() == "/bolt/a"
    expect condenser.end(:failed("no")).size == if attempt == tries { 1 } else { 0 }
    condenser.resume(at(0))
  }

  expect condenser.begin() is none and condenser.unanswered_count() == 0
}

test "a folder that keeps failing doesn't use up the tries of a file that joined it" {
  var condenser = Condenser(samples.customers(), retries)
  condenser.ask(1, "/bolt/")
  expect condenser.begin() == "/bolt/" and condenser.end(:failed("no")) == []
  condenser.ask(2, "/bolt/a")
  condenser.resume(at(10))
  expect condenser.begin() == "/bolt/" and condenser.end(:failed("no"), now: 10) == [1]
  condenser.resume(at(20))
  expect condenser.begin() == "/bolt/a" and condenser.end(:purged) == [2]
}

test "a request that's denied leaves no work" {
  var condenser = Condenser(samples.customers(), retries)
  expect condenser.ask(1, "/acme/hosted/cove/a") fails :not_yours
  expect condenser.begin_run() is none
}

test "a customer's quota counts its own requests until they're answered" {
  acme = Customer { name: "acme", root: "/acme/", users: [0], max_waiting: 2 }
  var condenser =
    Condenser(Customers([acme, Customer { ..acme, name: "bolt", root: "/bolt/" }]), retries)
  for line in 1..=2 { condenser.ask(line, "/acme/a") }
  expect condenser.begin() == "/acme/a"
  expect condenser.ask(3, "/acme/a") fails OverQuota {}
  expect condenser.ask(4, "/bolt/a") succeeds

  expect condenser.end(:purged) == [1, 2]
  for line in 5..=6 { expect condenser.ask(line, "/acme/a") succeeds }
}
