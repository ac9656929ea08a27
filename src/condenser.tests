import ./customers { Customer }
import ./samples { at }

fn Condenser.ask(edit self, line: Int, path: Str) {
  @admit(Origin { caller: 1, line }, user: 0, path: path, deadline: at(line))
}

fn Condenser.begin(edit self) -> Run { @begin_run() else panic("nothing is pending") }

// Returns the lines of the requests that are answered.
fn Condenser.end(edit self, take run: Run, outcome: Outcome) -> List<Int> {
  report = Report { outcome, began: Moment.epoch(), ended: Moment.epoch(), ended_at: at(0) }
  @end_run(take run, report).map(answer => answer.request.origin.line).sorted()
}

test "a request that arrives during a run waits for another, even if that run covers its path" {
  var condenser = Condenser(samples.customers())
  condenser.ask(1, "/bolt/a")
  condenser.ask(2, "/bolt/")
  first = condenser.begin()
  condenser.ask(3, "/bolt/a")
  expect first.job.target == "/bolt/" and condenser.end(take first, :purged) == [1, 2]

  second = condenser.begin()
  expect second.job.target == "/bolt/a" and condenser.end(take second, :purged) == [3]
  expect condenser.begin_run() is none
}

test "a request that's denied leaves no work" {
  var condenser = Condenser(samples.customers())
  expect condenser.ask(1, "/acme/hosted/cove/a") fails :not_yours
  expect condenser.begin_run() is none
}

test "a customer's quota counts its own requests until they're answered" {
  acme = Customer { name: "acme", root: "/acme/", users: [0], max_waiting: 2 }
  var condenser = Condenser(Customers([acme, Customer { ..acme, name: "bolt", root: "/bolt/" }]))
  for line in 1..=2 { condenser.ask(line, "/acme/a") }
  run = condenser.begin()
  expect condenser.ask(3, "/acme/a") fails OverQuota {}
  expect condenser.ask(4, "/bolt/a") succeeds

  expect condenser.end(take run, :purged) == [1, 2]
  for line in 5..=6 { expect condenser.ask(line, "/acme/a") succeeds }
}
