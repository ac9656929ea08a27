// Which runs the daemon makes, in what order, and what their receipts say.
import server/scenarios { wait }
import ./callers { Caller }
import ./machine { purged, with_daemon }

with scenarios

test "requests that arrive during a run are condensed, and don't count it" {
  with_daemon(scene: _ => {
    var ann = Caller(), bo = Caller()
    ann.ask(["/acme/css/"])
    wait(1s)
    ann.ask(["/acme/css/a", "/acme/css/b"])
    bo.ask(["/acme/css/c"])
    expect ann.next() is some(:receipt(first))
      and bo.next() is some(:receipt(second))
      and first.line == 1
      and second.run != first.run
      and second.began >= first.ended
    expect ann.hear(2) == "2 /acme/css/, 3 /acme/css/"
    expect purged() == "/acme/css/ /acme/css/"
  })
}

test "a receipt has the times of its run, and a run's number that's above its request's" {
  with_daemon("--gather 3s", scene: _ => {
    var ann = Caller()
    asked = Clock.now()
    ann.ask(["/bolt/a"])
    some(:receipt(receipt)) = ann.next() else panic("there's no receipt")
    expect ((receipt.began - asked).seconds(), (receipt.ended - asked).seconds()) == (3, 13)

    (launch, _) = receipt.run.cut('-')
    expect (receipt.request, receipt.run) == ("{launch}-1", "{launch}-2")
  })
}

test "a burst that reaches an idle daemon is condensed from its first request" {
  with_daemon("--gather 3s", scene: _ => {
    var ann = Caller()
    for path in ["/acme/css/a", "/acme/css/b", "/acme/css/c"] {
      ann.ask([path])
      wait(1s)
    }

    expect ann.hear(3) == "1 /acme/css/, 2 /acme/css/, 3 /acme/css/" and purged() == "/acme/css/"
  })
}

test "the earliest deadline runs first, and a missed one is reported" {
  with_daemon(scene: _ => {
    var ann = Caller()
    ann.ask(["/bolt/first"])
    wait(1s)
    ann.ask(["/bolt/never-mind"], within: Duration.from_ms(Int.max_value()))
    ann.ask(["/bolt/a/"], within: 1h)
    ann.ask(["/bolt/b"], within: 20s)
    ann.ask(["/bolt/a/urgent"], within: 0s)
    expect ann.hear(5)
      == "1 /bolt/first, 2 /bolt/never-mind, 3 /bolt/a/, 4 /bolt/b late, 5 /bolt/a/ late"
    expect purged() == "/bolt/first /bolt/a/ /bolt/b /bolt/never-mind"
  })
}

test "a backlog runs without gaps, and each request is late or not by its own deadline" {
  with_daemon("--gather 3s", scene: _ => {
    var ann = Caller()
    ann.ask(["/bolt/a"], within: 0s)
    ann.ask(["/bolt/b"], within: 22.9s)
    ann.ask(["/bolt/b"], within: 23.1s)
    expect ann.hear(3) == "1 /bolt/a late, 2 /bolt/b late, 3 /bolt/b"
  })
}
