// Collecting answers by name, and which answers are kept.
import exec { Script }
import server/scenarios { wait }
import ../samples
import ./callers { Caller, answer_to, collect, hand_over }
import ./machine {
  failing, held, next_runs, purged, start_saving, stop, succeeding, with_daemon, with_machine,
}

with scenarios

test "without a state folder, no request can be collected" {
  with_daemon(scene: _ => {
    var ann = Caller()
    ann.ask(["/bolt/a"])
    some(:receipt(receipt)) = ann.next() else panic("there's no receipt")
    ann.collect([receipt.request])
    expect ann.hear() == "2 unknown"
  })
}

test "restored requests fill the quota, which doesn't stop two connections from collecting one" {
  with_machine(scene: () => {
    next_runs([held, Script { steps: [:sleep(30s)] }])
    daemon = start_saving()
    name = hand_over(["/acme/a", "/acme/b", "/acme/c"])[2]
    stop(daemon)
    scenarios.write_file(
      "customers.json",
      samples.acme_and_bolt.replace("1]", `1], "max_waiting": 2`),
    )
    _ = start_saving()

    var ann = Caller(), bo = Caller()
    ann.ask(["/acme/d"])
    expect ann.hear() == "1 busy"
    ann.collect([name])
    bo.collect([name])
    Net.shutdown(bo.socket)
    expect bo.hear() == "waiting for 1"
    (some(first), some(second)) = (ann.next(), bo.next()) else panic("one got no answer")
    expect first is :receipt(receipt) and (receipt.line, receipt.request) == (2, name)
    expect second.line() == first.line().replace(`"line":2`, `"line":1`)
    expect purged() == "/acme/a /acme/a /acme/b /acme/c"
  })
}

test "a collected answer is the one that was sent, whatever the date does meanwhile" {
  script = each(succeeding, failing)
  within = each(0s, 1m, Duration.from_ms(Int.max_value()))
  with_machine(scene: () => {
    Exec.register("evict", script)
    var daemon = start_saving("--tries 1"), ann = Caller()
    ann.ask(["/acme/a"], within)
    some(:accepted(accepted)) = ann.next() else panic("it wasn't accepted")
    answer = ann.next()
    for jump in [24h, -48h] {
      expect answer_to(accepted.request) == answer
      scenarios.move_clock(jump)
      stop(daemon)
      daemon = start_saving()
    }

    expect answer_to(accepted.request) == answer
  })
}

test "only the newest answers are kept, and only for the user who asked" {
  with_machine(scene: () => {
    var daemon = start_saving("--keep 2"), names = List<Text>()
    for path in ["/acme/a", "/acme/b", "/acme/c"] {
      names += hand_over([path])
      wait(1s)
    }

    for flags in ["--keep 2", "--keep 3", "--keep 1"] {
      expect collect(names) == "1 unknown, 2 /acme/b, 3 /acme/c"
      unknown = answer_to(names[0])
      expect answer_to("made-up") == unknown and answer_to(names[2], user: 1) == unknown
      stop(daemon)
      daemon = start_saving(flags)
    }

    expect collect(names) == "1 unknown, 2 unknown, 3 /acme/c"
  })
}

test "requests that a restart denies are the newest answers, in order of arrival" {
  with_machine(scene: () => {
    first = start_saving("--keep 2")
    var names = hand_over(["/acme/old"])
    expect collect(names) == "1 /acme/old"
    stop(first, :term)

    second = start_saving("--keep 2 --gather 1h")
    names += hand_over(["/bolt/c/1", "/bolt/b/1", "/bolt/a/1"])
    stop(second, :term)

    scenarios.write_file("customers.json", `[{"name": "acme", "root": "/acme/", "users": [0]}]`)
    _ = start_saving("--keep 2 --gather 1h")
    expect collect(names) == "1 unknown, 2 unknown, 3 denied, 4 denied"
  })
}

test "lines that are waiting get their answers, though the run has more than are kept" {
  with_machine(scene: () => {
    _ = start_saving("--keep 1 --gather 5s")
    names = hand_over(["/acme/x/b", "/acme/x/", "/acme/x/a"])
    expect answer_to(names[0], user: 1) == answer_to("made-up")
    leaver = Caller()
    leaver.collect(names)
    wait(1s)
    Net.close(leaver.socket)
    expect collect(names) == "1 /acme/x/, 2 /acme/x/, 3 /acme/x/"
    expect collect(names) == "1 unknown, 2 unknown, 3 /acme/x/"
  })
}
