// What a state folder saves, and what comes back from it after a restart.
import exec { Script }
import server/scenarios { HostProcess, wait }
import ../samples
import ./callers { Caller, answer_to, collect, hand_over, number_in }
import ./machine {
  Stop, failing, held, next_runs, purged, run_client, runs_after_start, start_saving, stop,
  with_machine,
}

with scenarios

// The numbers of the runs that the daemon logged.
fn run_numbers(daemon: HostProcess) -> List<Int> {
  daemon.stderr()
    .lines()
    .filter_map(line => number_in(try line.cut_text("run ").1?.words().first()))
}

test "a request is accepted before it's answered, under the same name" {
  with_machine(scene: () => {
    _ = start_saving()
    var ann = Caller()
    ann.ask(["/acme/a", "/nobody/a"])
    expect ann.hear() == "2 denied"
    expect ann.next() is some(:accepted(accepted))
      and ann.next() is some(:receipt(receipt))
      and (accepted.line, accepted.path, accepted.request) == (1, receipt.path, receipt.request)
    Net.shutdown(ann.socket)
    expect ann.hear() == "closed"
  })
}

test "accepted requests are purged once after a restart, by runs with higher numbers" {
  how = each(Stop.all)
  with_machine(scene: () => {
    next_runs([held])
    first = start_saving()
    expect hand_over(["/acme/a", "/acme/b"]).map(name => number_in(name)) == [1, 2]
    stop(first, how)
    expect purged() == "/acme/a"

    (second, runs) = runs_after_start()
    expect runs == "/acme/a /acme/b" and run_numbers(second) == [4, 5]
    stop(second, how)
    expect runs_after_start().1 == "" and number_in(hand_over(["/acme/c"])[0]) == 6
  })
}

test "requests are condensed afresh, and time spent down counts towards their deadlines" {
  with_machine(scene: () => {
    next_runs([held])
    daemon = start_saving()
    var names = hand_over(["/acme/hold"], within: 0s)
    wait(1s)
    for (path, within) in [
      ("/acme/x", 1h),
      ("/acme/y", 1s),
      ("/bolt/a", 2h),
      ("/bolt/b", 10m),
      ("/bolt/c", 3h),
    ] {
      names += hand_over([path], within)
    }

    stop(daemon)
    wait(2s)
    expect runs_after_start().1 == "/acme/hold /acme/y /bolt/ /acme/x"
    expect collect(names)
      == "1 /acme/hold late, 2 /acme/x, 3 /acme/y late, 4 /bolt/, 5 /bolt/, 6 /bolt/"
  })
}

test "a request keeps its failed tries, and gets one more even if --tries is now lower" {
  tries = each(2, 1)
  with_machine(scene: () => {
    next_runs([failing, held])
    daemon = start_saving("--tries 2")
    name = hand_over(["/acme/a"])[0]
    stop(daemon)
    Exec.register("evict", failing)
    (second, runs) = runs_after_start("--tries {tries}")
    expect runs == "/acme/a"
      and answer_to(name) is :failed(failure)
      and run_numbers(second) == [number_in(failure.run)]
    collected = run_client("receipt {name}")
    expect collected.exit_code == 1 and collected.stderr.contains("{name}: run ")
  })
}

test "a pause ends at a restart, and a lower --tries in between doesn't change the count" {
  with_machine(scene: () => {
    next_runs([failing, failing, held])
    first = start_saving("--pause 20s")
    _ = hand_over(["/acme/a"])
    wait(21s)
    stop(first)
    (second, runs) = runs_after_start("--tries 1 --pause 1h")
    expect runs == "/acme/a"
    stop(second)
    Exec.register("evict", failing)
    expect runs_after_start("--tries 5").1 == "/acme/a /acme/a /acme/a"
  })
}

test "a request that was owed a last run gets just that" {
  with_machine(scene: () => {
    next_runs([failing, held])
    daemon = start_saving("--tries 1")
    names = hand_over(["/bolt/a", "/bolt/b", "/bolt/c"])
    stop(daemon)
    expect purged() == "/bolt/ /bolt/a"
    expect runs_after_start("--tries 5").1 == "/bolt/a /bolt/b /bolt/c"
    expect collect(names) == "1 /bolt/a, 2 /bolt/b, 3 /bolt/c"
  })
}

test "requests come back under the customers as they now are, and a denied one stays denied" {
  with_machine(scene: () => {
    next_runs([held])
    first = start_saving()
    _ = hand_over(["/acme/hold"])
    wait(1s)
    shop = hand_over(["/acme/shop/", "/acme/shop/x.html", "/bolt/a", "/bolt/b", "/bolt/c"])[0]
    stop(first)

    cove =
      `"protected": ["/bolt/video/"]}, {"name": "cove", "root": "/acme/shop/cove/", "users": []}`
    scenarios.write_file("customers.json", samples.acme_and_bolt.replace("3}", "3, {cove}"))
    (second, runs) = runs_after_start()
    expect runs == "/acme/hold /acme/shop/x.html /bolt/a /bolt/b /bolt/c"
    denied = answer_to(shop)
    expect denied is :refused(refusal) and refusal.code is :denied
    stop(second)

    scenarios.write_file("customers.json", samples.acme_and_bolt)
    expect runs_after_start().1 == "" and answer_to(shop) == denied
  })
}

test "if a save fails, the daemon says why and exits with 1, with nothing accepted or run" {
  fault = each(scenarios.DiskFault.full, :error)
  with_machine(scene: () => {
    daemon = start_saving()
    var ann = Caller()
    scenarios.set_disk_fault(fault)
    ann.ask(["/acme/a"])
    expect daemon.wait_for_exit(1m) == 1 and daemon.stderr().contains("can't save to the state")
    expect not ann.hear().contains("accepted") and purged() == ""
  })
}

test "an answer that can't be saved isn't sent, and its request runs again" {
  with_machine(scene: () => {
    next_runs([Script { steps: [:sleep(10s)] }])
    daemon = start_saving()
    var ann = Caller()
    ann.ask(["/acme/a"])
    expect ann.hear() == "1 accepted"
    wait(1s)
    scenarios.set_disk_fault(:full)
    expect daemon.wait_for_exit(1m) == 1 and not ann.hear().contains("/acme/a")
    scenarios.set_disk_fault(:ok)
    expect runs_after_start().1 == "/acme/a"
  })
}

test "a slow disk only delays things" {
  with_machine(scene: () => {
    _ = start_saving()
    var ann = Caller()
    scenarios.set_disk_fault(:slow(45s))
    asked = Clock.monotonic()
    ann.ask(["/acme/a"])
    expect ann.hear() == "1 accepted" and Clock.monotonic() - asked >= 45s
    expect ann.hear() == "1 /acme/a late"
  })
}
