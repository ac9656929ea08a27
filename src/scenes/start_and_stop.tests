// Starts that are refused, and stopping by a signal.
import exec { Script }
import unix
import server/scenarios { run_command, wait }
import ../samples
import ./callers { Caller }
import ./machine {
  launch, purged, run_client, serve_arguments, start_saving, with_daemon, with_machine,
}

with scenarios

test "a second daemon can't take the socket" {
  with_daemon(scene: _ => { expect launch().wait_for_exit(1m) == 1 })
}

test "a mistake in the customers stops the daemon from starting" {
  (from, to, complaint) = each(
    (`"protected"`, `"protect"`, "protect"),
    (`video/"`, `video"`, "ends in a slash"),
    (`"/bolt/"`, `"/acme/"`, "two customers have the root"),
    (`/acme/media`, `/media`, "outside its root"),
  )
  customers = samples.customers_json.replace(from, to)
  with_machine(customers, scene: () => {
    daemon = launch()
    expect daemon.wait_for_exit(1m) == 2 and daemon.stderr().contains(complaint)
  })
}

test "a second daemon can't use the folder, and the first goes on serving" {
  with_machine(scene: () => {
    _ = start_saving()
    second = run_command("{serve_arguments} --state state --socket other.sock")
    expect second.exit_code == 1 and second.stderr.contains("another process is using")
    expect run_client("purge /acme/a").exit_code == 0
  })
}

test "SIGTERM stops the command, and tells the callers that no receipt is coming" {
  with_daemon(scene: daemon => {
    var ann = Caller(), bo = Caller()
    ann.ask(["/bolt/a"])
    bo.ask(["/bolt/b"])
    Net.shutdown(bo.socket)
    expect bo.hear() == "waiting for 1"
    wait(1s)
    daemon.signal(:term)
    expect ann.hear() == "the daemon is stopping" and bo.hear() == "the daemon is stopping"
    expect daemon.wait_for_exit(5s) == 0 and Exec.signals.has(:term) and Exec.calls.size == 1
    expect daemon.stderr().contains("unanswered requests: 2")
  })
}

test "a request whose last try is stopped by SIGTERM is counted as unanswered" {
  with_daemon("--tries 1", scene: daemon => {
    ann = Caller()
    ann.ask(["/bolt/a"])
    wait(1s)
    daemon.signal(:term)
    expect daemon.wait_for_exit(5s) == 0 and daemon.stderr().contains("unanswered requests: 1")
  })
}

test "no run begins after SIGTERM, while a caller is still being seen off" {
  with_daemon(scene: daemon => {
    Exec.register("evict", Script { steps: [:sleep(400ms)] }, ["/bolt/a"])
    var ann = Caller(), bo = Caller()
    ann.ask(["/bolt/a"])
    bo.ask(["/bolt/b"])
    Net.shutdown(bo.socket)
    wait(200ms)
    daemon.signal(:term)
    expect daemon.wait_for_exit(5s) == 0 and purged() == "/bolt/a"
  })
}

test "whenever it's told to stop, no more runs begin, and the log counts all that wasn't purged" {
  signal = each(unix.SignalKind.term, :int)
  tries = each(1, 2)
  delay = 30ms + each(0..8) * 200ms
  is_half_closed = each(false, true)
  with_daemon("--tries {tries}", scene: daemon => {
    Exec.register("evict", Script { steps: [:sleep(400ms)] })
    ann = Caller()
    ann.ask(["/bolt/a", "/bolt/b", "/bolt/c"])
    if is_half_closed { Net.shutdown(ann.socket) }
    wait(delay)
    begun = Exec.calls.size
    daemon.signal(signal)
    expect daemon.wait_for_exit(5s) == 0 and Exec.calls.size == begun

    log = daemon.stderr()
    expect log.contains("unanswered requests: {3 - log.count(" purged ")})")
  })
}
