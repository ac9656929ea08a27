// These tests run the real main for callers that write, and are slow to read their replies.
import exec { Script }
import server/scenarios { HostProcess, start_command, wait, wait_for }
import ./callers { Caller, purged }
import ./main
import ./protocol { Receipt }

with scenarios

const customers = `
  [
    {"name": "acme", "root": "/acme/", "users": [0]},
    {"name": "bolt", "root": "/bolt/", "users": [0], "widen_at": 3}
  ]
  `

fn with_daemon(is_saving: Bool, scene: fn(HostProcess)) {
  scenarios.run(main.main, autostart: false, files: [("customers.json", customers)], () => {
    Exec.register("evict", Script {})
    state = if is_saving { "--state state" } else { "" }
    daemon =
      start_command("serve --socket purge.sock --customers customers.json --run evict {state}")
    wait_for(1m, () => daemon.stdout() != "")
    scene(daemon)
  })
}

fn Caller.flood(self, count: Size, padding: Size = 0) {
  paths = List.filled_by(count, n => "/bolt/a/{n}" + "x".repeat(padding))
  @ask(paths.map(path => path[..]))
}

fn Caller.receipt_for(edit self, line: Int) -> Receipt {
  loop {
    message = @next() else panic("there's no receipt")
    if take message is :receipt(receipt) and receipt.line == line { return receipt }
  }
}

test "an urgent request runs behind unread receipts, and is late only if its run is" {
  is_saving = each(false, true)
  is_slow = each(false, true)
  with_daemon(is_saving, _ => {
    if is_slow {
      Exec.register("evict", Script { steps: [:sleep(2s)] }, ["/acme/urgent"])
    }

    var ann = Caller()
    ann.flood(2000)
    wait(1s)
    ann.ask(["/acme/urgent"], within: 1s)
    wait(1s)
    expect purged().ends_with("/acme/urgent")
    wait(9s)
    expect ann.receipt_for(2001).late == is_slow
  })
}
