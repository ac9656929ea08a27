// These tests run the real main for callers that write, and are slow to read their replies.
import exec { Script }
import server/scenarios { HostProcess, wait }
import ./callers { Caller }
import ./machine { purged, with_daemon }
import ../protocol { Receipt }
import ../samples

with scenarios

// The command ends at once, so that replies pile up.
fn with_instant_runs(is_saving: Bool, scene: fn(HostProcess)) {
  with_daemon(if is_saving { "--state state" } else { "" }, samples.acme_and_bolt, Script {}, scene)
}

fn Caller.flood(self, count: Size, padding: Size = 0) {
  paths = List.filled_by(count, n => "/bolt/a/{n}" + "x".repeat(padding))
  @ask(paths.map(path => path[..]))
}

fn Caller.receipt_for(edit self, line: Int) -> Receipt {
  loop {
    message = @next() else panic("there's no receipt")
    if take message is :receipt(receipt) and receipt.line == line { return receipt }
  }
}

test "an urgent request runs behind unread receipts, and is late only if its run is" {
  is_saving = each(false, true)
  is_slow = each(false, true)
  with_instant_runs(is_saving, _ => {
    if is_slow {
      Exec.register("evict", Script { steps: [:sleep(2s)] }, ["/acme/urgent"])
    }

    var ann = Caller()
    ann.flood(2000)
    wait(1s)
    ann.ask(["/acme/urgent"], within: 1s)
    wait(1s)
    expect purged().ends_with("/acme/urgent")
    wait(9s)
    expect ann.receipt_for(2001).late == is_slow
  })
}

// Each flood's replies are more than the socket holds.
type Flood = purges | refusals | mixed_refusals | collections
type Step = flood(Flood) | overlong | urgent(is_slow: Bool) | read_some | pause
type Steps = List<Step> where it.size <= 6

// A caller that knows what it's owed.
type Publisher {
  caller: Caller,
  lines_sent: Int = 0,
  answered: Set<Int> = Set(),
  is_late: Map<Int, Bool> = Map(),  // For each urgent line.
}

fn Publisher.write(edit self, lines: Str) {
  @caller.socket.add(lines)
  @lines_sent += lines.count("\n")
}

// Reads up to this many answers.
fn Publisher.read(edit self, count: Int) {
  goal = min(@answered.size + count, @lines_sent)
  while @answered.size < goal {
    match @caller.next() else panic("the connection has ended") {
      :accepted(accepted) => { expect not @answered.has(accepted.line) }
      :receipt(receipt) => {
        expect @answered.add(receipt.line)
        if @is_late.get(receipt.line) is some(is_late) { expect receipt.late == is_late }
      }
      :refused(refusal) => {
        expect @answered.add(refusal.line) and not @is_late.has(refusal.line)
      }
      :waiting(_) => {}
      :failed(_) | :closing(_) => panic("nothing has gone wrong")
    }
  }
}

test "whatever a caller has left unread, its purges run on time and each line gets one answer" (
  steps: Steps,
  is_saving: Bool,
  is_done: Bool,
) {
  set_time_limit(120s)
  with_instant_runs(is_saving, _ => {
    var other = Caller(), ann = Publisher { caller: Caller() }
    other.ask(["/acme/" + "x".repeat(2000)])
    name = other.receipt_for(1).request
    for at, step in steps + [:urgent(false)] {
      match step {
        :flood(flood) => {
          ann.write(match flood {
            :purges => "\{\"path\":\"/bolt/a/{"x".repeat(2000)}\"}\n".repeat(50)
            :refusals => "\n".repeat(1000)
            :mixed_refusals => "x\n\{\"path\":\"/nobody/a\"}\n".repeat(400)
            :collections => "\{\"request\":\"{name}\"}\n".repeat(50)
          })

          wait(1s)
        }
        :overlong => ann.write("x".repeat(100_000) + "\n")
        :urgent(is_slow) => {
          path = "/acme/urgent/{at}"
          if is_slow {
            Exec.register("evict", Script { steps: [:sleep(2s)] }, [path])
          }

          // The line comes in two pieces, and has only arrived with the second.
          ann.write("\{\"path\":\"{path}\",")
          wait(2s)
          ann.write(`"within_ms":1000}` + "\n")
          ann.is_late[ann.lines_sent] = is_slow
          wait(1s)
          expect purged().ends_with(path)
          wait(2s)
        }
        :read_some => ann.read(300)
        :pause => wait(4s)
      }
    }

    if is_done { Net.shutdown(ann.caller.socket) }
    wait(10s)
    ann.read(ann.lines_sent)
    if not is_done { Net.shutdown(ann.caller.socket) }
    expect ann.answered.all(line => 1 <= line <= ann.lines_sent) and ann.caller.hear() == "closed"
  })
}

test "a caller has 60 s to read, however much it writes meanwhile" {
  delay = each(55, 65)
  is_done = each(false, true)
  with_instant_runs(false, _ => {
    var ann = Caller()
    ann.flood(50, padding: 2000)
    if is_done { Net.shutdown(ann.socket) }
    for _ in 0..delay {
      if not is_done {
        ann.socket.add("\n") catch _ {}
      }

      wait(1s)
    }

    heard = {
      ann.hear(50 + if is_done { 1 } else { delay })
    } catch _ {
      "closed"
    }

    expect heard.count("/bolt/a/") == if delay < 60 { 50 } else { 0 }
  })
}

test "at SIGTERM, a caller that's behind gets the answers that were ready, and is told" {
  with_instant_runs(false, daemon => {
    var ann = Caller()
    ann.flood(50, padding: 2000)
    wait(5s)
    daemon.signal(:term)
    wait(each(0ms, 500ms, 1500ms))
    expect ann.hear(50).count("/bolt/a/") == 50 and ann.hear() == "the daemon is stopping"
    expect daemon.wait_for_exit(5s) == 0
  })
}
