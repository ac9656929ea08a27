// Checks receipts against the purge command's own diary, while publishers ask at the same time.
import io
import json { Json }
import tasks
import server/scenarios { CommandResult, read_file, wait }
import ./machine { launch, run_client, start, with_machine }
import ../protocol { Message }
import ../samples

with scenarios

data DiaryEntry is Json { target: Text, began: Int }

// The date may jump back, so events are put in order by the steady clock.
fn steady_micros() -> Int { (Clock.monotonic() - MonotonicTime.distant_past()).micros() }

// The purge command takes 2 s, and fails every third run. It writes down only its successes.
fn evict(_program: Str) -> u8 {
  began = steady_micros()
  run = Env.get("PURGE_RUN") else panic("the run has no name")
  [target] = Env.args() else panic("the command takes one path")
  _ = tasks.sleep(2s)
  if run.cut('-').1?.to_int() is some(number) and number % 3 == 0 { return 1 }
  io.save("./{run}", json.encode(DiaryEntry { target: copy Str(target), began })) catch _ {
    return 1
  }

  0
}

const persistent = "--tries 100 --pause 1s"
const saving = "--state state {persistent}"

fn with_diary(scene: fn()) {
  with_machine(samples.customers_json, evict: none, program: evict, scene)
}

// What a publisher asks for, and the only folder that may be purged in place of those paths.
table Wish | paths: Str                                     | folder: Str {
  styles   | "/acme/css/a /acme/css/b"                      | "/acme/css/"
  more     | "/acme/css/c"                                  | "/acme/css/"
  videos   | "/acme/media/video/a /acme/media/a /acme/media/b /acme/media/c" | ""
  hosted   | "/acme/hosted/a /acme/hosted/b /acme/hosted/c" | ""
  themes   | "/acme/css/theme-* /acme/css/*"                | "/acme/css/"
  page     | "/bolt/a"                                      | "/bolt/"
  site     | "/bolt/"                                       | ""
}

type Delay = Int where 0 <= it <= 4
type Wishes = List<(Wish, Delay)> where it.size <= 6

data Attempt { wish: Wish, asked: Int, ended: CommandResult }

fn publish(wishes: [(Wish, Delay)], flags: Str = "") -> List<Attempt> {
  tasks.map(wishes, ((wish, delay)) => {
    wait(delay * 1s)
    asked = steady_micros()
    Attempt { wish, asked, ended: run_client("purge {flags} {wish.paths}") }
  })
}

// Returns the paths that have a receipt, after checking each against the diary.
fn Attempt.honored_paths(self) -> List<Text> {
  @ended.stdout.lines().map(line => {
    :receipt(receipt) = json.decode<Message>(line) else panic("the client printed {line}")
    entry = json.decode<DiaryEntry>(read_file(receipt.run) else panic("that run didn't succeed"))
    expect entry.target == receipt.purged and entry.began >= @asked
    expect not entry.target.ends_with("*")
    expect entry.target == receipt.path or entry.target == @wish.folder
    copy receipt.path
  })
}

fn Attempt.is_wholly_honored(self) -> Bool {
  @honored_paths().sorted().join(" ") == @wish.paths.words().list().sorted().join(" ")
}

test "every path gets one true receipt, whenever its publisher asks" (wishes: Wishes) {
  with_diary(() => {
    _ = start(persistent)
    for attempt in publish(wishes) {
      expect attempt.is_wholly_honored() and attempt.ended.exit_code == 0
    }
  })
}

const rush: List<(Wish, Delay)> = [(:site, 0), (:styles, 0), (:page, 1), (:more, 2)]

test "every path gets one true receipt, in any order of the tasks" {
  with_diary(() => {
    _ = start(persistent)
    for attempt in simulate(only: [], () => publish(rush)) { expect attempt.is_wholly_honored() }
  })
}

test "no receipt is false, and no client claims more than it got, whatever fails" {
  with_diary(() => {
    _ = start(persistent)
    for attempt in simulate(() => publish(rush)) {
      is_honored = attempt.is_wholly_honored()
      expect is_honored or attempt.ended.exit_code != 0
    }
  })
}

// Asks for the answers to the requests that a detached attempt was told were accepted.
fn Attempt.collected(self) -> Attempt {
  names = @ended.stdout.lines().map(line => {
    :accepted(accepted) = json.decode<Message>(line) else panic("the client printed {line}")
    copy accepted.request
  })

  if names.is_empty() { return Attempt { ..self, ended: CommandResult {} } }
  Attempt { ..self, ended: run_client("receipt {names.join(" ")}") }
}

// Starts the daemon again after each power cut, and expects the same true receipts each time.
fn expect_lasting_receipts(attempts: [Attempt]) {
  scenarios.power_loss()
  _ = start(saving)
  collected = attempts.map(attempt => attempt.collected())
  for at, attempt in collected {
    expect attempt.ended.exit_code == 0
    expect attempt.honored_paths().size == attempts[at].ended.stdout.lines().size
    expect attempt.is_wholly_honored() or attempts[at].ended.exit_code != 0
  }

  scenarios.power_loss()
  _ = start(saving)
  for at, attempt in attempts {
    expect attempt.collected().ended.stdout.lines().sorted()
      == collected[at].ended.stdout.lines().sorted()
  }
}

test "every accepted request gets one true receipt, whatever fails" {
  set_time_limit(120s)
  with_diary(() => {
    _ = start(saving)
    attempts = simulate(() => {
      detached = publish([(:site, 0), (:styles, 0), (:page, 1)], "--detach")
      wait(5s)
      detached
    })

    expect_lasting_receipts(attempts)
  })
}

test "a receipt that was sent is the one that's collected, whatever fails" {
  set_time_limit(120s)
  with_diary(() => {
    _ = start(saving)
    attempts = simulate(() => publish([(:page, 0), (:styles, 1)]))
    scenarios.power_loss()
    _ = start(saving)
    for line in attempts.flat_map(attempt => attempt.ended.stdout.lines()) {
      :receipt(receipt) = json.decode<Message>(line) else panic("the client printed {line}")
      expect run_client("receipt {receipt.request}").stdout
        == line.replace("\"line\":{receipt.line}", `"line":1`) + "\n"
    }
  })
}

test "accepted requests outlast a restart that fails too" {
  set_time_limit(120s)
  with_diary(() => {
    _ = start(saving)
    attempts = publish([(:site, 0), (:styles, 0)], "--detach")
    scenarios.power_loss()
    simulate(() => {
      _ = launch(saving)
      wait(3s)
    })

    expect_lasting_receipts(attempts)
  })
}

test "SIGTERM stops the daemon cleanly at any point in a save" {
  set_time_limit(120s)
  delay = each(0..12) * 500ms
  with_diary(() => {
    daemon = start(saving)
    scenarios.set_disk_fault(:slow(500ms))
    (attempts, _) = tasks.all(
      () => publish([(:page, 0), (:more, 1)], "--detach"),
      () => {
        wait(delay + 10ms)
        daemon.signal(:term)
      },
    )

    expect daemon.wait_for_exit(1m) == 0
    scenarios.set_disk_fault(:ok)
    expect_lasting_receipts(attempts)
  })
}
