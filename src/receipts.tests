// Checks receipts against the purge command's own diary, while publishers ask at the same time.
import io
import json { Json }
import tasks
import server/scenarios { CommandResult, read_file, run_command, start_command, wait, wait_for }
import ./main
import ./protocol { Message }
import ./samples

with scenarios

data DiaryEntry is Json { target: Text, began: Int }

// The date may jump back, so events are put in order by the steady clock.
fn steady_micros() -> Int { (Clock.monotonic() - MonotonicTime.distant_past()).micros() }

// The purge command takes 2 s, and fails every third run. It writes down only its successes.
fn evict(_program: Str) -> u8 {
  began = steady_micros()
  run = Env.get("PURGE_RUN") else panic("the run has no name")
  [target] = Env.args() else panic("the command takes one path")
  _ = tasks.sleep(2s)
  if run.cut('-').1?.to_int() is some(number) and number % 3 == 0 { return 1 }
  io.save("./{run}", json.encode(DiaryEntry { target: copy Str(target), began })) catch _ {
    return 1
  }

  0
}

fn with_daemon(scene: fn()) {
  files = [("customers.json", samples.customers_json.bytes)]
  scenarios.run(main.main, autostart: false, files: files, other_programs: evict, () => {
    daemon = start_command(
      "serve --socket purge.sock --customers customers.json --run evict --tries 100 --pause 1s"
    )
    wait_for(5s, () => daemon.stdout() != "")
    scene()
  })
}

// What a publisher asks for, and the only folder that may be purged in place of those paths.
table Wish | paths: Str                                     | folder: Str {
  styles   | "/acme/css/a /acme/css/b"                      | "/acme/css/"
  more     | "/acme/css/c"                                  | "/acme/css/"
  videos   | "/acme/media/video/a /acme/media/a /acme/media/b /acme/media/c" | ""
  hosted   | "/acme/hosted/a /acme/hosted/b /acme/hosted/c" | ""
  page     | "/bolt/a"                                      | "/bolt/"
  site     | "/bolt/"                                       | ""
}

type Delay = Int where 0 <= it <= 4
type Wishes = List<(Wish, Delay)> where it.size <= 6

data Attempt { wish: Wish, asked: Int, ended: CommandResult }

fn publish(wishes: [(Wish, Delay)]) -> List<Attempt> {
  tasks.map(wishes, ((wish, delay)) => {
    wait(delay * 1s)
    asked = steady_micros()
    Attempt { wish, asked, ended: run_command("purge --socket purge.sock {wish.paths}") }
  })
}

// Returns the paths that have a receipt, after checking each against the diary.
fn Attempt.honored_paths(self) -> List<Text> {
  @ended.stdout.lines().map(line => {
    :receipt(receipt) = json.decode<Message>(line) else panic("the client printed {line}")
    entry = json.decode<DiaryEntry>(read_file(receipt.run) else panic("that run didn't succeed"))
    expect entry.target == receipt.purged and entry.began >= @asked
    expect entry.target == receipt.path or entry.target == @wish.folder
    copy receipt.path
  })
}

fn Attempt.is_wholly_honored(self) -> Bool {
  @honored_paths().sorted().join(" ") == @wish.paths.words().list().sorted().join(" ")
}

test "every path gets one true receipt, whenever its publisher asks" (wishes: Wishes) {
  with_daemon(() => {
    for attempt in publish(wishes) {
      expect attempt.is_wholly_honored() and attempt.ended.exit_code == 0
    }
  })
}

const rush: List<(Wish, Delay)> = [(:site, 0), (:styles, 0), (:page, 1), (:more, 2)]

test "every path gets one true receipt, in any order of the tasks" {
  with_daemon(() => {
    for attempt in simulate(only: [], () => publish(rush)) { expect attempt.is_wholly_honored() }
  })
}

test "no receipt is false, and no client claims more than it got, whatever fails" {
  with_daemon(() => {
    for attempt in simulate(() => publish(rush)) {
      is_honored = attempt.is_wholly_honored()
      expect is_honored or attempt.ended.exit_code != 0
    }
  })
}
