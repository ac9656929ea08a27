// These tests run the real main with a state folder on a simulated disk, and restart it.
import bytes
import exec { Script }
import io
import json
import net
import server/scenarios { HostProcess, run_command, start_command, wait }
import server/wal
import ./callers { Caller }
import ./condenser { Outcome }
import ./jobs { SavedRequest }
import ./ledger { Ending, Entry, Mark, SavedRun }
import ./machine {
  Stop, failing, held, next_runs, purged, run_client, runs_after_start, serve_arguments,
  start_saving, stop, succeeding, with_machine,
}
import ./protocol { Message }
import ./samples { acme_and_bolt }

with scenarios

// Asks for the paths, and returns their requests' names.
fn hand_over(paths: [Str], within: Duration = 1m) -> List<Text> {
  var caller = Caller()
  caller.ask(paths, within)
  List.filled_by(paths.size, at => {
    some(:accepted(accepted)) = caller.next() else panic("it wasn't accepted")
    expect (accepted.line, accepted.path) == (at + 1, paths[at])
    copy accepted.request
  })
}

// Collects the answers on one connection, and sums them up.
fn collect(names: [Text]) -> Text {
  var caller = Caller()
  caller.collect(names)
  caller.hear(names.size)
}

fn answer_to(name: Text, user: Int = 0) -> Message {
  var caller = Caller.of_user(user)
  caller.collect([name])
  caller.next() else panic("there's no answer")
}

fn messages_in(output: Str) -> List<Message> {
  output.lines().map(line => json.decode<Message>(line))
}

fn names_accepted_in(output: Str) -> List<Text> {
  messages_in(output).map(message => {
    :accepted(accepted) = message else panic("the client printed {message.line()}")
    copy accepted.request
  })
}

fn number_in(name: Str) -> Int { name.cut('-').1?.to_int() else panic("{name} isn't a name") }

// The numbers of the runs that the daemon logged.
fn run_numbers(daemon: HostProcess) -> List<Int> {
  daemon.stderr()
    .lines()
    .filter_map(line => number_in(try line.cut_text("run ").1?.words().first()))
}

test "a request is accepted before it's answered, under the same name" {
  with_machine(scene: () => {
    _ = start_saving()
    var ann = Caller()
    ann.ask(["/acme/a", "/nobody/a"])
    expect ann.hear() == "2 denied"
    expect ann.next() is some(:accepted(accepted))
      and ann.next() is some(:receipt(receipt))
      and (accepted.line, accepted.path, accepted.request) == (1, receipt.path, receipt.request)
    Net.shutdown(ann.socket)
    expect ann.hear() == "closed"
  })
}

test "accepted requests are purged once after a restart, by runs with higher numbers" {
  how = each(Stop.all)
  with_machine(scene: () => {
    next_runs([held])
    first = start_saving()
    expect hand_over(["/acme/a", "/acme/b"]).map(name => number_in(name)) == [1, 2]
    stop(first, how)
    expect purged() == "/acme/a"

    (second, runs) = runs_after_start()
    expect runs == "/acme/a /acme/b" and run_numbers(second) == [4, 5]
    stop(second, how)
    expect runs_after_start().1 == "" and number_in(hand_over(["/acme/c"])[0]) == 6
  })
}

test "requests are condensed afresh, and time spent down counts towards their deadlines" {
  with_machine(scene: () => {
    next_runs([held])
    daemon = start_saving()
    var names = hand_over(["/acme/hold"], within: 0s)
    wait(1s)
    for (path, within) in [
      ("/acme/x", 1h),
      ("/acme/y", 1s),
      ("/bolt/a", 2h),
      ("/bolt/b", 10m),
      ("/bolt/c", 3h),
    ] {
      names += hand_over([path], within)
    }

    stop(daemon)
    wait(2s)
    expect runs_after_start().1 == "/acme/hold /acme/y /bolt/ /acme/x"
    expect collect(names)
      == "1 /acme/hold late, 2 /acme/x, 3 /acme/y late, 4 /bolt/, 5 /bolt/, 6 /bolt/"
  })
}

test "a request keeps its failed tries, and gets one more even if --tries is now lower" {
  tries = each(2, 1)
  with_machine(scene: () => {
    next_runs([failing, held])
    daemon = start_saving("--tries 2")
    name = hand_over(["/acme/a"])[0]
    stop(daemon)
    Exec.register("evict", failing)
    (second, runs) = runs_after_start("--tries {tries}")
    expect runs == "/acme/a"
      and answer_to(name) is :failed(failure)
      and run_numbers(second) == [number_in(failure.run)]
    collected = run_client("receipt {name}")
    expect collected.exit_code == 1 and collected.stderr.contains("{name}: run ")
  })
}

test "a pause ends at a restart, and a lower --tries in between doesn't change the count" {
  with_machine(scene: () => {
    next_runs([failing, failing, held])
    first = start_saving("--pause 20s")
    _ = hand_over(["/acme/a"])
    wait(21s)
    stop(first)
    (second, runs) = runs_after_start("--tries 1 --pause 1h")
    expect runs == "/acme/a"
    stop(second)
    Exec.register("evict", failing)
    expect runs_after_start("--tries 5").1 == "/acme/a /acme/a /acme/a"
  })
}

test "a request that was owed a last run gets just that" {
  with_machine(scene: () => {
    next_runs([failing, held])
    daemon = start_saving("--tries 1")
    names = hand_over(["/bolt/a", "/bolt/b", "/bolt/c"])
    stop(daemon)
    expect purged() == "/bolt/ /bolt/a"
    expect runs_after_start("--tries 5").1 == "/bolt/a /bolt/b /bolt/c"
    expect collect(names) == "1 /bolt/a, 2 /bolt/b, 3 /bolt/c"
  })
}

test "requests come back under the customers as they now are, and a denied one stays denied" {
  with_machine(scene: () => {
    next_runs([held])
    first = start_saving()
    _ = hand_over(["/acme/hold"])
    wait(1s)
    shop = hand_over(["/acme/shop/", "/acme/shop/x.html", "/bolt/a", "/bolt/b", "/bolt/c"])[0]
    stop(first)

    cove =
      `"protected": ["/bolt/video/"]}, {"name": "cove", "root": "/acme/shop/cove/", "users": []}`
    scenarios.write_file("customers.json", acme_and_bolt.replace("3}", "3, {cove}"))
    (second, runs) = runs_after_start()
    expect runs == "/acme/hold /acme/shop/x.html /bolt/a /bolt/b /bolt/c"
    denied = answer_to(shop)
    expect denied is :refused(refusal) and refusal.code is :denied
    stop(second)

    scenarios.write_file("customers.json", acme_and_bolt)
    expect runs_after_start().1 == "" and answer_to(shop) == denied
  })
}

test "a second daemon can't use the folder, and the first goes on serving" {
  with_machine(scene: () => {
    _ = start_saving()
    second = run_command("{serve_arguments} --state state --socket other.sock")
    expect second.exit_code == 1 and second.stderr.contains("another process is using")
    expect run_client("purge /acme/a").exit_code == 0
  })
}

test "if a save fails, the daemon says why and exits with 1, with nothing accepted or run" {
  fault = each(scenarios.DiskFault.full, :error)
  with_machine(scene: () => {
    daemon = start_saving()
    var ann = Caller()
    scenarios.set_disk_fault(fault)
    ann.ask(["/acme/a"])
    expect daemon.wait_for_exit(1m) == 1 and daemon.stderr().contains("can't save to the state")
    expect not ann.hear().contains("accepted") and purged() == ""
  })
}

test "an answer that can't be saved isn't sent, and its request runs again" {
  with_machine(scene: () => {
    next_runs([Script { steps: [:sleep(10s)] }])
    daemon = start_saving()
    var ann = Caller()
    ann.ask(["/acme/a"])
    expect ann.hear() == "1 accepted"
    wait(1s)
    scenarios.set_disk_fault(:full)
    expect daemon.wait_for_exit(1m) == 1 and not ann.hear().contains("/acme/a")
    scenarios.set_disk_fault(:ok)
    expect runs_after_start().1 == "/acme/a"
  })
}

test "a slow disk only delays things" {
  with_machine(scene: () => {
    _ = start_saving()
    var ann = Caller()
    scenarios.set_disk_fault(:slow(45s))
    asked = Clock.monotonic()
    ann.ask(["/acme/a"])
    expect ann.hear() == "1 accepted" and Clock.monotonic() - asked >= 45s
    expect ann.hear() == "1 /acme/a late"
  })
}

test "restored requests fill the quota, which doesn't stop two connections from collecting one" {
  with_machine(scene: () => {
    next_runs([held, Script { steps: [:sleep(30s)] }])
    daemon = start_saving()
    name = hand_over(["/acme/a", "/acme/b", "/acme/c"])[2]
    stop(daemon)
    scenarios.write_file("customers.json", acme_and_bolt.replace("1]", `1], "max_waiting": 2`))
    _ = start_saving()

    var ann = Caller(), bo = Caller()
    ann.ask(["/acme/d"])
    expect ann.hear() == "1 busy"
    ann.collect([name])
    bo.collect([name])
    Net.shutdown(bo.socket)
    expect bo.hear() == "waiting for 1"
    (some(first), some(second)) = (ann.next(), bo.next()) else panic("one got no answer")
    expect first is :receipt(receipt) and (receipt.line, receipt.request) == (2, name)
    expect second.line() == first.line().replace(`"line":2`, `"line":1`)
    expect purged() == "/acme/a /acme/a /acme/b /acme/c"
  })
}

test "a collected answer is the one that was sent, whatever the date does meanwhile" {
  script = each(succeeding, failing)
  within = each(0s, 1m, Duration.from_ms(Int.max_value()))
  with_machine(scene: () => {
    Exec.register("evict", script)
    var daemon = start_saving("--tries 1"), ann = Caller()
    ann.ask(["/acme/a"], within)
    some(:accepted(accepted)) = ann.next() else panic("it wasn't accepted")
    answer = ann.next()
    for jump in [24h, -48h] {
      expect answer_to(accepted.request) == answer
      scenarios.move_clock(jump)
      stop(daemon)
      daemon = start_saving()
    }

    expect answer_to(accepted.request) == answer
  })
}

test "only the newest answers are kept, and only for the user who asked" {
  with_machine(scene: () => {
    var daemon = start_saving("--keep 2"), names = List<Text>()
    for path in ["/acme/a", "/acme/b", "/acme/c"] {
      names += hand_over([path])
      wait(1s)
    }

    for flags in ["--keep 2", "--keep 3", "--keep 1"] {
      expect collect(names) == "1 unknown, 2 /acme/b, 3 /acme/c"
      unknown = answer_to(names[0])
      expect answer_to("made-up") == unknown and answer_to(names[2], user: 1) == unknown
      stop(daemon)
      daemon = start_saving(flags)
    }

    expect collect(names) == "1 unknown, 2 unknown, 3 /acme/c"
  })
}

test "lines that are waiting get their answers, though the run has more than are kept" {
  with_machine(scene: () => {
    _ = start_saving("--keep 1 --gather 5s")
    names = hand_over(["/acme/x/b", "/acme/x/", "/acme/x/a"])
    expect answer_to(names[0], user: 1) == answer_to("made-up")
    leaver = Caller()
    leaver.collect(names)
    wait(1s)
    Net.close(leaver.socket)
    expect collect(names) == "1 /acme/x/, 2 /acme/x/, 3 /acme/x/"
    expect collect(names) == "1 unknown, 2 unknown, 3 /acme/x/"
  })
}

test "a line that collects has no other field" {
  other = each(`"path":"/acme/a"`, `"within_ms":5`, `"x":null`)
  with_machine(scene: () => {
    _ = start_saving()
    name = hand_over(["/acme/a"])[0]
    var ann = Caller()
    ann.socket.add("\{\"request\":\"{name}\",{other}}\n")
    expect ann.next() is some(:refused(refusal))
      and refusal.code is :invalid
      and refusal.reason.contains("any other field")
  })
}

test "a publisher hands over its purges, and collects the same receipts after each restart" {
  how = each(Stop.all)
  with_machine(scene: () => {
    next_runs([held])
    first = start_saving()
    detached = run_client("purge --detach /acme/a /acme/b")
    names = names_accepted_in(detached.stdout)
    expect (detached.exit_code, names.size, detached.stderr) == (0, 2, "")
    stop(first, how)

    second = start_saving()
    collected = run_client("receipt {names.join(" ")}")
    expect collected.exit_code == 0 and messages_in(collected.stdout).size == 2
    for at, message in messages_in(collected.stdout) {
      expect message is :receipt(receipt) and receipt.request == names[at]
    }

    stop(second, how)
    expect runs_after_start().1 == "" and run_client("receipt {names.join(" ")}") == collected

    mixed = run_client("receipt made-up {names[0]}")
    expect mixed.exit_code == 1 and mixed.stdout.lines().size == 1
    expect mixed.stderr.starts_with("condenser: made-up: refused: ")
  })
}

test "--detach fails unless every path is accepted" {
  with_machine(scene: () => {
    _ = start_saving()
    detached = run_client("purge --detach /nobody/a /acme/a")
    expect detached.exit_code == 1 and names_accepted_in(detached.stdout).size == 1
    expect detached.stderr.contains("/nobody/a: refused: ")
  })
}

test "--detach ignores an answer that comes before the last path is accepted" {
  answer = each(
    `{"type":"failed","line":1,"path":"/a","run":"ab-2","reason":"no"}`,
    `{"type":"receipt","line":1,"path":"/a","request":"ab-1","run":"ab-2","purged":"/a",`
      + `"began":"2027-01-07T10:00:00Z","ended":"2027-01-07T10:00:01Z","late":false}`,
  )
  first = `{"type":"accepted","line":1,"path":"/a","request":"ab-1"}`
  second = `{"type":"accepted","line":2,"path":"/b","request":"ab-3"}`
  with_machine(scene: () => {
    stand_in = scenarios.main_host().run_function(() => net.listen_at("purge.sock"))
    publisher = start_command("purge --detach --socket purge.sock /a /b")
    :ok(socket) = stand_in.next_client() else panic("the client didn't connect")
    socket.add("{first}\n{answer}\n{second}\n")
    expect publisher.wait_for_exit(5s) == 0 and publisher.stdout() == "{first}\n{second}\n"
  })
}

test "plain purge prints only receipts, and names an accepted request that gets no answer" {
  with_machine(scene: () => {
    next_runs([succeeding, held])
    daemon = start_saving()
    publisher = start_command("purge --socket purge.sock /acme/a /acme/b")
    stop(daemon, each(:kill, :term))
    expect publisher.wait_for_exit(5s) == 1 and messages_in(publisher.stdout()) is [:receipt(_)]

    (_, some(name)) = publisher.stderr().cut_text("/acme/b: no answer yet for request ")
      else panic("it said {publisher.stderr()}")
    _ = start_saving()
    expect collect([name.trim()]) == "1 /acme/b"
  })
}

test "a starred request comes back as its folder, and is collected with its star" {
  how = each(Stop.all)
  with_machine(scene: () => {
    next_runs([held])
    first = start_saving()
    _ = hand_over(["/acme/hold"], within: 0s)
    wait(1s)
    [:accepted(accepted)] = messages_in(run_client("purge --detach /bolt/img/logo-*").stdout)
      else panic("it wasn't accepted")
    expect accepted.path == "/bolt/img/logo-*"
    stop(first, how)

    (second, runs) = runs_after_start()
    collected = run_client("receipt {accepted.request}")
    expect runs == "/acme/hold /bolt/img/"
    expect messages_in(collected.stdout) is [:receipt(receipt)]
      and (receipt.path, receipt.purged) == ("/bolt/img/logo-*", "/bolt/img/")

    stop(second, how)
    expect runs_after_start().1 == "" and run_client("receipt {accepted.request}") == collected
  })
}

test "a star after part of a name is denied at a restart if its folder may no longer be widened" {
  policy = each(`"protected": []`, `"widen_at": 3, "protected": ["/bolt/img/big/"]`)
  with_machine(scene: () => {
    next_runs([held])
    first = start_saving()
    names = hand_over(["/bolt/img/logo-*", "/bolt/js/*"])
    stop(first)
    scenarios.write_file("customers.json", acme_and_bolt.replace(`"widen_at": 3`, policy))
    expect runs_after_start().1 == "/bolt/js/" and collect(names) == "1 denied, 2 /bolt/js/"
  })
}

fn admitted(number: Int, path: Str) -> Entry {
  :admitted(SavedRequest { number, user: 0, path, deadline: 1h })
}

fn saved_run(number: Int, target: Str, outcome: Outcome) -> SavedRun {
  SavedRun { number, target, outcome, began: Moment.epoch(), ended: Moment.epoch(), ended_at: 0s }
}

// Writes the journal that was left by a version that took every star for an ordinary character.
fn write_journal_from_before_stars() {
  failed = Outcome.failed("no")
  entries: List<Entry> = [
    admitted(1, "/acme/done-*"),
    :ended(Ending { run: saved_run(2, "/acme/done-*", :purged), answered: [1] }),
    admitted(3, "/bolt/failed-*"),
    :ended(Ending { run: saved_run(4, "/bolt/failed-*", failed), answered: [3] }),
    admitted(5, "/bolt/a/x*"),
    admitted(6, "/bolt/a/y*"),
    admitted(7, "/bolt/a/z"),
    :ended(Ending { run: saved_run(8, "/bolt/a/", failed), answered: [], stranded: [5, 6, 7] }),
    admitted(9, "/bolt/b/x*"),
    :ended(Ending { run: saved_run(10, "/bolt/b/x*", failed), answered: [], retried: [9] }),
    admitted(11, "/acme/img/*"),
    admitted(12, "/acme/img/logo-*"),
    :began(13),
    :mark(Mark {
      launch: "ab",
      next_number: 14,
      kept_count: 2,
      date: Clock.now(),
      since_epoch: 0s,
    }),
  ]

  scenarios.main_host().run_function(() => {
    var log = wal.open_blocking("state", "journal", _ => true)
    for entry in entries { log.append(bytes.encode(entry)) }
  })
}

test "from before stars had a meaning, answers stay, and waiting requests follow the new rule" {
  with_machine(scene: () => {
    write_journal_from_before_stars()
    for expected_runs in ["/acme/img/ /bolt/a/ /bolt/a/z /bolt/b/", ""] {
      (daemon, runs) = runs_after_start()
      expect runs == expected_runs
      expect collect([1, 3, 5, 6, 7, 9, 11, 12].map(number => "ab-{number}"))
        == "1 /acme/done-*, 2 failed: no, 3 /bolt/a/, 4 /bolt/a/, 5 /bolt/a/z, 6 /bolt/b/, "
          + "7 /acme/img/, 8 denied"
      stop(daemon)
    }
  })
}

// Returns the contents of each file in the state folder.
fn back_up() -> Map<Text, List<u8>> {
  var backup = scenarios.main_host().edit_disk(disk => copy disk.files)
  backup.retain((file, _) => file.contains("state/"))
  backup
}

fn put_back(backup: Map<Text, List<u8>>) {
  scenarios.main_host().run_function(() => {
    io.remove_tree("state")
    io.make_private_folders("state")
  })

  for file, contents in backup { scenarios.write_file(file, contents) }
}

test "a request that a backup doesn't hold is unknown for good, and the others keep their receipts" {
  is_folder_older = each(false, true)
  with_machine(scene: () => {
    if is_folder_older { write_journal_from_before_stars() }
    var daemon = start_saving()
    first = if is_folder_older { "ab-1" } else { hand_over(["/acme/first"])[0] }
    receipt = run_client("receipt {first}")
    expect receipt.exit_code == 0
    stop(daemon, :term)
    backup = back_up()

    daemon = start_saving()
    mine = names_accepted_in(run_client("purge --detach /acme/mine").stdout)[0]
    stop(daemon, :term)
    put_back(backup)
    daemon = start_saving()
    others = List.filled_by(100, n => "/acme/{n}").join(" ")
    expect run_client("purge /acme/other {others}").exit_code == 0

    for _ in 0..2 {
      expect collect([mine]) == "1 unknown" and run_client("receipt {mine}").exit_code == 1
      expect run_client("receipt {first}") == receipt
      stop(daemon, :term)
      daemon = start_saving()
    }
  })
}

type Which = Int where 0 <= it <= 2
type Chore = purge | restart(Stop) | back_up | put_back(Which)
type Chores = List<Chore> where it.size <= 12

test "whichever backups are put back, a name only ever stands for one thing" (chores: Chores) {
  set_time_limit(120s)
  with_machine(scene: () => {
    var daemon = start_saving(), used = Set<Text>(), receipts = Map<Text, Message>()

    // The requests that the folder holds, and those that each backup does.
    var in_folder = Set<Text>(), backups = List.filled(1, (back_up(), in_folder))
    for at, chore in chores + [:purge] {
      match chore {
        :purge => {
          name = hand_over(["/acme/{at}"])[0]
          :receipt(receipt) = answer_to(name) else panic("there's no receipt")
          expect (receipt.path, receipt.request) == ("/acme/{at}", name)
          expect used.add(name) and used.add(receipt.run)
          expect number_in(name) < number_in(receipt.run)
          receipts[name] = :receipt(receipt)
          in_folder.add(name)
        }
        :restart(how) => {
          stop(daemon, how)
          daemon = start_saving()
        }
        :back_up => backups.push((back_up(), in_folder))
        :put_back(which) => {
          stop(daemon, :term)
          (files, requests) = backups[which % backups.size]
          put_back(files)
          in_folder = requests
          daemon = start_saving()
        }
      }
    }

    unknown = answer_to("made-up")
    for name, receipt in receipts {
      expect answer_to(name) == if in_folder.has(name) { receipt } else { unknown }
    }
  })
}
