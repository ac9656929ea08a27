// State folders that an earlier version wrote, or that were put back from a backup.
import bytes
import io
import json
import server/scenarios
import server/wal
import ../answers { Ending, FinishedRun, Outcome }
import ../jobs { SavedRequest }
import ../ledger { Entry, Mark }
import ../protocol { Message }
import ./callers { answer_to, collect, hand_over, hold, names_accepted_in, number_in }
import ./machine {
  Stop, failing, purged, run_client, runs_after_start, start_saving, stop, with_machine,
}

with scenarios

fn admitted(number: Int, path: Str) -> Entry {
  :admitted(SavedRequest { number, user: 0, path, deadline: 1h })
}

fn saved_run(number: Int, target: Str, outcome: Outcome) -> FinishedRun {
  FinishedRun {
    number,
    target,
    outcome,
    began: Moment.epoch(),
    ended: Moment.epoch(),
    ended_at: 0s,
  }
}

// Writes the journal that was left by a version that took every star for an ordinary character.
fn write_journal_from_before_stars() {
  failed = Outcome.failed("no")
  entries: List<Entry> = [
    admitted(1, "/acme/done-*"),
    :ended(Ending { run: saved_run(2, "/acme/done-*", :purged), answered: [1] }),
    admitted(3, "/bolt/failed-*"),
    :ended(Ending { run: saved_run(4, "/bolt/failed-*", failed), answered: [3] }),
    admitted(5, "/bolt/a/x*"),
    admitted(6, "/bolt/a/y*"),
    admitted(7, "/bolt/a/z"),
    :ended(Ending { run: saved_run(8, "/bolt/a/", failed), answered: [], stranded: [5, 6, 7] }),
    admitted(9, "/bolt/b/x*"),
    :ended(Ending { run: saved_run(10, "/bolt/b/x*", failed), answered: [], retried: [9] }),
    admitted(11, "/acme/img/*"),
    admitted(12, "/acme/img/logo-*"),
    :began(13),
    :mark(Mark {
      first_launch: "ab",
      next_number: 14,
      kept_count: 2,
      date: Clock.now(),
      since_epoch: 0s,
    }),
  ]

  scenarios.main_host().run_function(() => {
    var log = wal.open_blocking("state", "journal", _ => true)
    for entry in entries { log.append(bytes.encode(entry)) }
  })
}

test "from before stars had a meaning, answers stay, and waiting requests follow the new rule" {
  with_machine(scene: () => {
    write_journal_from_before_stars()
    for expected_runs in ["/acme/img/ /bolt/a/ /bolt/a/z /bolt/b/", ""] {
      (daemon, runs) = runs_after_start()
      expect runs == expected_runs
      expect collect([1, 3, 5, 6, 7, 9, 11, 12].map(number => "ab-{number}"))
        == "1 /acme/done-*, 2 failed: no, 3 /bolt/a/, 4 /bolt/a/, 5 /bolt/a/z, 6 /bolt/b/, "
          + "7 /acme/img/, 8 denied"
      stop(daemon)
    }
  })
}

// Returns the contents of each file in the state folder.
fn back_up() -> Map<Text, List<u8>> {
  var backup = scenarios.main_host().edit_disk(disk => copy disk.files)
  backup.retain((file, _) => file.contains("state/"))
  backup
}

fn put_back(backup: Map<Text, List<u8>>) {
  scenarios.main_host().run_function(() => {
    io.remove_tree("state")
    io.make_private_folders("state")
  })

  for file, contents in backup { scenarios.write_file(file, contents) }
}

test "a request that a backup doesn't hold is unknown for good, and the others keep their receipts" {
  is_folder_older = each(false, true)
  with_machine(scene: () => {
    if is_folder_older { write_journal_from_before_stars() }
    var daemon = start_saving()
    first = if is_folder_older { "ab-1" } else { hand_over(["/acme/first"])[0] }
    receipt = run_client("receipt {first}")
    expect receipt.exit_code == 0
    stop(daemon, :term)
    backup = back_up()

    daemon = start_saving()
    mine = names_accepted_in(run_client("purge --detach /acme/mine").stdout)[0]
    stop(daemon, :term)
    put_back(backup)
    daemon = start_saving()
    others = List.filled_by(100, n => "/acme/{n}").join(" ")
    expect run_client("purge /acme/other {others}").exit_code == 0

    for _ in 0..2 {
      expect collect([mine]) == "1 unknown" and run_client("receipt {mine}").exit_code == 1
      expect run_client("receipt {first}") == receipt
      stop(daemon, :term)
      daemon = start_saving()
    }
  })
}

type Which = Int where 0 <= it <= 2
type Chore = purge | restart(Stop) | back_up | put_back(Which)
type Chores = List<Chore> where it.size <= 12

test "whichever backups are put back, a name only ever stands for one thing" (chores: Chores) {
  set_time_limit(120s)
  with_machine(scene: () => {
    var daemon = start_saving(), used = Set<Text>(), receipts = Map<Text, Message>()

    // The requests that the folder holds, and those that each backup does.
    var in_folder = Set<Text>(), backups = List.filled(1, (back_up(), in_folder))
    for at, chore in chores + [:purge] {
      match chore {
        :purge => {
          name = hand_over(["/acme/{at}"])[0]
          :receipt(receipt) = answer_to(name) else panic("there's no receipt")
          expect (receipt.path, receipt.request) == ("/acme/{at}", name)
          expect used.add(name) and used.add(receipt.run)
          expect number_in(name) < number_in(receipt.run)
          receipts[name] = :receipt(receipt)
          in_folder.add(name)
        }
        :restart(how) => {
          stop(daemon, how)
          daemon = start_saving()
        }
        :back_up => backups.push((back_up(), in_folder))
        :put_back(which) => {
          stop(daemon, :term)
          (files, requests) = backups[which % backups.size]
          put_back(files)
          in_folder = requests
          daemon = start_saving()
        }
      }
    }

    unknown = answer_to("made-up")
    for name, receipt in receipts {
      expect answer_to(name) == if in_folder.has(name) { receipt } else { unknown }
    }
  })
}

test "a request that's waiting in a backup runs again, under a new run's name" {
  with_machine(scene: () => {
    first = start_saving("--gather 2s")
    name = hand_over(["/acme/a"])[0]
    stop(first, :term)
    expect purged() == ""
    backup = back_up()

    second = start_saving("--gather 2s")
    :receipt(earlier) = answer_to(name) else panic("there's no receipt")
    stop(second, :term)
    put_back(backup)
    _ = start_saving("--gather 2s")
    :receipt(later) = answer_to(name) else panic("there's no receipt")
    expect purged() == "/acme/a /acme/a"
    expect earlier.request == name and later.request == name and earlier.run != later.run
  })
}

// What three starts left: a receipt, a failure and a request that's waiting.
data History { names: List<Text>, answers: List<Message> }

fn make_three_starts() -> History {
  Exec.register("evict", failing, ["/acme/bad/b"])
  var history = History { names: [], answers: [] }
  for path in ["/acme/a", "/acme/bad/b"] {
    daemon = start_saving("--tries 1")
    name = hand_over([path])[0]
    history.answers.push(answer_to(name))
    history.names.push(name)
    stop(daemon, :term)
  }

  daemon = start_saving("--tries 1")
  hold()
  history.names += hand_over(["/acme/c"])
  stop(daemon, :term)
  history
}

// The built program made the same three starts in January 2027, and left this folder.
const three_starts: [(Str, [u8])] = embed "three_starts/"

fn put_back_three_starts() -> History {
  put_back(Map.of(three_starts, ((file, contents)) => ("state/{file}", copy contents)))
  answers = [
    `{"type":"receipt","line":1,"path":"/acme/a","request":"851d12a9f3912b6e-1",`
      + `"run":"851d12a9f3912b6e-2","purged":"/acme/a","began":"2027-01-07T19:28:01.184455Z",`
      + `"ended":"2027-01-07T19:28:01.186225Z","late":false}`,
    `{"type":"failed","line":1,"path":"/acme/bad/b","run":"c23748cfbb21cbf2-4",`
      + `"reason":"it exited with 1"}`,
  ]

  History {
    names: ["851d12a9f3912b6e-1", "c23748cfbb21cbf2-3", "d27f5d7b17bc156b-7"],
    answers: answers.map(line => json.decode<Message>(line)),
  }
}

test "each name keeps the id of the start that gave it out, whichever version that was" {
  is_folder_older = each(false, true)
  with_machine(scene: () => {
    History { names, answers } = if is_folder_older {
      put_back_three_starts()
    } else {
      make_three_starts()
    }

    expect answers is [:receipt(_), :failed(_)]

    _ = start_saving("--tries 1")
    expect names[..2].map(name => answer_to(name)) == answers
    :receipt(receipt) = answer_to(names[2]) else panic("there's no receipt")
    expect receipt.request == names[2] and number_in(receipt.run) > number_in(names[2])
    expect Set.of((names + [receipt.run]).map(name => copy name.cut('-').0)).size == 4
  })
}
