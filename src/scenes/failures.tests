// Commands that fail, and the tries and last runs that follow.
import exec { Script }
import tasks
import server/scenarios { wait }
import ../samples
import ./callers { Caller }
import ./machine { purged, run_client, with_daemon }

with scenarios

test "a command that fails, hangs or can't start gives no receipt" {
  with_daemon("--timeout 1m", scene: _ => {
    Exec.register("evict", Script { code: 3 }, ["/bolt/a"])
    Exec.register("evict", Script { steps: [:sleep(24h)], ignores_signals: true }, ["/bolt/b"])
    Exec.register("evict", Script { runnable: false }, ["/bolt/c"])
    var ann = Caller()
    ann.ask(["/bolt/a", "/bolt/b", "/bolt/c"])
    expect ann.hear(3)
      == "1 failed: it exited with 3, 2 failed: it timed out, 3 failed: it can't be run"
    expect Exec.calls.size == 15
  })
}

test "runs keep to --gather, --timeout, --pause and --tries, and to their defaults" {
  // Each failed try takes the timeout, and is followed by the pause and by gathering again.
  (flags, tries, expected) = each(
    ("", 5, 100ms + 5 * 10m + 4 * (10s + 100ms)),
    ("--gather 2s --timeout 30s --pause 7s --tries 3", 3, 2s + 3 * 30s + 2 * (7s + 2s)),
  )
  with_daemon(flags, scene: _ => {
    Exec.register("evict", Script { steps: [:sleep(24h)] }, ["/bolt/a"])
    var ann = Caller()
    asked = Clock.monotonic()
    ann.ask(["/bolt/a"])
    expect ann.hear() == "1 failed: it timed out" and Exec.calls.size == tries
    expect (Clock.monotonic() - asked).ms() / 100 == expected.ms() / 100
  })
}

test "other work goes on while a failed request waits for its next try" {
  with_daemon("--pause 1m", scene: _ => {
    Exec.register_once("evict", Script { code: 1 })
    var ann = Caller()
    ann.ask(["/bolt/a", "/bolt/b"])
    expect ann.hear() == "2 /bolt/b" and ann.hear() == "1 /bolt/a late"
    expect purged() == "/bolt/a /bolt/b /bolt/a"
  })
}

// Starts the daemon, with a purge command that takes 1 s, and only succeeds for files.
fn with_failing_folders(flags: Str, scene: fn(scenarios.HostProcess)) {
  with_daemon(flags, samples.acme_bolt_and_cove, scene: daemon => {
    Exec.register("evict", Script { steps: [:sleep(1s)] })
    for folder in ["/bolt/", "/bolt/img/", "/bolt/x/"] {
      Exec.register("evict", Script { steps: [:sleep(1s)], code: 1 }, [folder])
    }

    scene(daemon)
  })
}

test "files are purged though their widened folder keeps timing out" {
  with_daemon("--timeout 1m", samples.acme_bolt_and_cove, scene: _ => {
    Exec.register("evict", Script { steps: [:sleep(24h)] }, ["/bolt/"])
    var ann = Caller()
    ann.ask(["/bolt/index.html", "/bolt/feed.xml", "/bolt/sitemap.xml"], within: 1h)
    expect ann.hear(3) == "1 /bolt/index.html, 2 /bolt/feed.xml, 3 /bolt/sitemap.xml"
    expect purged().starts_with("/bolt/ ".repeat(5)) and Exec.calls.size == 8
  })
}

test "each path gets one last run, by its earliest deadline, and that run answers its requests" {
  do_files_fail = each(false, true)
  with_failing_folders("--tries 2", daemon => {
    if do_files_fail { Exec.register("evict", Script { code: 1 }) }
    var ann = Caller(), runs = Map<Int, Text>()
    asks = [("/bolt/a", 30s), ("/bolt/b", 20s), ("/bolt/c", 10s), ("/bolt/a", 15s)]
    for (path, within) in asks { ann.ask([path], within) }
    for _ in asks {
      match ann.next() {
        some(:receipt(receipt)) if not do_files_fail => {
          expect receipt.purged == asks[receipt.line - 1].0
          runs[receipt.line] = receipt.run
        }
        some(:failed(failure)) if do_files_fail => runs[failure.line] = failure.run
        else => panic("that's the wrong kind of answer")
      }
    }

    wait(1h)
    Net.shutdown(ann.socket)
    expect ann.hear() == "closed" and purged() == "/bolt/ /bolt/ /bolt/c /bolt/a /bolt/b"
    expect runs[1] == runs[4]
    verb = if do_files_fail { "didn't purge" } else { "purged" }
    for at, (path, _) in asks {
      expect daemon.stderr().contains("run {runs[at + 1]} {verb} {path} ")
    }
  })
}

test "a folder's own request fails at once, and a file that it absorbed runs after the pause" {
  with_failing_folders("--tries 1 --pause 20s", _ => {
    var ann = Caller()
    asked = Clock.monotonic()
    ann.ask(["/bolt/img/", "/bolt/img/logo.png"])
    expect ann.hear() == "1 failed: it exited with 1" and (Clock.monotonic() - asked).seconds() == 1
    expect ann.hear() == "2 /bolt/img/logo.png" and (Clock.monotonic() - asked).seconds() == 22
    expect purged() == "/bolt/img/ /bolt/img/logo.png"
  })
}

test "100 paths get last runs, however many requests name them" {
  with_failing_folders("--tries 1", _ => {
    var ann = Caller()
    for n in 0..200 { ann.ask(["/bolt/x/{n % 100}"], within: 1h) }
    expect ann.hear(200)
      == List.filled_by(200, n => "{n + 1} /bolt/x/{n % 100}").sorted().join(", ")
    expect Exec.calls.size == 101
  })
}

test "101 paths fail with their folder" {
  with_failing_folders("--tries 1", _ => {
    var ann = Caller()
    for n in 0..101 { ann.ask(["/bolt/x/{n}"]) }
    expect ann.hear(101).count("failed: it exited with 1") == 101
    wait(1h)
    expect purged() == "/bolt/x/"
  })
}

test "last runs aren't counted as siblings" {
  with_failing_folders("--tries 1", _ => {
    var ann = Caller()
    ann.ask(["/bolt/a", "/bolt/b", "/bolt/c"])
    scenarios.wait_for(1m, () => purged() == "/bolt/ /bolt/a")
    ann.ask(["/bolt/d", "/bolt/e"])
    expect ann.hear(5) == "1 /bolt/a, 2 /bolt/b, 3 /bolt/c, 4 /bolt/d, 5 /bolt/e"
    expect purged() == "/bolt/ /bolt/a /bolt/b /bolt/c /bolt/d /bolt/e"
  })
}

test "a folder that's more urgent goes before last runs, and doesn't absorb them" {
  with_failing_folders("--tries 1", _ => {
    var ann = Caller()
    ann.ask(["/bolt/a", "/bolt/b", "/bolt/c"])
    scenarios.wait_for(1m, () => purged() == "/bolt/ /bolt/a")
    ann.ask(["/bolt/"], within: 0s)
    expect ann.hear(4) == "1 /bolt/a, 2 /bolt/b, 3 /bolt/c, 4 failed: it exited with 1"
    expect purged() == "/bolt/ /bolt/a /bolt/ /bolt/b /bolt/c"
  })
}

test "callers that ask at the same time share last runs, and each hears only of its own" {
  with_failing_folders("--tries 1", _ => {
    results = simulate(only: [], () => {
      tasks.map(
        ["/bolt/a /bolt/b", "/bolt/b /bolt/c", "/bolt/"],
        paths => run_client("purge {paths}"),
      )
    })

    expect results.map(result => result.exit_code) == [0, 0, 1]
    for at, names in [["a", "b"], ["b", "c"]] {
      expect results[at].stdout.lines().size == 2
      for name in names {
        expect results[at].stdout.contains(`"purged":"/bolt/` + "{name}\"")
      }
    }

    expect Exec.calls.size == 4
  })
}
