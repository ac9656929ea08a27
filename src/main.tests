// These tests run the real main with a simulated socket, purge command and clock.
import exec { Script }
import json
import tasks
import unix
import server/scenarios { main_host, start_command, wait }
import ./callers { Caller }
import ./machine { launch, purged, run_client, with_daemon, with_machine }
import ./samples

with scenarios

test "requests that arrive during a run are condensed, and don't count it" {
  with_daemon(scene: _ => {
    var ann = Caller(), bo = Caller()
    ann.ask(["/acme/css/"])
    wait(1s)
    ann.ask(["/acme/css/a", "/acme/css/b"])
    bo.ask(["/acme/css/c"])
    expect ann.next() is some(:receipt(first))
      and bo.next() is some(:receipt(second))
      and first.line == 1
      and second.run != first.run
      and second.began >= first.ended
    expect ann.hear(2) == "2 /acme/css/, 3 /acme/css/"
    expect purged() == "/acme/css/ /acme/css/"
  })
}

test "a receipt has the times of its run, and a run's number that's above its request's" {
  with_daemon("--gather 3s", scene: _ => {
    var ann = Caller()
    asked = Clock.now()
    ann.ask(["/bolt/a"])
    some(:receipt(receipt)) = ann.next() else panic("there's no receipt")
    expect ((receipt.began - asked).seconds(), (receipt.ended - asked).seconds()) == (3, 13)

    (launch, _) = receipt.run.cut('-')
    expect (receipt.request, receipt.run) == ("{launch}-1", "{launch}-2")
  })
}

test "a burst that reaches an idle daemon is condensed from its first request" {
  with_daemon("--gather 3s", scene: _ => {
    var ann = Caller()
    for path in ["/acme/css/a", "/acme/css/b", "/acme/css/c"] {
      ann.ask([path])
      wait(1s)
    }

    expect ann.hear(3) == "1 /acme/css/, 2 /acme/css/, 3 /acme/css/" and purged() == "/acme/css/"
  })
}

test "the earliest deadline runs first, and a missed one is reported" {
  with_daemon(scene: _ => {
    var ann = Caller()
    ann.ask(["/bolt/first"])
    wait(1s)
    ann.ask(["/bolt/never-mind"], within: Duration.from_ms(Int.max_value()))
    ann.ask(["/bolt/a/"], within: 1h)
    ann.ask(["/bolt/b"], within: 20s)
    ann.ask(["/bolt/a/urgent"], within: 0s)
    expect ann.hear(5)
      == "1 /bolt/first, 2 /bolt/never-mind, 3 /bolt/a/, 4 /bolt/b late, 5 /bolt/a/ late"
    expect purged() == "/bolt/first /bolt/a/ /bolt/b /bolt/never-mind"
  })
}

test "a bad request is refused, and the connection carries on" {
  with_daemon(scene: _ => {
    var ann = Caller()
    ann.socket.add("hello\n")
    ann.ask(["/acme/../bolt/", "/acme/hosted/cove/a", "/acme/", "/nobody/a", "/bolt/a"])
    expect ann.hear(6) == "1 invalid, 2 invalid, 3 denied, 4 denied, 5 denied, 6 /bolt/a"
    expect purged() == "/bolt/a"

    ann.ask(["/bolt/b", "/bolt/" + "x".repeat(40_000), "/bolt/c"])
    expect ann.hear(3) == "7 /bolt/b, 8 invalid, 9 /bolt/c"

    ann.socket.add("x".repeat(40_000))
    Net.shutdown(ann.socket)
    expect ann.hear() == "10 invalid" and ann.hear() == "closed"
  })
}

// Sends the text as a connection's tenth line, and returns why it's invalid.
fn reason_for_tenth_line(text: Str) -> Text {
  var ann = Caller()
  ann.socket.add("\n".repeat(9) + text + "\n")
  _ = ann.hear(9)
  some(:refused(refusal)) = ann.next() else panic("it wasn't refused")
  expect refusal.line == 10 and refusal.code is :invalid
  copy refusal.reason
}

test "a refusal says which field is wrong, and how" {
  with_daemon(scene: _ => {
    for (line, reason) in [
      (`{"path":5}`, `"path": must be a string`),
      (`{"request":5}`, `"request": must be a string`),
      (`{"request":null}`, `"request": must be a string`),
      (`{"path":"/acme/x","id":1}`, `the field "id" isn't allowed here`),
    ] {
      expect reason_for_tenth_line(line) == reason
    }
  })
}

type Field = path | within_ms | request | id | paths

table Value | text: Str {
  target    | `"/acme/x"`
  number    | "5"
  null      | "null"
  list      | `["/acme/x"]`
  half_pair | `"/acme/\ud800"`
}

type Fields = List<(Field, Value)> where it.size <= 3

// Everything that could truly be said against a line with these fields. A reason has to say one.
fn faults_of(fields: [(Field, Value)]) -> List<Text> {
  names = fields.map(field => field.0)
  var faults = List<Text>()
  for (name, value) in fields {
    quoted = json.quote(name.name)
    if name is :id | :paths { faults.push("the field {quoted} isn't allowed") }
    if names.count(other => other == name) > 1 { faults.push("{quoted}: appears twice") }
    if name is not :request and names.has(:request) { faults.push("can't have any other field") }
    if value is :half_pair { faults.push("has half of a surrogate pair") }
    match (name, value) {
      (:path | :within_ms, :null) => faults.push("{quoted}: is null")
      (:path | :request, :number | :null | :list) => faults.push("{quoted}: must be a string")
      (:within_ms, :target | :list | :half_pair) => faults.push("{quoted}: must be a whole number")
      else => {}
    }
  }

  if not names.has(:path) and not names.has(:request) { faults.push(`"path": is needed`) }
  faults
}

test "the reason for an invalid line is true of it, and names no other line" (fields: Fields) {
  faults = faults_of(fields)
  if faults.is_empty() { return }
  members = fields.map(((name, value)) => "{json.quote(name.name)}:{value.text}")
  with_daemon(scene: _ => {
    reason = reason_for_tenth_line("\{{members.join(",")}}")
    expect faults.any(fault => reason.contains(fault)) and not reason.contains("line 1")
  })
}

test "a path is refused if the command would be given other bytes for it" {
  with_daemon(scene: _ => {
    var ann = Caller()
    ann.ask(["/bolt/\u{10feff}", "/bolt/caf\u{10fec3}\u{10fea9}", "/bolt/café"])
    expect ann.hear(3) == "1 invalid, 2 invalid, 3 /bolt/café"
  })
}

test "an overlong line that never ends doesn't cost a caller its earlier receipts" {
  with_daemon(scene: _ => {
    var ann = Caller()
    ann.ask(["/bolt/a"])
    ann.socket.add("x".repeat(100_000))
    expect ann.hear() == "2 invalid"
    if each(false, true) {
      Net.shutdown(ann.socket)
      expect ann.hear() == "waiting for 1"
    }

    expect ann.hear() == "1 /bolt/a"
  })
}

test "no part of an overlong line passes for a request" {
  request = `{"path":"/bolt/a"}`
  limit = protocol.max_line_bytes
  size = each(limit, limit + 1, limit + request.size, 3 * limit + request.size)
  with_daemon(scene: _ => {
    var ann = Caller()
    ann.socket.add(request.pad_start(size) + "\n")
    ann.ask(["/bolt/b"])
    expect ann.hear(2)
      == if size == limit { "1 /bolt/a, 2 /bolt/b" } else { "1 invalid, 2 /bolt/b" }
  })
}

test "each request is checked against its own caller's user, and not the daemon's" {
  with_daemon(scene: _ => {
    var acme = Caller.of_user(1), bolt = Caller.of_user(2), cove = Caller.of_user(3)
    paths: [Str] = ["/acme/a", "/bolt/a", "/acme/hosted/cove/a"]
    acme.ask(paths)
    bolt.ask(paths)
    cove.ask(paths)
    expect acme.hear(3) == "1 /acme/a, 2 denied, 3 denied"
    expect bolt.hear(3) == "1 denied, 2 /bolt/a, 3 denied"
    expect cove.hear(3) == "1 denied, 2 denied, 3 /acme/hosted/cove/a"
  })
}

test "a stranger is turned away, though the daemon's own user is listed" {
  with_daemon(scene: _ => {
    var stranger = Caller.of_user(4_294_967_294)
    expect stranger.hear() == "user 4294967294 isn't listed for any customer"
    expect stranger.hear() == "closed"
  })
}

test "a stranger can't keep its connection by going on sending" {
  with_daemon(scene: _ => {
    stranger = Caller.of_user(99)
    expect stranger.socket.add("x") fails _
  })
}

test "a caller whom the kernel can't name purges nothing" {
  with_daemon(scene: _ => {
    Sockets.peer_credentials.answer_next(:unknown)
    expect run_client("purge /bolt/a").exit_code == 1 and purged() == ""
  })
}

test "a user that no customer lists is turned away" {
  with_daemon(customers: samples.customers_json.replace("[0, ", "["), scene: _ => {
    var stranger = Caller()
    expect stranger.hear() == "user 0 isn't listed for any customer" and stranger.hear() == "closed"
  })
}

test "a customer is busy while its quota is used, however those requests end" {
  customers =
    samples.customers_json.replace(`"root": "/bolt/"`, `"root": "/bolt/", "max_waiting": 2`)
  with_daemon("--tries 2", customers, scene: _ => {
    Exec.register("evict", Script { code: 3 }, ["/bolt/fails"])
    var ann = Caller(), bo = Caller()
    bo.ask(["/bolt/fails", "/bolt/a"])
    wait(1s)
    if each(false, true) { Net.close(bo.socket) }
    ann.ask(["/bolt/b", "/acme/a"])
    expect ann.hear(2) == "1 busy, 2 /acme/a"

    wait(1m)
    ann.ask(["/bolt/b", "/bolt/c", "/bolt/d"])
    expect ann.hear(3) == "3 /bolt/b, 4 /bolt/c, 5 busy"
  })
}

test "a command that fails, hangs or can't start gives no receipt" {
  with_daemon("--timeout 1m", scene: _ => {
    Exec.register("evict", Script { code: 3 }, ["/bolt/a"])
    Exec.register("evict", Script { steps: [:sleep(24h)], ignores_signals: true }, ["/bolt/b"])
    Exec.register("evict", Script { runnable: false }, ["/bolt/c"])
    var ann = Caller()
    ann.ask(["/bolt/a", "/bolt/b", "/bolt/c"])
    expect ann.hear(3)
      == "1 failed: it exited with 3, 2 failed: it timed out, 3 failed: it can't be run"
    expect Exec.calls.size == 15
  })
}

test "runs keep to --gather, --timeout, --pause and --tries, and to their defaults" {
  // Each failed try takes the timeout, and is followed by the pause and by gathering again.
  (flags, tries, expected) = each(
    ("", 5, 100ms + 5 * 10m + 4 * (10s + 100ms)),
    ("--gather 2s --timeout 30s --pause 7s --tries 3", 3, 2s + 3 * 30s + 2 * (7s + 2s)),
  )
  with_daemon(flags, scene: _ => {
    Exec.register("evict", Script { steps: [:sleep(24h)] }, ["/bolt/a"])
    var ann = Caller()
    asked = Clock.monotonic()
    ann.ask(["/bolt/a"])
    expect ann.hear() == "1 failed: it timed out" and Exec.calls.size == tries
    expect (Clock.monotonic() - asked).ms() / 100 == expected.ms() / 100
  })
}

test "a backlog runs without gaps, and each request is late or not by its own deadline" {
  with_daemon("--gather 3s", scene: _ => {
    var ann = Caller()
    ann.ask(["/bolt/a"], within: 0s)
    ann.ask(["/bolt/b"], within: 22.9s)
    ann.ask(["/bolt/b"], within: 23.1s)
    expect ann.hear(3) == "1 /bolt/a late, 2 /bolt/b late, 3 /bolt/b"
  })
}

test "other work goes on while a failed request waits for its next try" {
  with_daemon("--pause 1m", scene: _ => {
    Exec.register_once("evict", Script { code: 1 })
    var ann = Caller()
    ann.ask(["/bolt/a", "/bolt/b"])
    expect ann.hear() == "2 /bolt/b" and ann.hear() == "1 /bolt/a late"
    expect purged() == "/bolt/a /bolt/b /bolt/a"
  })
}

// Starts the daemon, with a purge command that takes 1 s, and only succeeds for files.
fn with_failing_folders(flags: Str, scene: fn(scenarios.HostProcess)) {
  with_daemon(flags, samples.acme_bolt_and_cove, scene: daemon => {
    Exec.register("evict", Script { steps: [:sleep(1s)] })
    for folder in ["/bolt/", "/bolt/img/", "/bolt/x/"] {
      Exec.register("evict", Script { steps: [:sleep(1s)], code: 1 }, [folder])
    }

    scene(daemon)
  })
}

test "files are purged though their widened folder keeps timing out" {
  with_daemon("--timeout 1m", samples.acme_bolt_and_cove, scene: _ => {
    Exec.register("evict", Script { steps: [:sleep(24h)] }, ["/bolt/"])
    var ann = Caller()
    ann.ask(["/bolt/index.html", "/bolt/feed.xml", "/bolt/sitemap.xml"], within: 1h)
    expect ann.hear(3) == "1 /bolt/index.html, 2 /bolt/feed.xml, 3 /bolt/sitemap.xml"
    expect purged().starts_with("/bolt/ ".repeat(5)) and Exec.calls.size == 8
  })
}

test "each path gets one last run, by its earliest deadline, and that run answers its requests" {
  do_files_fail = each(false, true)
  with_failing_folders("--tries 2", daemon => {
    if do_files_fail { Exec.register("evict", Script { code: 1 }) }
    var ann = Caller(), runs = Map<Int, Text>()
    asks = [("/bolt/a", 30s), ("/bolt/b", 20s), ("/bolt/c", 10s), ("/bolt/a", 15s)]
    for (path, within) in asks { ann.ask([path], within) }
    for _ in asks {
      match ann.next() {
        some(:receipt(receipt)) if not do_files_fail => {
          expect receipt.purged == asks[receipt.line - 1].0
          runs[receipt.line] = receipt.run
        }
        some(:failed(failure)) if do_files_fail => runs[failure.line] = failure.run
        else => panic("that's the wrong kind of answer")
      }
    }

    wait(1h)
    Net.shutdown(ann.socket)
    expect ann.hear() == "closed" and purged() == "/bolt/ /bolt/ /bolt/c /bolt/a /bolt/b"
    expect runs[1] == runs[4]
    verb = if do_files_fail { "didn't purge" } else { "purged" }
    for at, (path, _) in asks {
      expect daemon.stderr().contains("run {runs[at + 1]} {verb} {path} ")
    }
  })
}

test "a folder's own request fails at once, and a file that it absorbed runs after the pause" {
  with_failing_folders("--tries 1 --pause 20s", _ => {
    var ann = Caller()
    asked = Clock.monotonic()
    ann.ask(["/bolt/img/", "/bolt/img/logo.png"])
    expect ann.hear() == "1 failed: it exited with 1" and (Clock.monotonic() - asked).seconds() == 1
    expect ann.hear() == "2 /bolt/img/logo.png" and (Clock.monotonic() - asked).seconds() == 22
    expect purged() == "/bolt/img/ /bolt/img/logo.png"
  })
}

test "100 paths get last runs, however many requests name them" {
  with_failing_folders("--tries 1", _ => {
    var ann = Caller()
    for n in 0..200 { ann.ask(["/bolt/x/{n % 100}"], within: 1h) }
    expect ann.hear(200)
      == List.filled_by(200, n => "{n + 1} /bolt/x/{n % 100}").sorted().join(", ")
    expect Exec.calls.size == 101
  })
}

test "101 paths fail with their folder" {
  with_failing_folders("--tries 1", _ => {
    var ann = Caller()
    for n in 0..101 { ann.ask(["/bolt/x/{n}"]) }
    expect ann.hear(101).count("failed: it exited with 1") == 101
    wait(1h)
    expect purged() == "/bolt/x/"
  })
}

test "last runs aren't counted as siblings" {
  with_failing_folders("--tries 1", _ => {
    var ann = Caller()
    ann.ask(["/bolt/a", "/bolt/b", "/bolt/c"])
    scenarios.wait_for(1m, () => purged() == "/bolt/ /bolt/a")
    ann.ask(["/bolt/d", "/bolt/e"])
    expect ann.hear(5) == "1 /bolt/a, 2 /bolt/b, 3 /bolt/c, 4 /bolt/d, 5 /bolt/e"
    expect purged() == "/bolt/ /bolt/a /bolt/b /bolt/c /bolt/d /bolt/e"
  })
}

test "a folder that's more urgent goes before last runs, and doesn't absorb them" {
  with_failing_folders("--tries 1", _ => {
    var ann = Caller()
    ann.ask(["/bolt/a", "/bolt/b", "/bolt/c"])
    scenarios.wait_for(1m, () => purged() == "/bolt/ /bolt/a")
    ann.ask(["/bolt/"], within: 0s)
    expect ann.hear(4) == "1 /bolt/a, 2 /bolt/b, 3 /bolt/c, 4 failed: it exited with 1"
    expect purged() == "/bolt/ /bolt/a /bolt/ /bolt/b /bolt/c"
  })
}

test "callers that ask at the same time share last runs, and each hears only of its own" {
  with_failing_folders("--tries 1", _ => {
    results = simulate(only: [], () => {
      tasks.map(
        ["/bolt/a /bolt/b", "/bolt/b /bolt/c", "/bolt/"],
        paths => run_client("purge {paths}"),
      )
    })

    expect results.map(result => result.exit_code) == [0, 0, 1]
    for at, names in [["a", "b"], ["b", "c"]] {
      expect results[at].stdout.lines().size == 2
      for name in names {
        expect results[at].stdout.contains(`"purged":"/bolt/` + "{name}\"")
      }
    }

    expect Exec.calls.size == 4
  })
}

// Returns a caller whose requests will wait for the run of /acme/hold, which another asked for.
fn caller_while_busy() -> Caller {
  Caller().ask(["/acme/hold"], within: 0s)
  scenarios.wait_for(5s, () => purged() == "/acme/hold")
  Caller()
}

test "a starred path purges its folder, and its receipt has both" {
  with_daemon("--pause 0s", samples.acme_and_bolt, scene: _ => {
    ended = run_client("purge /acme/img/*")
    expect ended.exit_code == 0 and purged() == "/acme/img/"
    expect json.decode<protocol.Message>(ended.stdout) is :receipt(receipt)
      and (receipt.path, receipt.purged) == ("/acme/img/*", "/acme/img/")
  })
}

test "a starred request absorbs what's in its folder, with the earliest deadline" {
  with_daemon("--pause 0s", samples.acme_and_bolt, scene: _ => {
    var bolt = caller_while_busy(), acme = Caller(), runs = Set<Text>()
    asks = [("/bolt/img/a.png", 10m), ("/bolt/img/logo-*", 2h), ("/bolt/img/icons/b.png", 3h)]
    for (path, within) in asks { bolt.ask([path], within) }
    acme.ask(["/acme/x"], within: 1h)
    for _ in asks {
      some(:receipt(receipt)) = bolt.next() else panic("there's no receipt")
      expect (receipt.path, receipt.purged) == (asks[receipt.line - 1].0, "/bolt/img/")
      runs.add(receipt.run)
    }

    expect runs.size == 1 and acme.hear() == "1 /acme/x"
    expect purged() == "/acme/hold /bolt/img/ /acme/x"
  })
}

test "the starred requests in one folder count as one sibling" {
  (second, receipts, runs) = each(
    ("/bolt/b/x*", "1 /bolt/, 2 /bolt/, 3 /bolt/", "/bolt/"),
    ("/bolt/a/x*", "1 /bolt/a/, 2 /bolt/a/, 3 /bolt/c", "/bolt/a/ /bolt/c"),
  )
  with_daemon("--pause 0s", samples.acme_and_bolt, scene: _ => {
    var bolt = caller_while_busy()
    bolt.ask(["/bolt/a/*", second, "/bolt/c"])
    expect bolt.hear(3) == receipts and purged() == "/acme/hold {runs}"
  })
}

test "the starred requests in one folder share a last run, which fails each under its own path" {
  with_daemon("--pause 0s --tries 1", samples.acme_and_bolt, scene: daemon => {
    for folder in ["/bolt/", "/bolt/a/"] { Exec.register("evict", Script { code: 1 }, [folder]) }
    var bolt = caller_while_busy()
    paths: [Str] = ["/bolt/a/x*", "/bolt/a/y*", "/bolt/b", "/bolt/c"]
    bolt.ask(paths)
    for at in 0..2 {
      expect bolt.next() is some(:failed(failure))
        and (failure.line, failure.path) == (at + 1, paths[at])
        and daemon.stderr().contains("run {failure.run} didn't purge /bolt/a/ ")
    }

    expect bolt.hear(2) == "3 /bolt/b, 4 /bolt/c"
    expect purged() == "/acme/hold /bolt/ /bolt/a/ /bolt/b /bolt/c"
  })
}

test "only a star at the end is special, and it counts in a path's spelling" {
  with_daemon("--pause 0s", samples.acme_and_bolt, scene: _ => {
    var bolt = Caller()
    for at, (path, answer) in [
      ("/bolt/*.css", "/bolt/*.css"),
      ("/bolt/*/", "/bolt/*/"),
      ("/bolt/a**", "/bolt/"),
      ("/bolt*", "denied"),
      ("/bolt/../*", "invalid"),
      ("/bolt/a/..*", "/bolt/a/"),
      ("/bolt/b/" + "x".repeat(4087) + "*", "/bolt/b/"),
      ("/bolt/b/" + "x".repeat(4088) + "*", "invalid"),
    ] {
      bolt.ask([path])
      expect bolt.hear() == "{at + 1} {answer}"
    }

    expect purged() == "/bolt/*.css /bolt/*/ /bolt/ /bolt/a/ /bolt/b/"
  })
}

test "a star doesn't widen a purge without permission, or near a protected folder" {
  with_daemon(scene: _ => {
    var ann = Caller()
    ann.ask(["/bolt/img/logo-*", "/acme/media/logo-*", "/acme/media/video/ad-*", "/acme/media/*"])
    expect ann.hear(4) == "1 denied, 2 denied, 3 denied, 4 /acme/media/"
    expect purged() == "/acme/media/"
  })
}

test "a file is refused if one more slash would take in another customer's root" {
  user = each(1, 0)
  with_daemon(customers: samples.acme_bolt_and_cove, scene: _ => {
    var acme = Caller.of_user(user)
    acme.ask(["/acme/hosted", "/acme/hosted/cove"])
    for _ in 0..2 {
      expect acme.next() is some(:refused(refusal))
        and refusal.code is :denied
        and refusal.reason.contains("with a slash added")
    }

    wait(1m)
    expect purged() == ""
  })
}

test "files that are only named much like another customer's folders are purged" {
  with_daemon(customers: samples.acme_bolt_and_cove, scene: _ => {
    var acme = Caller.of_user(1), cove = Caller.of_user(3)
    acme.ask(["/acme/host", "/acme/hosted.html", "/acme/hosted/readme", "/acme/hosted/cov"])
    cove.ask(["/acme/hosted/cove/"])
    expect acme.hear(4)
      == "1 /acme/host, 2 /acme/hosted.html, 3 /acme/hosted/readme, 4 /acme/hosted/cov"
    expect cove.hear() == "1 /acme/hosted/cove/"
  })
}

test "a caller that has finished sending gets its receipts, and one that leaves does no harm" {
  with_daemon(scene: _ => {
    var ann = Caller(), bo = Caller()
    bo.ask(["/bolt/a", "/bolt/b"])
    wait(1s)
    Net.close(bo.socket)
    ann.ask(["/bolt/c"])
    ann.socket.add(`{"path":"/bolt/cut-short"}`)
    Net.shutdown(ann.socket)
    expect ann.hear(2) == "2 invalid, waiting for 1"
    expect ann.hear() == "1 /bolt/c" and ann.hear() == "closed"
    expect purged() == "/bolt/a /bolt/b /bolt/c"
  })
}

test "a caller may be silent for as long as its purge takes" {
  with_daemon("--timeout 48h", scene: _ => {
    Exec.register("evict", Script { steps: [:sleep(24h)] }, ["/bolt/a"])
    var ann = Caller()
    ann.ask(["/bolt/a"])
    wait(24h)
    expect ann.hear() == "1 /bolt/a late"
  })
}

test "a caller that has finished sending hears every 30 s how many answers are to come" {
  with_daemon(scene: _ => {
    Exec.register("evict", Script { steps: [:sleep(55s)] }, ["/bolt/b"])
    var ann = Caller()
    ann.ask(["/bolt/a", "/bolt/b"])
    Net.shutdown(ann.socket)
    for expected in [
      "waiting for 2", "1 /bolt/a", "waiting for 1", "waiting for 1", "2 /bolt/b late", "closed",
    ] {
      expect ann.hear() == expected
    }
  })
}

test "a caller that stalls in the middle of a line is told why its connection ends" {
  with_daemon(scene: _ => {
    var ann = Caller()
    ann.ask(["/bolt/a"])
    ann.socket.add(`{"path":`)
    expect ann.hear() == "1 /bolt/a"
    expect ann.hear() == "a line took too long to arrive" and ann.hear() == "closed"
  })
}

test "a caller that stalls in the middle of a line still gets the receipt for a slow purge" {
  with_daemon(scene: _ => {
    Exec.register("evict", Script { steps: [:sleep(5m)] }, ["/bolt/a"])
    var ann = Caller()
    ann.ask(["/bolt/a"])
    ann.socket.add(`{"path":`)
    expect ann.hear() == "1 /bolt/a late"
    expect ann.hear() == "a line took too long to arrive" and ann.hear() == "closed"
  })
}

table Scrap | text: Str                | repeats: Size {
  request   | `{"path":"/bolt/b"}`     | 1
  half      | `{"path":`               | 1
  newline   | "\n"                     | 1
  http      | "GET / HTTP/1.1\r\n\r\n" | 1
  overlong  | "x"                      | 40_000
}

type Minutes = Int where 0 <= it <= 3
type Scraps = List<(Scrap, Minutes)> where it.size <= 6

test "nothing that a caller sends later costs it a receipt" (scraps: Scraps, is_done: Bool) {
  with_daemon("--timeout 1h", scene: _ => {
    Exec.register("evict", Script { steps: [:sleep(20m)] }, ["/bolt/a"])
    var ann = Caller()
    ann.ask(["/bolt/a"])
    for (scrap, minutes) in scraps {
      ann.socket.add(scrap.text.repeat(scrap.repeats))
      wait(minutes * 1m)
    }

    if is_done { Net.shutdown(ann.socket) }
    var heard = ann.hear()
    while not heard.starts_with("1 ") and heard != "closed" { heard = ann.hear() }
    expect heard == "1 /bolt/a late"
  })
}

test "a newcomer doesn't get the answers of a caller that has left" {
  with_daemon(scene: _ => {
    var ann = Caller(), bo = Caller()
    ann.ask(["/bolt/a/ann"])
    bo.ask(["/bolt/b", "/bolt/a/"])
    wait(1s)
    Net.close(bo.socket)
    wait(1s)
    var cy = Caller()
    cy.ask(["/bolt/c"])
    expect ann.hear() == "1 /bolt/a/" and cy.hear() == "1 /bolt/c"
    Net.shutdown(ann.socket)
    Net.shutdown(cy.socket)
    expect ann.hear() == "closed" and cy.hear() == "closed"
  })
}

test "SIGTERM stops the command, and tells the callers that no receipt is coming" {
  with_daemon(scene: daemon => {
    var ann = Caller(), bo = Caller()
    ann.ask(["/bolt/a"])
    bo.ask(["/bolt/b"])
    Net.shutdown(bo.socket)
    expect bo.hear() == "waiting for 1"
    wait(1s)
    daemon.signal(:term)
    expect ann.hear() == "the daemon is stopping" and bo.hear() == "the daemon is stopping"
    expect daemon.wait_for_exit(5s) == 0 and Exec.signals.has(:term) and Exec.calls.size == 1
    expect daemon.stderr().contains("unanswered requests: 2")
  })
}

test "a request whose last try is stopped by SIGTERM is counted as unanswered" {
  with_daemon("--tries 1", scene: daemon => {
    ann = Caller()
    ann.ask(["/bolt/a"])
    wait(1s)
    daemon.signal(:term)
    expect daemon.wait_for_exit(5s) == 0 and daemon.stderr().contains("unanswered requests: 1")
  })
}

test "no run begins after SIGTERM, while a caller is still being seen off" {
  with_daemon(scene: daemon => {
    Exec.register("evict", Script { steps: [:sleep(400ms)] }, ["/bolt/a"])
    var ann = Caller(), bo = Caller()
    ann.ask(["/bolt/a"])
    bo.ask(["/bolt/b"])
    Net.shutdown(bo.socket)
    wait(200ms)
    daemon.signal(:term)
    expect daemon.wait_for_exit(5s) == 0 and purged() == "/bolt/a"
  })
}

test "whenever it's told to stop, no more runs begin, and the log counts all that wasn't purged" {
  signal = each(unix.SignalKind.term, :int)
  tries = each(1, 2)
  delay = 30ms + each(0..8) * 200ms
  is_half_closed = each(false, true)
  with_daemon("--tries {tries}", scene: daemon => {
    Exec.register("evict", Script { steps: [:sleep(400ms)] })
    ann = Caller()
    ann.ask(["/bolt/a", "/bolt/b", "/bolt/c"])
    if is_half_closed { Net.shutdown(ann.socket) }
    wait(delay)
    begun = Exec.calls.size
    daemon.signal(signal)
    expect daemon.wait_for_exit(5s) == 0 and Exec.calls.size == begun

    log = daemon.stderr()
    expect log.contains("unanswered requests: {3 - log.count(" purged ")})")
  })
}

test "without a state folder, no request can be collected" {
  with_daemon(scene: _ => {
    var ann = Caller()
    ann.ask(["/bolt/a"])
    some(:receipt(receipt)) = ann.next() else panic("there's no receipt")
    ann.collect([receipt.request])
    expect ann.hear() == "2 unknown"
  })
}

test "a second daemon can't take the socket" {
  with_daemon(scene: _ => { expect launch().wait_for_exit(1m) == 1 })
}

test "a mistake in the customers stops the daemon from starting" {
  (from, to, complaint) = each(
    (`"protected"`, `"protect"`, "protect"),
    (`video/"`, `video"`, "ends in a slash"),
    (`"/bolt/"`, `"/acme/"`, "two customers have the root"),
    (`/acme/media`, `/media`, "outside its root"),
  )
  customers = samples.customers_json.replace(from, to)
  with_machine(customers, scene: () => {
    daemon = launch()
    expect daemon.wait_for_exit(1m) == 2 and daemon.stderr().contains(complaint)
  })
}

test "the client prints each receipt, and succeeds only if every path has one" {
  with_daemon("--tries 1", scene: _ => {
    good = run_client("purge /bolt/a /bolt/b")
    expect (good.exit_code, good.stdout.count(`"type":"receipt"`), good.stderr) == (0, 2, "")
    expect run_client("purge --within 5s /bolt/a").stdout.contains(`"late":true`)

    Exec.register("evict", Script { code: 3 }, ["/bolt/b"])
    mixed = run_client("purge /bolt/a /bolt/b /nobody/c")
    expect mixed.exit_code == 1 and mixed.stdout.lines().size == 1
    expect mixed.stderr.contains("/bolt/b: run ") and mixed.stderr.contains("/nobody/c: refused: ")
    expect run_client("purge /bolt/../a").exit_code == 2
  })
}

test "the client names the paths that a dying daemon leaves unanswered" {
  with_daemon(scene: daemon => {
    publisher = start_command("purge --socket purge.sock /bolt/a /bolt/b")
    wait(15s)
    daemon.signal(each(:term, :kill))
    expect publisher.wait_for_exit(5s) == 1 and publisher.stdout().contains(`"path":"/bolt/a"`)
    expect publisher.stderr().ends_with("condenser: /bolt/b: no answer\n")
    expect run_client("purge /bolt/a").exit_code == 1
  })
}

test "against a daemon with no state folder, --detach waits for the receipts" {
  with_daemon("--tries 1", scene: _ => {
    good = run_client("purge --detach /bolt/a")
    expect good.exit_code == 0 and good.stdout.starts_with(`{"type":"receipt"`)
    expect good.stdout.lines().size == 1

    Exec.register("evict", Script { code: 3 }, ["/bolt/b"])
    mixed = run_client("purge --detach /bolt/a /bolt/b")
    expect mixed.exit_code == 1 and mixed.stderr.contains("/bolt/b: run ")
  })
}

test "the client fails if it can't print a receipt" {
  with_daemon(scene: _ => {
    publisher = start_command("purge --socket purge.sock /bolt/a")
    publisher.close_output()
    expect publisher.wait_for_exit(1m) == 1
  })
}

test "the client rejects an answer to a line that it never sent, and a second one to a line" {
  receipt = `{"type":"receipt","line":1,"path":"/bolt/a","request":"ab-1","run":"ab-2",`
    + `"purged":"/bolt/a","began":"2027-01-07T10:00:00Z","ended":"2027-01-07T10:00:01Z","late":false}`
  (answers, complaint) = each(
    (`{"type":"refused","line":3,"code":"invalid","reason":"no"}` + "\n", "answered line 3"),
    ("{receipt}\n{receipt}\n", "answered line 1"),
  )
  with_machine(scene: () => {
    impostor = main_host().run_function(() => net.listen_at("purge.sock"))
    publisher = start_command("purge --socket purge.sock /bolt/a /bolt/b")
    :ok(socket) = impostor.next_client() else panic("the client didn't connect")
    socket.add(answers)
    expect publisher.wait_for_exit(5s) == 1 and publisher.stderr().contains(complaint)
  })
}
