// Paths that end in a star.
import exec { Script }
import json
import server/scenarios { wait }
import ../protocol
import ../samples
import ./callers { Caller, collect, hand_over, messages_in }
import ./machine {
  Stop, held, next_runs, purged, run_client, runs_after_start, start_saving, stop, with_daemon,
  with_machine,
}

with scenarios

// Returns a caller whose requests will wait for the run of /acme/hold, which another asked for.
fn caller_while_busy() -> Caller {
  Caller().ask(["/acme/hold"], within: 0s)
  scenarios.wait_for(5s, () => purged() == "/acme/hold")
  Caller()
}

test "a starred path purges its folder, and its receipt has both" {
  with_daemon("--pause 0s", samples.acme_and_bolt, scene: _ => {
    ended = run_client("purge /acme/img/*")
    expect ended.exit_code == 0 and purged() == "/acme/img/"
    expect json.decode<protocol.Message>(ended.stdout) is :receipt(receipt)
      and (receipt.path, receipt.purged) == ("/acme/img/*", "/acme/img/")
  })
}

test "a starred request absorbs what's in its folder, with the earliest deadline" {
  with_daemon("--pause 0s", samples.acme_and_bolt, scene: _ => {
    var bolt = caller_while_busy(), acme = Caller(), runs = Set<Text>()
    asks = [("/bolt/img/a.png", 10m), ("/bolt/img/logo-*", 2h), ("/bolt/img/icons/b.png", 3h)]
    for (path, within) in asks { bolt.ask([path], within) }
    acme.ask(["/acme/x"], within: 1h)
    for _ in asks {
      some(:receipt(receipt)) = bolt.next() else panic("there's no receipt")
      expect (receipt.path, receipt.purged) == (asks[receipt.line - 1].0, "/bolt/img/")
      runs.add(receipt.run)
    }

    expect runs.size == 1 and acme.hear() == "1 /acme/x"
    expect purged() == "/acme/hold /bolt/img/ /acme/x"
  })
}

test "the starred requests in one folder count as one sibling" {
  (second, receipts, runs) = each(
    ("/bolt/b/x*", "1 /bolt/, 2 /bolt/, 3 /bolt/", "/bolt/"),
    ("/bolt/a/x*", "1 /bolt/a/, 2 /bolt/a/, 3 /bolt/c", "/bolt/a/ /bolt/c"),
  )
  with_daemon("--pause 0s", samples.acme_and_bolt, scene: _ => {
    var bolt = caller_while_busy()
    bolt.ask(["/bolt/a/*", second, "/bolt/c"])
    expect bolt.hear(3) == receipts and purged() == "/acme/hold {runs}"
  })
}

test "the starred requests in one folder share a last run, which fails each under its own path" {
  with_daemon("--pause 0s --tries 1", samples.acme_and_bolt, scene: daemon => {
    for folder in ["/bolt/", "/bolt/a/"] { Exec.register("evict", Script { code: 1 }, [folder]) }
    var bolt = caller_while_busy()
    paths: [Str] = ["/bolt/a/x*", "/bolt/a/y*", "/bolt/b", "/bolt/c"]
    bolt.ask(paths)
    for at in 0..2 {
      expect bolt.next() is some(:failed(failure))
        and (failure.line, failure.path) == (at + 1, paths[at])
        and daemon.stderr().contains("run {failure.run} didn't purge /bolt/a/ ")
    }

    expect bolt.hear(2) == "3 /bolt/b, 4 /bolt/c"
    expect purged() == "/acme/hold /bolt/ /bolt/a/ /bolt/b /bolt/c"
  })
}

test "only a star at the end is special, and it counts in a path's spelling" {
  with_daemon("--pause 0s", samples.acme_and_bolt, scene: _ => {
    var bolt = Caller()
    for at, (path, answer) in [
      ("/bolt/*.css", "/bolt/*.css"),
      ("/bolt/*/", "/bolt/*/"),
      ("/bolt/a**", "/bolt/"),
      ("/bolt*", "denied"),
      ("/bolt/../*", "invalid"),
      ("/bolt/a/..*", "/bolt/a/"),
      ("/bolt/b/" + "x".repeat(4087) + "*", "/bolt/b/"),
      ("/bolt/b/" + "x".repeat(4088) + "*", "invalid"),
    ] {
      bolt.ask([path])
      expect bolt.hear() == "{at + 1} {answer}"
    }

    expect purged() == "/bolt/*.css /bolt/*/ /bolt/ /bolt/a/ /bolt/b/"
  })
}

test "a star doesn't widen a purge without permission, or near a protected folder" {
  with_daemon(scene: _ => {
    var ann = Caller()
    ann.ask(["/bolt/img/logo-*", "/acme/media/logo-*", "/acme/media/video/ad-*", "/acme/media/*"])
    expect ann.hear(4) == "1 denied, 2 denied, 3 denied, 4 /acme/media/"
    expect purged() == "/acme/media/"
  })
}

test "a starred request comes back as its folder, and is collected with its star" {
  how = each(Stop.all)
  with_machine(scene: () => {
    next_runs([held])
    first = start_saving()
    _ = hand_over(["/acme/hold"], within: 0s)
    wait(1s)
    [:accepted(accepted)] = messages_in(run_client("purge --detach /bolt/img/logo-*").stdout)
      else panic("it wasn't accepted")
    expect accepted.path == "/bolt/img/logo-*"
    stop(first, how)

    (second, runs) = runs_after_start()
    collected = run_client("receipt {accepted.request}")
    expect runs == "/acme/hold /bolt/img/"
    expect messages_in(collected.stdout) is [:receipt(receipt)]
      and (receipt.path, receipt.purged) == ("/bolt/img/logo-*", "/bolt/img/")

    stop(second, how)
    expect runs_after_start().1 == "" and run_client("receipt {accepted.request}") == collected
  })
}

test "a star after part of a name is denied at a restart if its folder may no longer be widened" {
  policy = each(`"protected": []`, `"widen_at": 3, "protected": ["/bolt/img/big/"]`)
  with_machine(scene: () => {
    next_runs([held])
    first = start_saving()
    names = hand_over(["/bolt/img/logo-*", "/bolt/js/*"])
    stop(first)
    scenarios.write_file("customers.json", samples.acme_and_bolt.replace(`"widen_at": 3`, policy))
    expect runs_after_start().1 == "/bolt/js/" and collect(names) == "1 denied, 2 /bolt/js/"
  })
}
