// The `purge` and `receipt` commands.
import exec { Script }
import net
import server/scenarios { main_host, start_command, wait }
import ./callers { collect, hand_over, hold, messages_in, names_accepted_in }
import ./machine {
  Stop, held, next_runs, purged, run_client, runs_after_start, start_saving, stop, succeeding,
  with_daemon, with_machine,
}

with scenarios

test "the client prints each receipt, and succeeds only if every path has one" {
  with_daemon("--tries 1", scene: _ => {
    good = run_client("purge /bolt/a /bolt/b")
    expect (good.exit_code, good.stdout.count(`"type":"receipt"`), good.stderr) == (0, 2, "")
    expect run_client("purge --within 5s /bolt/a").stdout.contains(`"late":true`)

    Exec.register("evict", Script { code: 3 }, ["/bolt/b"])
    mixed = run_client("purge /bolt/a /bolt/b /nobody/c")
    expect mixed.exit_code == 1 and mixed.stdout.lines().size == 1
    expect mixed.stderr.contains("/bolt/b: run ") and mixed.stderr.contains("/nobody/c: refused: ")
    expect run_client("purge /bolt/../a").exit_code == 2
  })
}

test "the client names the paths that a dying daemon leaves unanswered" {
  with_daemon(scene: daemon => {
    publisher = start_command("purge --socket purge.sock /bolt/a /bolt/b")
    wait(15s)
    daemon.signal(each(:term, :kill))
    expect publisher.wait_for_exit(5s) == 1 and publisher.stdout().contains(`"path":"/bolt/a"`)
    expect publisher.stderr().ends_with("condenser: /bolt/b: no answer\n")
    expect run_client("purge /bolt/a").exit_code == 1
  })
}

test "against a daemon with no state folder, --detach waits for the receipts" {
  with_daemon("--tries 1", scene: _ => {
    good = run_client("purge --detach /bolt/a")
    expect good.exit_code == 0 and good.stdout.starts_with(`{"type":"receipt"`)
    expect good.stdout.lines().size == 1

    Exec.register("evict", Script { code: 3 }, ["/bolt/b"])
    mixed = run_client("purge --detach /bolt/a /bolt/b")
    expect mixed.exit_code == 1 and mixed.stderr.contains("/bolt/b: run ")
  })
}

test "the client fails if it can't print a receipt" {
  with_daemon(scene: _ => {
    publisher = start_command("purge --socket purge.sock /bolt/a")
    publisher.close_output()
    expect publisher.wait_for_exit(1m) == 1
  })
}

test "the client rejects an answer to a line that it never sent, and a second one to a line" {
  receipt = `{"type":"receipt","line":1,"path":"/bolt/a","request":"ab-1","run":"ab-2",`
    + `"purged":"/bolt/a","began":"2027-01-07T10:00:00Z","ended":"2027-01-07T10:00:01Z","late":false}`
  (answers, complaint) = each(
    (`{"type":"refused","line":3,"code":"invalid","reason":"no"}` + "\n", "answered line 3"),
    ("{receipt}\n{receipt}\n", "answered line 1"),
  )
  with_machine(scene: () => {
    impostor = main_host().run_function(() => net.listen_at("purge.sock"))
    publisher = start_command("purge --socket purge.sock /bolt/a /bolt/b")
    :ok(socket) = impostor.next_client() else panic("the client didn't connect")
    socket.add(answers)
    expect publisher.wait_for_exit(5s) == 1 and publisher.stderr().contains(complaint)
  })
}

test "a publisher hands over its purges, and collects the same receipts after each restart" {
  how = each(Stop.all)
  with_machine(scene: () => {
    next_runs([held])
    first = start_saving()
    detached = run_client("purge --detach /acme/a /acme/b")
    names = names_accepted_in(detached.stdout)
    expect (detached.exit_code, names.size, detached.stderr) == (0, 2, "")
    stop(first, how)

    second = start_saving()
    collected = run_client("receipt {names.join(" ")}")
    expect collected.exit_code == 0 and messages_in(collected.stdout).size == 2
    for at, message in messages_in(collected.stdout) {
      expect message is :receipt(receipt) and receipt.request == names[at]
    }

    stop(second, how)
    expect runs_after_start().1 == "" and run_client("receipt {names.join(" ")}") == collected

    mixed = run_client("receipt made-up {names[0]}")
    expect mixed.exit_code == 1 and mixed.stdout.lines().size == 1
    expect mixed.stderr.starts_with("condenser: made-up: refused: ")
  })
}

test "a name that's given twice gets its receipt twice, from one run" {
  with_machine(scene: () => {
    _ = start_saving()
    hold()
    name = hand_over(["/acme/a"])[0]
    collected = run_client("receipt {name} {name}")
    [first, second] = collected.stdout.lines() else panic("it printed {collected.stdout}")
    expect messages_in(first) is [:receipt(receipt)]
      and (receipt.line, receipt.request) == (1, name)
    expect second == first.replace(`"line":1`, `"line":2`)
    expect collected.exit_code == 0 and purged() == "/acme/hold /acme/a"
  })
}

test "--detach fails unless every path is accepted" {
  with_machine(scene: () => {
    _ = start_saving()
    detached = run_client("purge --detach /nobody/a /acme/a")
    expect detached.exit_code == 1 and names_accepted_in(detached.stdout).size == 1
    expect detached.stderr.contains("/nobody/a: refused: ")
  })
}

test "--detach ignores an answer that comes before the last path is accepted" {
  answer = each(
    `{"type":"failed","line":1,"path":"/a","run":"ab-2","reason":"no"}`,
    `{"type":"receipt","line":1,"path":"/a","request":"ab-1","run":"ab-2","purged":"/a",`
      + `"began":"2027-01-07T10:00:00Z","ended":"2027-01-07T10:00:01Z","late":false}`,
  )
  first = `{"type":"accepted","line":1,"path":"/a","request":"ab-1"}`
  second = `{"type":"accepted","line":2,"path":"/b","request":"ab-3"}`
  with_machine(scene: () => {
    stand_in = scenarios.main_host().run_function(() => net.listen_at("purge.sock"))
    publisher = start_command("purge --detach --socket purge.sock /a /b")
    :ok(socket) = stand_in.next_client() else panic("the client didn't connect")
    socket.add("{first}\n{answer}\n{second}\n")
    expect publisher.wait_for_exit(5s) == 0 and publisher.stdout() == "{first}\n{second}\n"
  })
}

test "plain purge prints only receipts, and names an accepted request that gets no answer" {
  with_machine(scene: () => {
    next_runs([succeeding, held])
    daemon = start_saving()
    publisher = start_command("purge --socket purge.sock /acme/a /acme/b")
    stop(daemon, each(:kill, :term))
    expect publisher.wait_for_exit(5s) == 1 and messages_in(publisher.stdout()) is [:receipt(_)]

    (_, some(name)) = publisher.stderr().cut_text("/acme/b: no answer yet for request ")
      else panic("it said {publisher.stderr()}")
    _ = start_saving()
    expect collect([name.trim()]) == "1 /acme/b"
  })
}
