// Who may purge what, and how much.
import exec { Script }
import server/scenarios { wait }
import ../samples
import ./callers { Caller }
import ./machine { purged, run_client, with_daemon }

with scenarios

test "each request is checked against its own caller's user, and not the daemon's" {
  with_daemon(scene: _ => {
    var acme = Caller.of_user(1), bolt = Caller.of_user(2), cove = Caller.of_user(3)
    paths: [Str] = ["/acme/a", "/bolt/a", "/acme/hosted/cove/a"]
    acme.ask(paths)
    bolt.ask(paths)
    cove.ask(paths)
    expect acme.hear(3) == "1 /acme/a, 2 denied, 3 denied"
    expect bolt.hear(3) == "1 denied, 2 /bolt/a, 3 denied"
    expect cove.hear(3) == "1 denied, 2 denied, 3 /acme/hosted/cove/a"
  })
}

test "a stranger is turned away, though the daemon's own user is listed" {
  with_daemon(scene: _ => {
    var stranger = Caller.of_user(4_294_967_294)
    expect stranger.hear() == "user 4294967294 isn't listed for any customer"
    expect stranger.hear() == "closed"
  })
}

test "a stranger can't keep its connection by going on sending" {
  with_daemon(scene: _ => {
    stranger = Caller.of_user(99)
    expect stranger.socket.add("x") fails _
  })
}

test "a caller whom the kernel can't name purges nothing" {
  with_daemon(scene: _ => {
    Sockets.peer_credentials.answer_next(:unknown)
    expect run_client("purge /bolt/a").exit_code == 1 and purged() == ""
  })
}

test "a user that no customer lists is turned away" {
  with_daemon(customers: samples.customers_json.replace("[0, ", "["), scene: _ => {
    var stranger = Caller()
    expect stranger.hear() == "user 0 isn't listed for any customer" and stranger.hear() == "closed"
  })
}

test "a customer is busy while its quota is used, however those requests end" {
  customers =
    samples.customers_json.replace(`"root": "/bolt/"`, `"root": "/bolt/", "max_waiting": 2`)
  with_daemon("--tries 2", customers, scene: _ => {
    Exec.register("evict", Script { code: 3 }, ["/bolt/fails"])
    var ann = Caller(), bo = Caller()
    bo.ask(["/bolt/fails", "/bolt/a"])
    wait(1s)
    if each(false, true) { Net.close(bo.socket) }
    ann.ask(["/bolt/b", "/acme/a"])
    expect ann.hear(2) == "1 busy, 2 /acme/a"

    wait(1m)
    ann.ask(["/bolt/b", "/bolt/c", "/bolt/d"])
    expect ann.hear(3) == "3 /bolt/b, 4 /bolt/c, 5 busy"
  })
}

test "a file is refused if one more slash would take in another customer's root" {
  user = each(1, 0)
  with_daemon(customers: samples.acme_bolt_and_cove, scene: _ => {
    var acme = Caller.of_user(user)
    acme.ask(["/acme/hosted", "/acme/hosted/cove"])
    for _ in 0..2 {
      expect acme.next() is some(:refused(refusal))
        and refusal.code is :denied
        and refusal.reason.contains("with a slash added")
    }

    wait(1m)
    expect purged() == ""
  })
}

test "files that are only named much like another customer's folders are purged" {
  with_daemon(customers: samples.acme_bolt_and_cove, scene: _ => {
    var acme = Caller.of_user(1), cove = Caller.of_user(3)
    acme.ask(["/acme/host", "/acme/hosted.html", "/acme/hosted/readme", "/acme/hosted/cov"])
    cove.ask(["/acme/hosted/cove/"])
    expect acme.hear(4)
      == "1 /acme/host, 2 /acme/hosted.html, 3 /acme/hosted/readme, 4 /acme/hosted/cov"
    expect cove.hear() == "1 /acme/hosted/cove/"
  })
}
