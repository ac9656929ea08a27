// Callers that finish sending, fall silent, stall or leave.
import exec { Script }
import server/scenarios { wait }
import ./callers { Caller }
import ./machine { purged, with_daemon }

with scenarios

test "a caller that has finished sending gets its receipts, and one that leaves does no harm" {
  with_daemon(scene: _ => {
    var ann = Caller(), bo = Caller()
    bo.ask(["/bolt/a", "/bolt/b"])
    wait(1s)
    Net.close(bo.socket)
    ann.ask(["/bolt/c"])
    ann.socket.add(`{"path":"/bolt/cut-short"}`)
    Net.shutdown(ann.socket)
    expect ann.hear(2) == "2 invalid, waiting for 1"
    expect ann.hear() == "1 /bolt/c" and ann.hear() == "closed"
    expect purged() == "/bolt/a /bolt/b /bolt/c"
  })
}

test "a caller may be silent for as long as its purge takes" {
  with_daemon("--timeout 48h", scene: _ => {
    Exec.register("evict", Script { steps: [:sleep(24h)] }, ["/bolt/a"])
    var ann = Caller()
    ann.ask(["/bolt/a"])
    wait(24h)
    expect ann.hear() == "1 /bolt/a late"
  })
}

test "a caller that has finished sending hears every 30 s how many answers are to come" {
  with_daemon(scene: _ => {
    Exec.register("evict", Script { steps: [:sleep(55s)] }, ["/bolt/b"])
    var ann = Caller()
    ann.ask(["/bolt/a", "/bolt/b"])
    Net.shutdown(ann.socket)
    for expected in [
      "waiting for 2", "1 /bolt/a", "waiting for 1", "waiting for 1", "2 /bolt/b late", "closed",
    ] {
      expect ann.hear() == expected
    }
  })
}

test "a caller that stalls in the middle of a line is told why its connection ends" {
  with_daemon(scene: _ => {
    var ann = Caller()
    ann.ask(["/bolt/a"])
    ann.socket.add(`{"path":`)
    expect ann.hear() == "1 /bolt/a"
    expect ann.hear() == "a line took too long to arrive" and ann.hear() == "closed"
  })
}

test "a caller that stalls in the middle of a line still gets the receipt for a slow purge" {
  with_daemon(scene: _ => {
    Exec.register("evict", Script { steps: [:sleep(5m)] }, ["/bolt/a"])
    var ann = Caller()
    ann.ask(["/bolt/a"])
    ann.socket.add(`{"path":`)
    expect ann.hear() == "1 /bolt/a late"
    expect ann.hear() == "a line took too long to arrive" and ann.hear() == "closed"
  })
}

table Scrap | text: Str                | repeats: Size {
  request   | `{"path":"/bolt/b"}`     | 1
  half      | `{"path":`               | 1
  newline   | "\n"                     | 1
  http      | "GET / HTTP/1.1\r\n\r\n" | 1
  overlong  | "x"                      | 40_000
}

type Minutes = Int where 0 <= it <= 3
type Scraps = List<(Scrap, Minutes)> where it.size <= 6

test "nothing that a caller sends later costs it a receipt" (scraps: Scraps, is_done: Bool) {
  with_daemon("--timeout 1h", scene: _ => {
    Exec.register("evict", Script { steps: [:sleep(20m)] }, ["/bolt/a"])
    var ann = Caller()
    ann.ask(["/bolt/a"])
    for (scrap, minutes) in scraps {
      ann.socket.add(scrap.text.repeat(scrap.repeats))
      wait(minutes * 1m)
    }

    if is_done { Net.shutdown(ann.socket) }
    var heard = ann.hear()
    while not heard.starts_with("1 ") and heard != "closed" { heard = ann.hear() }
    expect heard == "1 /bolt/a late"
  })
}

test "a newcomer doesn't get the answers of a caller that has left" {
  with_daemon(scene: _ => {
    var ann = Caller(), bo = Caller()
    ann.ask(["/bolt/a/ann"])
    bo.ask(["/bolt/b", "/bolt/a/"])
    wait(1s)
    Net.close(bo.socket)
    wait(1s)
    var cy = Caller()
    cy.ask(["/bolt/c"])
    expect ann.hear() == "1 /bolt/a/" and cy.hear() == "1 /bolt/c"
    Net.shutdown(ann.socket)
    Net.shutdown(cy.socket)
    expect ann.hear() == "closed" and cy.hear() == "closed"
  })
}
