import ./answers { Outcome }
import ./condenser { Condenser, Report, Retries }
import ./jobs { Origin }
import ./samples { at }

// Runs a folder's purge for a file that's due at 10 s, and the file's own if that fails. Returns
// what its caller is told.
fn told(outcome: Outcome, ended_at: Int) -> Text {
  var state = Condenser(samples.customers(), Retries { tries: 1, pause: 0s })
  state.admit(Origin { caller: 1, line: 7 }, user: 0, path: "/bolt/a", deadline: at(10))
  state.admit(Origin { caller: 2, line: 1 }, user: 0, path: "/bolt/", deadline: at(99))
  _ = state.begin_run()
  report = Report {
    outcome,
    began: Moment.epoch(),
    ended: Moment.epoch() + 2s,
    ended_at: at(ended_at),
  }

  var deliveries = state.end_run(report, epoch: at(5)).deliveries
  state.resume(at(ended_at))
  if state.begin_run() is not none { deliveries.append(state.end_run(report, at(5)).deliveries) }
  delivery = deliveries.first_where(each => each.answer.number == 1) else panic("lost")
  message_for(delivery.answer, delivery.origin.line, Names { first: "ab" }).line()
}

test "a receipt names the run and what it purged" {
  expect told(:purged, 10)
    == `{"type":"receipt","line":7,"path":"/bolt/a","request":"ab-1","run":"ab-3","purged":"/bolt/",`
      + `"began":"1970-01-01T00:00:00.000Z","ended":"1970-01-01T00:00:02.000Z","late":false}`
      + "\n"
}

test "a receipt admits to a missed deadline" { expect told(:purged, 11).contains(`"late":true`) }

test "a run that failed gives no receipt" {
  expect told(:failed("it timed out"), 1)
    == `{"type":"failed","line":7,"path":"/bolt/a","run":"ab-4","reason":"it timed out"}` + "\n"
}

test "a request has a plain path, and may have a deadline" {
  expect json.decode_strict<Ask>(`{"path":"/a/"}`) == Ask { path: "/a/", within_ms: 60_000 }
  expect json.decode_strict<Ask>(`{"path":"/a","within_ms":0}`) == Ask { path: "/a", within_ms: 0 }
  for line in [
    `{"path":"/a/../b"}`,
    `{"path":"/a","within_ms":-1}`,
    `{"path":"/a","within":1}`,
    "",
  ] {
    expect json.decode_strict<Ask>(line) fails _
  }
}

test "a message takes one line and reads back the same, whatever text it holds" (text: Text) {
  message = Message.failed(Failure { line: 1, path: text, run: "ab-2", reason: "one\n{text}\r\n" })
  expect message.line().count("\n") == 1 and message.line().ends_with("}\n")
  expect json.decode<Message>(message.line()) == message
}
