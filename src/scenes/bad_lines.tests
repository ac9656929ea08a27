// Lines that are refused as invalid.
import json
import server/scenarios
import ../protocol
import ./callers { Caller, hand_over }
import ./machine { purged, start_saving, with_daemon, with_machine }

with scenarios

test "a bad request is refused, and the connection carries on" {
  with_daemon(scene: _ => {
    var ann = Caller()
    ann.socket.add("hello\n")
    ann.ask(["/acme/../bolt/", "/acme/hosted/cove/a", "/acme/", "/nobody/a", "/bolt/a"])
    expect ann.hear(6) == "1 invalid, 2 invalid, 3 denied, 4 denied, 5 denied, 6 /bolt/a"
    expect purged() == "/bolt/a"

    ann.ask(["/bolt/b", "/bolt/" + "x".repeat(40_000), "/bolt/c"])
    expect ann.hear(3) == "7 /bolt/b, 8 invalid, 9 /bolt/c"

    ann.socket.add("x".repeat(40_000))
    Net.shutdown(ann.socket)
    expect ann.hear() == "10 invalid" and ann.hear() == "closed"
  })
}

// Sends the text as a connection's tenth line, and returns why it's invalid.
fn reason_for_tenth_line(text: Str) -> Text {
  var ann = Caller()
  ann.socket.add("\n".repeat(9) + text + "\n")
  _ = ann.hear(9)
  some(:refused(refusal)) = ann.next() else panic("it wasn't refused")
  expect refusal.line == 10 and refusal.code is :invalid
  copy refusal.reason
}

test "a refusal says which field is wrong, and how" {
  with_daemon(scene: _ => {
    for (line, reason) in [
      (`{"path":5}`, `"path": must be a string`),
      (`{"request":5}`, `"request": must be a string`),
      (`{"request":null}`, `"request": must be a string`),
      (`{"path":"/acme/x","id":1}`, `the field "id" isn't allowed here`),
    ] {
      expect reason_for_tenth_line(line) == reason
    }
  })
}

type Field = path | within_ms | request | id | paths

table Value | text: Str {
  target    | `"/acme/x"`
  number    | "5"
  null      | "null"
  list      | `["/acme/x"]`
  half_pair | `"/acme/\ud800"`
}

type Fields = List<(Field, Value)> where it.size <= 3

// Everything that could truly be said against a line with these fields. A reason has to say one.
fn faults_of(fields: [(Field, Value)]) -> List<Text> {
  names = fields.map(field => field.0)
  var faults = List<Text>()
  for (name, value) in fields {
    quoted = json.quote(name.name)
    if name is :id | :paths { faults.push("the field {quoted} isn't allowed") }
    if names.count(other => other == name) > 1 { faults.push("{quoted}: appears twice") }
    if name is not :request and names.has(:request) { faults.push("can't have any other field") }
    if value is :half_pair { faults.push("has half of a surrogate pair") }
    match (name, value) {
      (:path | :within_ms, :null) => faults.push("{quoted}: is null")
      (:path | :request, :number | :null | :list) => faults.push("{quoted}: must be a string")
      (:within_ms, :target | :list | :half_pair) => faults.push("{quoted}: must be a whole number")
      else => {}
    }
  }

  if not names.has(:path) and not names.has(:request) { faults.push(`"path": is needed`) }
  faults
}

test "the reason for an invalid line is true of it, and names no other line" (fields: Fields) {
  faults = faults_of(fields)
  if faults.is_empty() { return }
  members = fields.map(((name, value)) => "{json.quote(name.name)}:{value.text}")
  with_daemon(scene: _ => {
    reason = reason_for_tenth_line("\{{members.join(",")}}")
    expect faults.any(fault => reason.contains(fault)) and not reason.contains("line 1")
  })
}

test "a path is refused if the command would be given other bytes for it" {
  with_daemon(scene: _ => {
    var ann = Caller()
    ann.ask(["/bolt/\u{10feff}", "/bolt/caf\u{10fec3}\u{10fea9}", "/bolt/café"])
    expect ann.hear(3) == "1 invalid, 2 invalid, 3 /bolt/café"
  })
}

test "an overlong line that never ends doesn't cost a caller its earlier receipts" {
  with_daemon(scene: _ => {
    var ann = Caller()
    ann.ask(["/bolt/a"])
    ann.socket.add("x".repeat(100_000))
    expect ann.hear() == "2 invalid"
    if each(false, true) {
      Net.shutdown(ann.socket)
      expect ann.hear() == "waiting for 1"
    }

    expect ann.hear() == "1 /bolt/a"
  })
}

test "no part of an overlong line passes for a request" {
  request = `{"path":"/bolt/a"}`
  limit = protocol.max_line_bytes
  size = each(limit, limit + 1, limit + request.size, 3 * limit + request.size)
  with_daemon(scene: _ => {
    var ann = Caller()
    ann.socket.add(request.pad_start(size) + "\n")
    ann.ask(["/bolt/b"])
    expect ann.hear(2)
      == if size == limit { "1 /bolt/a, 2 /bolt/b" } else { "1 invalid, 2 /bolt/b" }
  })
}

test "a line may end in a carriage return, which doesn't count towards its length" {
  request = `{"path":"/acme/a"}`
  lines: List<Text> = [request, request.pad_start(32_768), request.pad_start(32_769), "[]", request]
  with_daemon(scene: _ => {
    var ann = Caller()
    ann.socket.add(lines.join("\r\n") + "\r\n")
    for (line, reason) in [(3, "the line is too long"), (4, "must be an object")] {
      expect ann.next() is some(:refused(refusal))
        and refusal.code is :invalid
        and (refusal.line, refusal.reason) == (line, reason)
    }

    expect ann.hear(3) == "1 /acme/a, 2 /acme/a, 5 /acme/a"
  })
}

test "a connection that begins with an HTTP request is closed, and purges nothing" {
  with_daemon(scene: _ => {
    var browser = Caller(), ann = Caller()
    browser.socket.add("POST / HTTP/1.1\r\nHost: x\r\n\r\n" + `{"path":"/acme/a"}` + "\n")
    expect browser.hear() == "closed"
    ann.ask(["/acme/b"])
    expect ann.hear() == "1 /acme/b" and purged() == "/acme/b"
  })
}

test "a line that collects has no other field" {
  other = each(`"path":"/acme/a"`, `"within_ms":5`, `"x":null`)
  with_machine(scene: () => {
    _ = start_saving()
    name = hand_over(["/acme/a"])[0]
    var ann = Caller()
    ann.socket.add("\{\"request\":\"{name}\",{other}}\n")
    expect ann.next() is some(:refused(refusal))
      and refusal.code is :invalid
      and refusal.reason.contains("any other field")
  })
}
