// What the scenes use to talk to the daemon.
import exec { Script }
import json
import net
import sockets
import streams
import tasks
import server/scenarios { main_host, wait }
import ../protocol { Message }
import ./machine { next_runs, purged }

with scenarios

pub type Caller {
  pub socket: net.Conn,
  lines: streams.LineReader = streams.LineReader.new(1 << 16),
}

pub fn Caller.new() -> Caller {
  Caller { socket: main_host().run_function(() => net.connect_at("purge.sock")) }
}

// Everything in a scene runs as root, so this has the kernel name another user as the caller.
pub fn Caller.of_user(user: Int) -> Caller {
  Sockets.peer_credentials.answer_next(:known(sockets.Credentials { process: 1, user, group: 0 }))
  caller = Caller()
  wait(1s)
  caller
}

pub fn Caller.ask(self, paths: [Str], within: Duration = 1m) {
  asks = paths.map(path => json.object().put("path", path).put("within_ms", within.ms()).finish())
  @socket.add(asks.join("\n") + "\n")
}

pub fn Caller.collect(self, names: [Text]) {
  @socket.add(names.map(name => json.object().put("request", name).finish() + "\n").join(""))
}

pub fn Caller.next(edit self) -> Message? {
  if not tasks.limit_waits(1h, () => @socket.next_line(edit @lines)) { return none }
  json.decode<Message>(@lines.line())
}

// Reads this many messages, and sums each one up.
pub fn Caller.hear(edit self, count: Size = 1) -> Text {
  var heard = List<Text>()
  for _ in 0..count {
    heard.push(match @next() else return "closed" {
      :accepted(accepted) => "{accepted.line} accepted"
      :receipt(receipt) =>
        "{receipt.line} {receipt.purged}{if receipt.late { " late" } else { "" }}"
      :failed(failure) => "{failure.line} failed: {failure.reason}"
      :refused(refusal) => "{refusal.line} {refusal.code}"
      :waiting(waiting) => "waiting for {waiting.unanswered}"
      :closing(closing) => copy closing.reason
    })
  }

  heard.sorted().join(", ")
}

// Asks for the paths, and returns their requests' names.
pub fn hand_over(paths: [Str], within: Duration = 1m) -> List<Text> {
  var caller = Caller()
  caller.ask(paths, within)
  List.filled_by(paths.size, at => {
    some(:accepted(accepted)) = caller.next() else panic("it wasn't accepted")
    expect (accepted.line, accepted.path) == (at + 1, paths[at])
    copy accepted.request
  })
}

// Hands over /acme/hold, and waits for its run to start. It ends by itself after 30 s.
pub fn hold() {
  next_runs([Script { steps: [:sleep(30s)] }])
  _ = hand_over(["/acme/hold"], within: 0s)
  scenarios.wait_for(5s, () => purged().ends_with("/acme/hold"))
}

// Collects the answers on one connection, and sums them up.
pub fn collect(names: [Text]) -> Text {
  var caller = Caller()
  caller.collect(names)
  caller.hear(names.size)
}

pub fn answer_to(name: Text, user: Int = 0) -> Message {
  var caller = Caller.of_user(user)
  caller.collect([name])
  caller.next() else panic("there's no answer")
}

pub fn messages_in(output: Str) -> List<Message> {
  output.lines().map(line => json.decode<Message>(line))
}

pub fn names_accepted_in(output: Str) -> List<Text> {
  messages_in(output).map(message => {
    :accepted(accepted) = message else panic("the client printed {message.line()}")
    copy accepted.request
  })
}

pub fn number_in(name: Str) -> Int { name.cut('-').1?.to_int() else panic("{name} isn't a name") }
