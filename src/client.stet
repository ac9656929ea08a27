// Asks a running daemon for purges, or for the answers to earlier ones.
import error
import io
import json
import net
import streams
import tasks
import ./protocol { Ask, Collect, Message }

// Prints each receipt, and explains each path that gets none. Returns true if they all got one.
// If it's detached, then `accepted` takes the place of a receipt.
pub fn purge(socket: Path, asks: [Ask], is_detached: Bool) -> Bool {
  lines = asks.map(ask => json.encode(ask))
  exchange(socket, lines, Tally(asks.map(ask => ask.path), is_detached))
}

// Prints each receipt, and explains each name that gets none. Returns true if they all got one.
pub fn collect(socket: Path, names: [Text]) -> Bool {
  lines = names.map(request => json.encode(Collect { request }))
  exchange(socket, lines, Tally(names, is_detached: false))
}

// What has become of the lines that were sent.
type Tally {
  subjects: List<Text>,  // What a complaint calls each line.
  is_detached: Bool,
  unanswered: Set<Int>,
  accepted: Map<Int, Text> = Map(),  // The names of the lines' requests.
  printed: Int = 0,
}

fn Tally.new(take subjects: List<Text>, is_detached: Bool) -> Tally {
  unanswered = Set.of(List.filled_by(subjects.size, at => at + 1))
  Tally { subjects, is_detached, unanswered }
}

fn exchange(socket: Path, lines: [Text], take tally: Tally) -> Bool {
  daemon = net.connect_at(socket)
  is_detached = tally.is_detached
  _ = tasks.all(() => tally.hear_from(daemon), () => send(daemon, lines, is_detached)) catch e {
    complain("{e}")
  }

  for line in tally.unanswered.keys().sorted() {
    name = tally.accepted.get(line).map(request => " yet for request {request}") else ""
    complain("{tally.subjects[line - 1]}: no answer{name}")
  }

  tally.printed == lines.size
}

fn send(daemon: net.Conn, lines: [Text], is_detached: Bool) {
  // If the daemon has hung up, the reader says why, and which paths that leaves unanswered.
  daemon.add(lines.join("\n") + "\n") catch _ {}

  // The daemon is slow to notice that a caller has left if it had finished sending before.
  if not is_detached { Net.shutdown(daemon) }
}

fn Tally.hear_from(edit self, daemon: net.Conn) {
  var lines = streams.LineReader.new(protocol.max_line_bytes)
  while not (@is_detached and @unanswered.is_empty()) and daemon.next_line(edit lines) {
    @hear(json.decode<Message>(lines.line()))
  }
}

fn Tally.hear(edit self, message: Message) {
  match message {
    :accepted(acceptance) => {
      @accepted[acceptance.line] = acceptance.request
      if @is_detached { @print(acceptance.line, message) }
    }
    :receipt(receipt) => if not @has_handed_over(receipt.line) { @print(receipt.line, message) }
    :failed(failure) => if not @has_handed_over(failure.line) {
      @explain(failure.line, "run {failure.run} failed: {failure.reason}")
    }
    :refused(refusal) => @explain(refusal.line, "refused: {refusal.reason}")
    :waiting(_) => {}
    :closing(closing) => complain(closing.reason)
  }
}

// One line's answer may come before another is accepted.
fn Tally.has_handed_over(self, line: Int) -> Bool { @is_detached and @accepted.has(line) }

fn Tally.print(edit self, line: Int, message: Message) {
  @cross_off(line)
  io.write_stdout(message.line())
  @printed += 1
}

fn Tally.explain(edit self, line: Int, problem: Str) {
  @cross_off(line)
  complain("{@subjects[line - 1]}: {problem}")
}

fn Tally.cross_off(edit self, line: Int) {
  error.check(
    @unanswered.swap_remove(line),
    "the daemon answered line {line}, which wasn't waiting",
  )
}

fn complain(problem: Str) { io.print_error("condenser: {problem}") }
