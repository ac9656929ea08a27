// Asks a running daemon for purges, and waits for the answers.
import error
import io
import json
import net
import streams
import tasks
import ./protocol { Ask, Message }

// Prints each receipt, and explains each path that gets none. Returns true if they all got one.
pub fn purge(socket: Path, asks: [Ask]) -> Bool {
  daemon = net.connect_at(socket)
  var unanswered = Set.of(List.filled_by(asks.size, at => at + 1)), receipts = 0
  _ = tasks.all(
    () => each_message(daemon, message => match message {
      :receipt(receipt) => {
        cross_off(edit unanswered, receipt.line)
        io.write_stdout(message.line())
        receipts += 1
      }
      :failed(failure) => {
        cross_off(edit unanswered, failure.line)
        complain("{failure.path}: run {failure.run} failed: {failure.reason}")
      }
      :refused(refusal) => {
        cross_off(edit unanswered, refusal.line)
        complain("{asks[refusal.line - 1].path}: refused: {refusal.reason}")
      }
      :accepted(_) | :waiting(_) => {}
      :closing(closing) => complain(closing.reason)
    }),
    () => send(daemon, asks),
  ) catch e {
    complain("{e}")
  }

  for line in unanswered.keys().sorted() { complain("{asks[line - 1].path}: no answer") }
  receipts == asks.size
}

fn cross_off(edit unanswered: Set<Int>, line: Int) {
  error.check(unanswered.swap_remove(line), "the daemon answered line {line}, which wasn't waiting")
}

fn send(daemon: net.Conn, asks: [Ask]) {
  // If the daemon has hung up, the reader says why, and which paths that leaves unanswered.
  daemon.add(asks.map(ask => json.encode(ask) + "\n").join("")) catch _ {}
  Net.shutdown(daemon)
}

fn each_message<E>(daemon: net.Conn, handle: fn(Message) fails E) {
  var lines = streams.LineReader.new(protocol.max_line_bytes)
  while daemon.next_line(edit lines) { handle(json.decode<Message>(lines.line())) }
}

fn complain(problem: Str) { io.print_error("condenser: {problem}") }
