// One caller's connection. It may send any number of requests without waiting for their answers.
import json
import net
import sockets
import tasks
import server/listener { Connection, EndReason }
import ./condenser { OverQuota }
import ./customers { Denial }
import ./desk { Desk, Reply }
import ./jobs { Origin }
import ./names { Names }
import ./protocol { Acceptance, Ask, Closing, Collect, Message, Refusal, Waiting }

// A caller may write this much before it reads anything, and neither side waits for the other.
const max_unread_bytes = 64 << 20
const notice_interval = 30s
const stall_limit = 60s  // How long a caller that's owed nothing may stop in the middle of a line.

pub const options: listener.Options = listener.Options {
  // A purge can take any time, and a Unix socket always reports that its caller has gone.
  idle_timeout: forever,
  read_timeout: stall_limit,
  files_per_connection: 0,

  // One line may merge the whole backlog, which mustn't be cut short however long it takes.
  limits: tasks.Limits { cpu: :per_slice(forever) },
}

// However the session ends, dropping this frees its outbox.
unique type Caller { id: Int } cleanup Desk.leave(id)

type Session {
  caller: Caller,
  user: u32,
  lines_read: Int = 0,
  owed: Int = 0,
  is_dropping_line: Bool = false,  // The next input is the rest of a line that was too long.
}

pub fn serve(edit connection: Connection, names: Names) {
  // Each request is checked against the user at the other end of this connection.
  claim before Sockets.peer_credentials(socket) { socket == (old connection).socket }
  claim before Desk.join(user) { is_peer(user) }
  claim before Desk.admit(origin, user, _, _) { is_peer(user) and has_joined_as(origin.caller) }

  // It gets its own answers, and leaves other callers' alone.
  claim before Desk.take_answers(caller) { has_joined_as(caller) }
  claim before Desk.collect(origin, _) { has_joined_as(origin.caller) }
  claim if succeeds {
    after Desk.join returned some(id) {
      every Desk.leave(caller) returned _ { caller == id }
    }
  }

  // The kernel says who is calling, so there's nothing for a caller to forge.
  :known(peer) = Sockets.peer_credentials(connection.socket) else fail EndReason.aborted
  user = u32(peer.user)

  // Anyone can connect, so a stranger mustn't get to hold a socket or any memory.
  id = Desk.join(user) else {
    reason = "user {user} isn't listed for any customer"
    send(edit connection, Message.closing(Closing { reason }).line())
    return Net.close(connection.socket)  // The listener would wait for as long as it kept sending.
  }

  var session = Session { caller: Caller { id }, user }
  loop {
    session.send_answers(edit connection, names)
    session.read_request(edit connection, names) catch :closed { break }
  }

  session.finish(edit connection, names)
}

spec fn is_peer(user: u32) -> Bool {
  last Sockets.peer_credentials returned :known(peer) and peer.user == user
}

spec fn has_joined_as(caller: Int) -> Bool { last Desk.join returned some(id) and id == caller }

// The caller has finished sending. Only a write shows whether it's still listening, and without one
// a caller that has gone would keep its place until its purge was over.
fn Session.finish(edit self, edit connection: Connection, names: Names) {
  if connection.buffered_size() > 0 and not @is_dropping_line {
    @refuse_unread_line(edit connection, "the line doesn't end with a newline")
  }

  caller = @caller.id
  var next_notice = Clock.monotonic()
  while @owed > 0 {
    if listener.is_draining() { fail EndReason.draining }
    if Clock.monotonic() >= next_notice {
      send(edit connection, Message.waiting(Waiting { unanswered: @owed }).line())
      next_notice = Clock.monotonic() + notice_interval
    }

    // A shutdown doesn't end this wait, so it's short.
    _ = connection.wait_for(desk.answered(caller), 1s, () => Desk.has_answers(caller))
    @send_answers(edit connection, names)
  }
}

fn Session.send_answers(edit self, edit connection: Connection, names: Names) {
  // Whatever it takes from the desk is sent once, unless the connection fails.
  claim before send(_, lines) {
    last Desk.take_answers returned answers and lines == lines_for(answers, names)
  }

  claim if succeeds { send.calls.size == Desk.take_answers.calls.size }
  claim if succeeds {
    last Desk.has_answers(caller) returned false and caller == @caller.id
  }

  while Desk.has_answers(@caller.id) {
    answers = Desk.take_answers(@caller.id)
    @owed -= answers.count(reply => reply is not :accepted(_, _, _))
    send(edit connection, lines_for(answers, names))
  }
}

fn lines_for(replies: [Reply], names: Names) -> Text {
  replies.map(reply => message_for(reply, names).line()).join("")
}

fn message_for(reply: Reply, names: Names) -> Message {
  match reply {
    :accepted(origin, number, path) =>
      :accepted(Acceptance { line: origin.line, path, request: names.name(number) })
    :answered(answer) => protocol.message_for(answer, names)
    :collected(origin, kept) => protocol.message_for_kept(kept, origin.line, names)
  }
}

// Handles the next line, or returns early if there's an answer to send.
fn Session.read_request(edit self, edit connection: Connection, names: Names) {
  caller = @caller.id
  connection.mark_idle()
  connection.read_timeout = if @owed > 0 { forever } else { stall_limit }
  arrived = connection.read_line_or(
    protocol.max_line_bytes,
    desk.answered(caller),
    () => Desk.has_answers(caller),
  ) catch :too_long {
    if not @is_dropping_line { @refuse_unread_line(edit connection, "the line is too long") }

    // It's dropped a piece at a time. `skip_line` would hold back answers until the line ended, and
    // lose them if it never did.
    @is_dropping_line = true
    return connection.skip(protocol.max_line_bytes)
  }

  line = arrived else return
  if @is_dropping_line {
    @is_dropping_line = false
    return
  }

  @lines_read += 1
  @submit(line, names) catch refusal { send(edit connection, Message.refused(refusal).line()) }
}

fn Session.refuse_unread_line(edit self, edit connection: Connection, reason: Str) {
  @lines_read += 1
  send(
    edit connection,
    Message.refused(Refusal { line: @lines_read, code: :invalid, reason }).line(),
  )
}

fn Session.submit(edit self, text: [u8], names: Names) fails Refusal {
  // The line is admitted as it was asked, or collects an answer, or is refused under its own
  // number.
  claim before Desk.admit(origin, _, path, deadline) {
    origin.line == old @lines_read
      and last json.decode_strict<Ask>(decoded) returned ask
      and decoded == text
      and last Clock.monotonic returned now
      and (path, deadline) == (ask.path, now + Duration.from_ms(ask.within_ms))
  }

  claim Desk.admit.calls.size + Desk.collect.calls.size <= 1
  claim succeeds == (Desk.admit returned _ or Desk.collect returned _)
  claim if fails Refusal { line: refused, .. } { refused == old @lines_read }
  claim identical(self, Session { ..old self, owed: old @owed + Int(succeeds) })

  line = @lines_read
  ask = json.decode_strict<Ask>(text) catch _ {
    wanted = json.decode_strict<Collect>(text) catch _ {
      fail Refusal { line, code: :invalid, reason: protocol.fault_in(text) }
    }

    return @collect(wanted.request, names)
  }

  if not Desk.make_room() { fail short_of_memory(line) }

  deadline = Clock.monotonic() + Duration.from_ms(ask.within_ms)
  Desk.admit(Origin { caller: @caller.id, line }, @user, ask.path, deadline) catch e {
    fail match e {
      Denial(denial) => Refusal { line, code: :denied, reason: denial.reason }
      OverQuota(_) => Refusal {
        line,
        code: :busy,
        reason: "the customer has too many requests waiting",
      }
    }
  }

  @owed += 1
}

fn Session.collect(edit self, name: Str, names: Names) fails Refusal {
  line = @lines_read

  // It's the same whatever the cause, so that nobody learns of other users' requests.
  unknown = Refusal { line, code: :unknown, reason: "this user has no such request" }
  number = names.number_named(name) else fail unknown
  Desk.collect(Origin { caller: @caller.id, line }, number) catch e {
    fail match e {
      :unknown => unknown
      :short_of_memory => short_of_memory(line)
    }
  }

  @owed += 1
}

fn short_of_memory(line: Int) -> Refusal {
  Refusal { line, code: :busy, reason: "the daemon is short of memory" }
}

fn send(edit connection: Connection, lines: Str) {
  connection.send_while_reading(lines, max_unread_bytes)
  connection.mark_idle()
}

pub fn say_goodbye(socket: net.Conn, ending: EndReason) {
  reason = match ending {
    :full => "the daemon has too many callers"
    :draining => "the daemon is stopping"
    :idle => "a line took too long to arrive"
    :too_long | :stopped(_) | :closed | :aborted => return
  }

  _ = Net.write(socket, Message.closing(Closing { reason }).line())
}
