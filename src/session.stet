// One caller's connection. It may send any number of requests without waiting for their answers.
import json
import net
import sockets
import tasks
import server/listener { Connection, EndReason }
import ./condenser { OverQuota }
import ./customers { Denial }
import ./desk { Desk }
import ./input { Input, Line }
import ./jobs { Origin }
import ./names { Names }
import ./outboxes { Reply }
import ./output { Output, max_unread_bytes, read_limit }
import ./protocol { Ask, Closing, Message, Query, Refusal, Waiting }

// Between two writes, a session acts on at most this many lines, so neither direction starves.
const lines_per_turn = 64

const notice_interval = 30s
const stall_limit = 60s  // How long a caller that's owed nothing may stop in the middle of a line.

pub const options: listener.Options = listener.Options {
  // A purge can take any time, and a Unix socket always reports that its caller has gone.
  idle_timeout: forever,
  read_timeout: stall_limit,
  write_timeout: read_limit,
  files_per_connection: 0,

  // One line may merge the whole backlog, which mustn't be cut short however long it takes.
  limits: tasks.Limits { cpu: :per_slice(forever) },
}

// However the session ends, dropping this frees its outbox.
unique type Caller { id: Int } cleanup Desk.leave(id)

type Session {
  caller: Caller,
  user: u32,
  names: read Names,
  input: Input = Input(),
  owed: Int = 0,  // How many lines are waiting for an answer.
}
  claim every method { identical(@names, old @names) }

pub fn serve(edit connection: Connection, names: Names) {
  // Each request is checked against the user at the other end of this connection.
  claim before Sockets.peer_credentials(socket) { socket == (old connection).socket }
  claim before Desk.join(user) { is_peer(user) }
  claim before Desk.admit(origin, user, _, _) { is_peer(user) and has_joined_as(origin.caller) }

  // It gets its own answers, and leaves other callers' alone.
  claim before Desk.take_replies(caller) { has_joined_as(caller) }
  claim before Desk.collect(origin, _) { has_joined_as(origin.caller) }
  claim before Desk.refuse(caller, _) { has_joined_as(caller) }
  claim if succeeds {
    after Desk.join returned some(id) {
      every Desk.leave(caller) returned _ { caller == id }
    }
  }

  // The kernel says who is calling, so there's nothing for a caller to forge.
  :known(peer) = Sockets.peer_credentials(connection.socket) else fail EndReason.aborted
  user = u32(peer.user)

  // Anyone can connect, so a stranger mustn't get to hold a socket or any memory.
  id = Desk.join(user) else {
    reason = "user {user} isn't listed for any customer"
    connection.send_while_reading(Message.closing(Closing { reason }).line(), max_unread_bytes)
    connection.mark_idle()
    return Net.close(connection.socket)  // The listener would wait for as long as it kept sending.
  }

  var session = Session { caller: Caller { id }, user, names }
  loop {
    session.send_replies(edit connection)
    connection.mark_idle()
    connection.read_timeout = if session.owed > 0 { forever } else { stall_limit }
    session.handle_next_line(edit connection, has_arrived: false) catch :closed { break }
  }

  session.finish(edit connection)
}

spec fn is_peer(user: u32) -> Bool {
  last Sockets.peer_credentials returned :known(peer) and peer.user == user
}

spec fn has_joined_as(caller: Int) -> Bool { last Desk.join returned some(id) and id == caller }

// The caller has finished sending. Only a write shows whether it's still listening, and without one
// a caller that has gone would keep its place until its purge was over.
fn Session.finish(edit self, edit connection: Connection) {
  if @input.close(edit connection) is some(line) { @handle(line) }
  @send_replies(edit connection)

  caller = @caller.id
  var next_notice = Clock.monotonic()
  while @owed > 0 {
    if listener.is_draining() { fail EndReason.draining }
    if Clock.monotonic() >= next_notice {
      @send(edit connection, Message.waiting(Waiting { unanswered: @owed }).line())
      next_notice = Clock.monotonic() + notice_interval
    }

    // A shutdown doesn't end this wait, so it's short.
    _ = connection.wait_for(outboxes.replied(caller), 1s, () => Desk.has_replies(caller))
    @send_replies(edit connection)
  }
}

fn Session.send_replies(edit self, edit connection: Connection) {
  // Whatever it takes from the desk is sent once, unless the connection fails.
  claim before Session.send(sender, _, lines) {
    last Desk.take_replies returned replies and lines == lines_for(replies, sender.names)
  }

  claim if succeeds { Session.send.calls.size == Desk.take_replies.calls.size }
  claim if succeeds {
    last Desk.has_replies(caller) returned false and caller == @caller.id
  }

  while Desk.has_replies(@caller.id) {
    replies = Desk.take_replies(@caller.id)
    @owed -= replies.count(reply => reply is :answered(_) | :collected(_, _))
    @send(edit connection, lines_for(replies, @names))
  }
}

fn lines_for(replies: [Reply], names: Names) -> Text {
  replies.map(reply => reply.message(names).line()).join("")
}

// Writes the lines, and acts on the caller's own as they arrive, however slow it is to read. If
// there's no memory for the replies to those, they wait until the write is over.
fn Session.send(edit self, edit connection: Connection, lines: Str) {
  var sending = Output.begin(edit connection, lines)
  while Desk.has_room_for_replies(@caller.id) {
    sending.write_some(connection.socket)
    may_read = sending.room_for_input() > 0 and not listener.is_draining()
    taken = if may_read { @handle_arrived_lines(edit connection) } else { 0 }
    sending.count_input(taken)
    if not tasks.yield_now() { fail EndReason.aborted }
    if sending.is_sent() { return connection.mark_idle() }
    if taken == 0 {
      output.wait_for_room(connection.socket, or_input: may_read and not @input.has_ended)
    }
  }

  @input.hold_during(edit connection, held => sending.write_rest(edit held))
}

// Handles some of the lines that have arrived, without waiting. Returns how many bytes they had.
fn Session.handle_arrived_lines(edit self, edit connection: Connection) -> Int {
  var taken = 0
  for _ in 0..lines_per_turn {
    if not @input.has_line(edit connection) { break }
    buffered = connection.buffered_size()
    @handle_next_line(edit connection, has_arrived: true)
    taken += buffered - connection.buffered_size()
  }

  taken
}

// Returns early if it would have to wait for the line, and there's a reply to send.
fn Session.handle_next_line(edit self, edit connection: Connection, has_arrived: Bool) {
  caller = @caller.id
  replied = outboxes.replied(caller)
  next = @input.next(edit connection, has_arrived, replied, () => Desk.has_replies(caller))
  if next is some(line) { @handle(line) }
}

fn Session.handle(edit self, line: Line) {
  @submit(line) catch refusal { Desk.refuse(@caller.id, refusal) }
}

fn Session.submit(edit self, line: Line) fails Refusal {
  // The line is admitted as it was asked, or collects an answer, or is refused under its own
  // number.
  claim before Desk.admit(origin, _, path, deadline) {
    origin.line == line.number
      and last json.decode_strict<Ask>(decoded) returned ask
      and line.content is :whole(text)
      and decoded == text
      and last Clock.monotonic returned now
      and path == ask.path
      and deadline == (line.held_since else now) + Duration.from_ms(ask.within_ms)
  }

  claim Desk.admit.calls.size + Desk.collect.calls.size <= 1
  claim succeeds == (Desk.admit returned _ or Desk.collect returned _)
  claim if fails Refusal { line: refused, .. } { refused == line.number }
  claim identical(self, Session { ..old self, owed: old @owed + Int(succeeds) })

  query: Query = match line.content {
    :whole(text) => protocol.read_query(text)
    :too_long => :invalid("the line is too long")
    :unfinished => :invalid("the line doesn't end with a newline")
  }

  match take query {
    :purge(ask) => @ask(line.number, ask, line.held_since)
    :collect(name) => @collect(line.number, name)
    :invalid(reason) => fail Refusal { line: line.number, code: :invalid, reason }
  }

  @owed += 1
}

fn Session.ask(self, line: Int, ask: Ask, held_since: MonotonicTime?) fails Refusal {
  if not Desk.make_room_for_purge() { fail short_of_memory(line) }

  now = Clock.monotonic()
  deadline = (held_since else now) + Duration.from_ms(ask.within_ms)
  Desk.admit(Origin { caller: @caller.id, line }, @user, ask.path, deadline) catch e {
    fail match e {
      Denial(denial) => Refusal { line, code: :denied, reason: denial.reason }
      OverQuota(_) => Refusal {
        line,
        code: :busy,
        reason: "the customer has too many requests waiting",
      }
    }
  }
}

fn Session.collect(self, line: Int, name: Str) fails Refusal {
  // It's the same whatever the cause, so that nobody learns of other users' requests.
  unknown = Refusal { line, code: :unknown, reason: "this user has no such request" }
  number = @names.number_named(name) else fail unknown
  Desk.collect(Origin { caller: @caller.id, line }, number) catch e {
    fail match e {
      :unknown => unknown
      :short_of_memory => short_of_memory(line)
    }
  }
}

fn short_of_memory(line: Int) -> Refusal {
  Refusal { line, code: :busy, reason: "the daemon is short of memory" }
}

pub fn say_goodbye(socket: net.Conn, ending: EndReason) {
  reason = match ending {
    :full => "the daemon has too many callers"
    :draining => "the daemon is stopping"
    :idle => "a line took too long to arrive"
    :too_long | :stopped(_) | :closed | :aborted => return
  }

  _ = Net.write(socket, Message.closing(Closing { reason }).line())
}
