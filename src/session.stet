// One caller's connection. It may send any number of requests without waiting for their answers.
import json
import net
import sockets
import tasks
import server/listener { Connection, EndReason }
import ./condenser { OverQuota }
import ./customers { Denial }
import ./desk { Desk }
import ./jobs { Origin }
import ./names { Names }
import ./outboxes { Reply }
import ./protocol { Ask, Closing, Message, Refusal, Waiting }

// A caller may write this much, and take this long, before it reads anything. Its lines are acted
// on meanwhile, and neither side waits for the other.
const max_unread_bytes = 64 << 20
const read_limit = 60s

// Between two writes, a session acts on at most this many lines, so neither direction starves.
const lines_per_turn = 64

const notice_interval = 30s
const stall_limit = 60s  // How long a caller that's owed nothing may stop in the middle of a line.

pub const options: listener.Options = listener.Options {
  // A purge can take any time, and a Unix socket always reports that its caller has gone.
  idle_timeout: forever,
  read_timeout: stall_limit,
  write_timeout: read_limit,
  files_per_connection: 0,

  // One line may merge the whole backlog, which mustn't be cut short however long it takes.
  limits: tasks.Limits { cpu: :per_slice(forever) },
}

// However the session ends, dropping this frees its outbox.
unique type Caller { id: Int } cleanup Desk.leave(id)

type Session {
  caller: Caller,
  user: u32,
  names: read Names,
  lines_read: Int = 0,
  owed: Int = 0,
  is_dropping_line: Bool = false,  // The next input is the rest of a line that was too long.
  has_input_ended: Bool = false,
  held: Deque<HeldLines> = Deque(),
}

// Lines that had to wait because memory was short. None of them arrived before `since`.
data HeldLines { count: Int, since: MonotonicTime }

pub fn serve(edit connection: Connection, names: Names) {
  // Each request is checked against the user at the other end of this connection.
  claim before Sockets.peer_credentials(socket) { socket == (old connection).socket }
  claim before Desk.join(user) { is_peer(user) }
  claim before Desk.admit(origin, user, _, _) { is_peer(user) and has_joined_as(origin.caller) }

  // It gets its own answers, and leaves other callers' alone.
  claim before Desk.take_replies(caller) { has_joined_as(caller) }
  claim before Desk.collect(origin, _) { has_joined_as(origin.caller) }
  claim before Desk.refuse(caller, _) { has_joined_as(caller) }
  claim if succeeds {
    after Desk.join returned some(id) {
      every Desk.leave(caller) returned _ { caller == id }
    }
  }

  // The kernel says who is calling, so there's nothing for a caller to forge.
  :known(peer) = Sockets.peer_credentials(connection.socket) else fail EndReason.aborted
  user = u32(peer.user)

  // Anyone can connect, so a stranger mustn't get to hold a socket or any memory.
  id = Desk.join(user) else {
    reason = "user {user} isn't listed for any customer"
    connection.send_while_reading(Message.closing(Closing { reason }).line(), max_unread_bytes)
    connection.mark_idle()
    return Net.close(connection.socket)  // The listener would wait for as long as it kept sending.
  }

  var session = Session { caller: Caller { id }, user, names }
  loop {
    session.send_replies(edit connection)
    session.read_request(edit connection) catch :closed { break }
  }

  session.finish(edit connection)
}

spec fn is_peer(user: u32) -> Bool {
  last Sockets.peer_credentials returned :known(peer) and peer.user == user
}

spec fn has_joined_as(caller: Int) -> Bool { last Desk.join returned some(id) and id == caller }

// The caller has finished sending. Only a write shows whether it's still listening, and without one
// a caller that has gone would keep its place until its purge was over.
fn Session.finish(edit self, edit connection: Connection) {
  if connection.buffered_size() > 0 and not @is_dropping_line {
    @refuse_unread_line("the line doesn't end with a newline")
  }

  connection.skip(connection.buffered_size())
  @has_input_ended = true
  @send_replies(edit connection)

  caller = @caller.id
  var next_notice = Clock.monotonic()
  while @owed > 0 {
    if listener.is_draining() { fail EndReason.draining }
    if Clock.monotonic() >= next_notice {
      @send(edit connection, Message.waiting(Waiting { unanswered: @owed }).line())
      next_notice = Clock.monotonic() + notice_interval
    }

    // A shutdown doesn't end this wait, so it's short.
    _ = connection.wait_for(outboxes.replied(caller), 1s, () => Desk.has_replies(caller))
    @send_replies(edit connection)
  }
}

fn Session.send_replies(edit self, edit connection: Connection) {
  // Whatever it takes from the desk is sent once, unless the connection fails.
  claim before Session.send(sender, _, lines) {
    last Desk.take_replies returned replies and lines == lines_for(replies, sender.names)
  }

  claim if succeeds { Session.send.calls.size == Desk.take_replies.calls.size }
  claim if succeeds {
    last Desk.has_replies(caller) returned false and caller == @caller.id
  }

  while Desk.has_replies(@caller.id) {
    replies = Desk.take_replies(@caller.id)
    @owed -= replies.count(reply => reply is :answered(_) | :collected(_, _))
    @send(edit connection, lines_for(replies, @names))
  }
}

fn lines_for(replies: [Reply], names: Names) -> Text {
  replies.map(reply => reply.message(names).line()).join("")
}

// Writes the lines, and acts on the caller's own as they arrive, however slow it is to read.
fn Session.send(edit self, edit connection: Connection, lines: Str) {
  // The listener doesn't see the writes below, so this tells it that a shutdown should wait.
  connection.send("")
  var unsent = lines.bytes, read_by = Clock.monotonic() + read_limit, unread_bytes = 0
  while Desk.has_room_for_replies(@caller.id) {
    :sent(count) = Net.write_some(connection.socket, unsent) else fail EndReason.aborted
    unsent = unsent[count..]
    if count > 0 {
      read_by = Clock.monotonic() + read_limit
      unread_bytes = 0
    } else if Clock.monotonic() >= read_by {
      fail EndReason.aborted
    }

    may_read = unread_bytes < max_unread_bytes and not listener.is_draining()
    taken = if may_read { @read_arrived_lines(edit connection) } else { 0 }
    unread_bytes += taken
    if not tasks.yield_now() { fail EndReason.aborted }
    if unsent.is_empty() { return connection.mark_idle() }
    if taken == 0 {
      wait_on(connection.socket, for_input: may_read and not @has_input_ended)
    }
  }

  @send_holding_lines(edit connection, unsent, max(max_unread_bytes - unread_bytes, 0))
}

// Waits for room to write. The system only reports that once the caller has read most of what it
// was sent, so the wait is short.
fn wait_on(socket: net.ConnId, for_input: Bool) {
  to_read: List<net.ConnId> = if for_input { [socket] } else { [] }
  _ = tasks.limit_waits(1s, () => Net.wait_for_any(to_read, [socket]))
}

// There's no memory for more replies, so the lines that arrive meanwhile only go into the buffer.
fn Session.send_holding_lines(edit self, edit connection: Connection, unsent: [u8], room: Size) {
  since = Clock.monotonic()
  counted = if @held.is_empty() { 0 } else { connection.buffered_size() }
  connection.send_while_reading(unsent, room)
  connection.mark_idle()
  count = connection.buffered()[counted..].count(byte => byte == '\n')
  if count > 0 { @held.push_back(HeldLines { count, since }) }
}

// Handles some of the lines that have arrived, without waiting. Returns how many bytes they had.
fn Session.read_arrived_lines(edit self, edit connection: Connection) -> Int {
  var taken = 0
  for _ in 0..lines_per_turn {
    if not @has_line(edit connection) { break }
    buffered = connection.buffered_size()
    match connection.read_line(protocol.max_line_bytes) catch :too_long { none } {
      some(line) => @handle(line)
      none => @drop_long_line(edit connection)
    }

    taken += buffered - connection.buffered_size()
  }

  taken
}

// Says whether a whole line has arrived, or enough of one to show that it's too long.
fn Session.has_line(edit self, edit connection: Connection) -> Bool {
  longest = protocol.max_line_bytes + "\r\n".size
  while connection.buffered_size() < longest and not connection.buffered().has('\n') {
    if @has_input_ended or net.read_would_block(connection.socket) { return false }
    connection.fill_buffer() catch :closed { @has_input_ended = true }
  }

  true
}

// Handles the next line, or returns early if there's an answer to send.
fn Session.read_request(edit self, edit connection: Connection) {
  caller = @caller.id
  connection.mark_idle()
  connection.read_timeout = if @owed > 0 { forever } else { stall_limit }
  arrived = connection.read_line_or(
    protocol.max_line_bytes,
    outboxes.replied(caller),
    () => Desk.has_replies(caller),
  ) catch :too_long {
    return @drop_long_line(edit connection)
  }

  if arrived is some(line) { @handle(line) }
}

// It's dropped a piece at a time. `skip_line` would hold back answers until the line ended, and
// lose them if it never did.
fn Session.drop_long_line(edit self, edit connection: Connection) {
  if not @is_dropping_line { @refuse_unread_line("the line is too long") }
  @is_dropping_line = true
  connection.skip(protocol.max_line_bytes)
}

fn Session.handle(edit self, line: [u8]) {
  if @is_dropping_line {
    @is_dropping_line = false
  } else {
    @lines_read += 1
    @submit(line) catch refusal { Desk.refuse(@caller.id, refusal) }
  }

  edit oldest = @held.first() else return
  oldest.count -= 1
  if oldest.count == 0 { _ = @held.pop_front() }
}

fn Session.refuse_unread_line(edit self, reason: Str) {
  @lines_read += 1
  Desk.refuse(@caller.id, Refusal { line: @lines_read, code: :invalid, reason })
}

fn Session.submit(edit self, text: [u8]) fails Refusal {
  // The line is admitted as it was asked, or collects an answer, or is refused under its own
  // number.
  claim before Desk.admit(origin, _, path, deadline) {
    origin.line == old @lines_read
      and last json.decode_strict<Ask>(decoded) returned ask
      and decoded == text
      and last Clock.monotonic returned now
      and path == ask.path
      and deadline == ((old @held).first()?.since else now) + Duration.from_ms(ask.within_ms)
  }

  claim Desk.admit.calls.size + Desk.collect.calls.size <= 1
  claim succeeds == (Desk.admit returned _ or Desk.collect returned _)
  claim if fails Refusal { line: refused, .. } { refused == old @lines_read }
  claim identical(self, Session { ..old self, owed: old @owed + Int(succeeds) })

  match protocol.read_query(text) {
    :purge(ask) => @ask(ask)
    :collect(name) => @collect(name)
    :invalid(reason) => fail Refusal { line: @lines_read, code: :invalid, reason }
  }

  @owed += 1
}

fn Session.ask(self, ask: Ask) fails Refusal {
  line = @lines_read
  if not Desk.make_room_for_purge() { fail short_of_memory(line) }

  now = Clock.monotonic()
  deadline = (@held.first()?.since else now) + Duration.from_ms(ask.within_ms)
  Desk.admit(Origin { caller: @caller.id, line }, @user, ask.path, deadline) catch e {
    fail match e {
      Denial(denial) => Refusal { line, code: :denied, reason: denial.reason }
      OverQuota(_) => Refusal {
        line,
        code: :busy,
        reason: "the customer has too many requests waiting",
      }
    }
  }
}

fn Session.collect(self, name: Str) fails Refusal {
  line = @lines_read

  // It's the same whatever the cause, so that nobody learns of other users' requests.
  unknown = Refusal { line, code: :unknown, reason: "this user has no such request" }
  number = @names.number_named(name) else fail unknown
  Desk.collect(Origin { caller: @caller.id, line }, number) catch e {
    fail match e {
      :unknown => unknown
      :short_of_memory => short_of_memory(line)
    }
  }
}

fn short_of_memory(line: Int) -> Refusal {
  Refusal { line, code: :busy, reason: "the daemon is short of memory" }
}

pub fn say_goodbye(socket: net.Conn, ending: EndReason) {
  reason = match ending {
    :full => "the daemon has too many callers"
    :draining => "the daemon is stopping"
    :idle => "a line took too long to arrive"
    :too_long | :stopped(_) | :closed | :aborted => return
  }

  _ = Net.write(socket, Message.closing(Closing { reason }).line())
}
