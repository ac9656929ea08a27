// Writes to a caller that may be slow to read, and keeps it to its limits.
import net
import tasks
import server/listener { Connection, EndReason }

// A caller may write this much, and take this long, before it reads anything.
pub const max_unread_bytes = 64 << 20
pub const read_limit = 60s

// Lines that are being written. Both limits start again whenever the caller takes some of them.
pub type Output { unsent: [u8], read_by: MonotonicTime, input_bytes: Int = 0 }

pub fn Output.begin(edit connection: Connection, lines: Str) -> Output {
  // The listener doesn't see `write_some`, so this tells it that a shutdown should wait.
  connection.send("")
  Output { unsent: lines.bytes, read_by: Clock.monotonic() + read_limit }
}

pub fn Output.is_sent(self) -> Bool { @unsent.is_empty() }

// Writes what there's room for, without waiting. Fails if the caller's time to read is up.
pub fn Output.write_some(edit self, socket: net.ConnId) {
  :sent(count) = Net.write_some(socket, @unsent) else fail EndReason.aborted
  @unsent = @unsent[count..]
  if count > 0 {
    @read_by = Clock.monotonic() + read_limit
    @input_bytes = 0
  } else if Clock.monotonic() >= @read_by {
    fail EndReason.aborted
  }
}

// Writes the rest, however long that waits. What the caller sends meanwhile goes into the buffer.
pub fn Output.write_rest(self, edit connection: Connection) {
  connection.send_while_reading(@unsent, @room_for_input())
  connection.mark_idle()
}

// How much more the caller may write before it reads.
pub fn Output.room_for_input(self) -> Size { max(max_unread_bytes - @input_bytes, 0) }

pub fn Output.count_input(edit self, bytes: Int) { @input_bytes += bytes }

// The system only reports room to write once the caller has read most of what it was sent, so the
// wait is short.
pub fn wait_for_room(socket: net.ConnId, or_input: Bool) {
  to_read: List<net.ConnId> = if or_input { [socket] } else { [] }
  _ = tasks.limit_waits(1s, () => Net.wait_for_any(to_read, [socket]))
}
