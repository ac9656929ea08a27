// Splits what a caller sends into numbered lines, and keeps track of those that had to wait.
import net
import tasks
import server/listener { Connection }
import ./protocol { max_line_bytes }

pub type Content = whole(List<u8>) | too_long | unfinished

pub data Line {
  number: Int,
  content: Content,
  held_since: MonotonicTime? = none,  // If it had to wait, its deadline counts from then.
}

// Lines that had to wait because memory was short. None of them arrived before `since`.
data HeldLines { count: Int, since: MonotonicTime }

pub type Input {
  lines_read: Int = 0,
  is_dropping_line: Bool = false,  // The next input is the rest of a line that was too long.
  pub readonly has_ended: Bool = false,
  held: Deque<HeldLines> = Deque(),
}

pub fn Input.new() -> Input { Input {} }

// Takes the next line, or returns none if it only dropped part of an overlong one. Unless
// `has_line` has shown that it has arrived, this waits for it, and returns none if `is_interrupted`
// becomes true first. That's checked when `wake` is woken.
pub fn Input.next(
  edit self,
  edit connection: Connection,
  has_arrived: Bool,
  wake: tasks.Notify,
  is_interrupted: concurrent nonblocking fn() -> Bool,
) -> Line? {
  claim if succeeds and result is some(line) { line.number == @lines_read == old @lines_read + 1 }
  claim if succeeds and result is some(line) and line.content is :whole(_) {
    line.held_since == (old @held).first()?.since
  }

  // `read_line_or` would do for both, but it lets other tasks run after each line, which is slower.
  arrived: List<u8>? = {
    if has_arrived {
      connection.read_line(max_line_bytes)
    } else {
      connection.read_line_or(max_line_bytes, wake, is_interrupted)
    }
  } catch :too_long {
    // It's dropped a piece at a time. `skip_line` would hold back answers until the line ended, and
    // lose them if it never did.
    connection.skip(max_line_bytes)
    if replace(edit @is_dropping_line, true) { return none }
    return @number(:too_long)
  }

  text = try arrived
  held_since = @release_held_line()
  if replace(edit @is_dropping_line, false) { return none }
  @number(:whole(text), held_since)
}

// Says whether a whole line has arrived, or enough of one to show that it's too long.
pub fn Input.has_line(edit self, edit connection: Connection) -> Bool {
  longest = max_line_bytes + "\r\n".size
  while connection.buffered_size() < longest and not connection.buffered().has('\n') {
    if @has_ended or net.read_would_block(connection.socket) { return false }
    connection.fill_buffer() catch :closed { @has_ended = true }
  }

  true
}

// Call this once `next` has found the end of the input. Returns any line that was cut short.
pub fn Input.close(edit self, edit connection: Connection) -> Line? {
  is_cut_short = connection.buffered_size() > 0 and not @is_dropping_line
  connection.skip(connection.buffered_size())
  @has_ended = true
  if is_cut_short { @number(:unfinished) } else { none }
}

// While `wait` runs, lines only go into the buffer. They count as having arrived when it began.
pub fn Input.hold_during<E>(
  edit self,
  edit connection: Connection,
  wait: fn(edit Connection) fails E,
) {
  since = Clock.monotonic()
  counted = if @held.is_empty() { 0 } else { connection.buffered_size() }
  wait(edit connection)
  count = connection.buffered()[counted..].count(byte => byte == '\n')
  if count > 0 { @held.push_back(HeldLines { count, since }) }
}

// Returns when the line that has just ended began to be held, if it was.
fn Input.release_held_line(edit self) -> MonotonicTime? {
  edit oldest = @held.first() else return none
  since = oldest.since
  oldest.count -= 1
  if oldest.count == 0 { _ = @held.pop_front() }
  since
}

fn Input.number(edit self, take content: Content, held_since: MonotonicTime? = none) -> Line {
  @lines_read += 1
  Line { number: @lines_read, content, held_since }
}
