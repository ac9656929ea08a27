// Decides what there's memory for. The daemon keeps room free to finish all that it has taken on,
// so a line is refused as `busy` rather than admitted and then left without an answer.
import runtime
import server/config

// About how much more memory a request may take after it's admitted. It passes through the paused
// requests, its run's answers and an outbox, each of which may have twice the room that it needs.
// And a retry may give it a job of its own, for which the tree keeps four copies of its path.
pub fn memory_to_finish(path: Str) -> Int { 768 + 4 * path.size }

// A line that waits to collect takes about this much, and then its answer passes through an outbox.
const memory_to_wait = 128
pub const memory_to_collect = 320

// Any other reply takes about this much in an outbox, apart from its text.
pub const memory_to_queue = 112

// An outbox may hold this much, whatever the others hold.
const outbox_allowance = 16 << 10

// Kept answers leave this much free for collecting and for unread replies, so that those needn't
// push any of them out.
fn callers_share() -> Int { (runtime.read(:memory_limit) else Size.max_items()) / 5 }

// What the daemon has taken on.
pub data Load {
  bytes_to_finish: Int,  // The sum of `memory_to_finish` for the unanswered requests.
  unsent_bytes: Int,     // What the replies in the outboxes take.
  collectors: Int,       // How many lines are waiting to collect an answer.
}

// Kept answers give way to a purge, by the same amount however much of their share the callers are
// using. `make_room` forgets them until that many bytes are free, and says whether they are.
pub fn Load.has_room_for_purge(self, make_room: fn(Int) -> Bool) -> Bool {
  unused_share = max(callers_share() - @share_in_use(), 0)
  make_room(@bytes_to_finish + unused_share) or @can_be_finished()
}

// This is for a line that collects a request that another line is already waiting for. The first
// line needs nothing more, since `memory_to_finish` allows for it.
pub fn Load.has_room_for_collector(self) -> Bool { @is_within_share() and @can_be_finished() }

// Whether more replies may be queued for a caller that isn't reading them.
pub fn Load.has_room_for_replies(self, outbox_bytes: Int) -> Bool {
  outbox_bytes < outbox_allowance or (@is_within_share() and config.has_memory_for_growth())
}

fn Load.can_be_finished(self) -> Bool {
  config.has_memory_for_growth(@bytes_to_finish + @collectors * memory_to_collect)
}

pub fn Load.share_in_use(self) -> Int { @unsent_bytes + @collectors * memory_to_wait }

fn Load.is_within_share(self) -> Bool {
  @share_in_use() + @collectors * memory_to_collect < callers_share()
}
