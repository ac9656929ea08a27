// Keeps the ledger in the state folder, as a log of its entries. The log begins with a summary, and
// is rewritten as it grows.
import bytes
import error
import io
import tasks
import server/wal
import ./desk { Desk }
import ./ledger { Entry, Ledger, Mark, Progress }
import ./saving

// Entries are joined into records of about this size, since each record takes a system call.
const record_bytes = 64 << 10

// The log isn't rewritten to save less than this.
const slack_bytes = 256 << 10

// `wal.wait_synced` gives up after this long, even on a disk that's only slow.
const sync_patience = 30s

pub data Opened { log: wal.Writer, ledger: Ledger, epoch: MonotonicTime }

// Reads the folder back for the launch with this id, and keeps other daemons out of it.
pub fn open(folder: Path, launch_id: Str) -> Opened {
  io.make_private_folders(folder)
  var ledger = Ledger(launch_id), last_mark: Mark? = none

  // The compiler's warning about `$--socket` here is a wrong guess, as package.stet explains.
  log = wal.open(folder, "journal", record => {
    for entry in entries_in(record) else return false {
      ledger.apply(entry) catch _ { return false }
      if entry is :mark(mark) { last_mark = mark }
    }

    _ = ledger.make_room(0)  // The memory limit may be lower than it was.
    true
  }) catch e {
    fail error.other("can't use the state folder {folder}: {e}")
  }

  ledger.relaunch(launch_id)
  now = Clock.monotonic()
  Opened { log, ledger, epoch: last_mark.map(mark => mark.epoch(Clock.now(), now)) else now }
}

fn entries_in(record: [u8]) -> List<Entry>? {
  var entries = List<Entry>(), at = 0
  while at < record.size {
    entries.push(try bytes.try_decode_at<Entry>(record, edit at))
  }

  entries
}

// Saves the desk's changes for as long as `serve` runs. If a save fails, so does this.
pub fn save_during(edit log: wal.Writer, serve: concurrent fn()) {
  log.set_checkpoint_size(slack_bytes)
  with wal.Wal = edit log {
    tasks.cancel_when(
      () => {
        // This saves the launch and what the restart decided, before anyone can hear of it.
        rewrite()
        tasks.cancel_when(keep_saving, serve)
        if Desk.has_unsaved() { save() }
      },
      () => wal.run_writer(
        checkpoint => put_summary(checkpoint),
        record => entries_in(record) is not none,
      ),
    )
  }
}

fn keep_saving() {
  var most_bytes = Desk.saved_bytes()
  while saving.changed.wait_until(forever, () => Desk.has_unsaved()) and not tasks.is_canceled() {
    save()

    // The log rewrites itself once it has doubled, but can't tell that the ledger has shrunk.
    most_bytes = max(most_bytes, Desk.saved_bytes())
    if most_bytes > 2 * Desk.saved_bytes() + slack_bytes {
      most_bytes = Desk.saved_bytes()
      rewrite()
    }
  }
}

// Saves every change so far. Those that are made meanwhile share the next sync.
fn save() {
  // Nobody hears of a change until it has been written and synced.
  claim before Desk.end_save { last wal.wait_synced returned true }
  claim before wal.wait_synced(record) {
    last wal.last_seq returned newest
      and record == newest
      and last Desk.begin_save returned entries
      and write_all(entries) returned _
  }

  write_all(Desk.begin_save())
  if not wait_for_sync() { return }
  Desk.end_save()

  // The log takes damage in its last sync's records for a write that was cut short. With this
  // record after them, it doesn't.
  write_all([mark()])
}

fn records_of(entries: [Entry]) -> List<List<u8>> {
  var records = List<List<u8>>()
  for entry in entries {
    if records.last() is not some(record) or record.size >= record_bytes { records.push([]) }
    bytes.encode_to(entry, edit records[records.size - 1])
  }

  records
}

fn write_all(entries: [Entry]) {
  for record in records_of(entries) {
    _ = wal.write(record) catch e { fail error.other("can't save to the state folder: {e}") }
  }
}

// Returns false if the daemon stopped first.
fn wait_for_sync() -> Bool {
  loop {
    began = Clock.monotonic()
    if wal.wait_synced(wal.last_seq()) { return true }
    if tasks.is_canceled() { return false }
    if Clock.monotonic() - began < sync_patience {
      fail error.other("can't save to the state folder: the disk didn't sync it")
    }
  }
}

fn mark() -> Entry { :mark(Desk.mark(Clock.now(), Clock.monotonic())) }

fn rewrite() {
  if not wal.checkpoint_now() and not tasks.is_canceled() {
    fail error.other("can't save to the state folder: its journal couldn't be rewritten")
  }
}

// This takes the place of every record so far.
fn put_summary(checkpoint: wal.Checkpoint) -> Bool {
  atomic Desk {
    var part: List<Entry> = [mark()], progress = Progress {}
    while not part.is_empty() {
      for record in records_of(part) { checkpoint.put(record) }
      part = Desk.summarize(edit progress)
    }

    for record in records_of(Desk.entries_being_saved()) { checkpoint.put(record) }
  }

  true
}
