// The changes that are on their way to the state folder, and the replies that have to wait for
// them. A change is recorded, then written by the journal, and then applied to the ledger.
import tasks
import ./jobs { Origin }
import ./ledger { Entry, Ledger }
import ./outboxes { Reply }

// This is woken when there's something to save.
pub const changed = tasks.Notify.new()

pub type Keep = Int where it >= 1

// Changes that are saved together, and the replies that have to wait for that.
pub data Batch { entries: List<Entry> = [], replies: List<Reply> = [] }

pub type Saving {
  keep: Keep,
  pub readonly ledger: Ledger,  // A change only gets here once it's safe on disk.
  pub readonly unsaved: Batch = Batch {},
  pub readonly being_saved: Batch = Batch {},
}
  claim every reply in @unsaved.replies { reply is not :collected(_, _) }
  claim every reply in @being_saved.replies { reply is not :collected(_, _) }

// How many answers to the line are being held back.
pub spec fn Saving.count(self, origin: Origin) -> Int {
  @unsaved.replies.count(reply => reply.answers(origin))
    + @being_saved.replies.count(reply => reply.answers(origin))
}

pub fn Saving.new(take ledger: Ledger, keep: Keep) -> Saving {
  var saving = Saving { keep, ledger }
  saving.forget_old_answers()
  saving
}

pub fn Saving.record(edit self, take entry: Entry) {
  if not @has_unsaved() { changed.wake_all() }
  @unsaved.entries.push(entry)
}

// Keeps the reply until what has been recorded so far is saved.
pub fn Saving.hold_back(edit self, take reply: Reply) {
  proved require reply is not :collected(_, _)

  @unsaved.replies.push(reply)
}

pub fn Saving.has_unsaved(self) -> Bool { not @unsaved.entries.is_empty() }

// Returns the entries to write. Call `end_save` once they're safe on disk.
pub fn Saving.begin_save(edit self) -> List<Entry> {
  claim result == old @unsaved.entries and @being_saved.entries == old @being_saved.entries + result
  claim @being_saved.replies == old @being_saved.replies + old @unsaved.replies
  claim every origin: Origin { @count(origin) == (old self).count(origin) }

  Batch { entries, replies } = replace(edit @unsaved, Batch {})
  @being_saved.entries.extend(entries)
  @being_saved.replies.append(replies)
  entries
}

// Applies what was being saved to the ledger, and returns it.
pub fn Saving.end_save(edit self) -> Batch {
  claim identical(result, old @being_saved) and @being_saved.replies.is_empty()
  claim identical(@unsaved, old @unsaved)

  batch = replace(edit @being_saved, Batch {})
  for entry in batch.entries {
    @ledger.apply(entry) catch _ { panic("the ledger has each request that the condenser has") }
  }

  batch
}

pub fn Saving.forget_old_answers(edit self) { @ledger.keep_newest(@keep) }

// Forgets answers until this much more memory can be used. Returns false if that isn't enough.
pub fn Saving.make_room(edit self, bytes_needed: Int) -> Bool { @ledger.make_room(bytes_needed) }
