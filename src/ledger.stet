// What a state folder holds: the unanswered requests, the newest answers and the launches that
// named them. It's built up from entries, in the same way as they're saved and as they're read back
// after a restart.
must only panic explicitly

import bytes { Bytes }
import sorted { SortedMap }
import server/config
import ./answers { Answer, Ending, Verdict }
import ./customers { Denial }
import ./jobs { Number, SavedRequest }
import ./names { Launch, Names }
import ./shelf { Place, Shelf }
import ./targets { covers }

// Each entry is saved whole or not at all.
pub type Entry =
  | admitted(SavedRequest)
  | began(run: Number)
  | ended(Ending)
  | denied(request: Number, denial: Denial)  // A restart found that its user had lost the right.
  | mark(Mark)
  | launched(Launch)  // A summary has one for each launch after the first.

pub Entry is Bytes { is_saved = true }

// Where the daemon stood, apart from its requests.
pub data Mark {
  first_launch: Text,  // This is `Names.first`, and the `launched` entries are `Names.later`.
  next_number: Number,
  kept_count: Size,  // Any older answers have been forgotten.
  date: Moment,
  since_epoch: Duration,  // The same instant as `date`, in the way that deadlines are saved.
}

pub Mark is Bytes { first_launch as "launch" }

// Returns the epoch by this launch's steady clock. Only the date can say how long the daemon was
// down, and if that has gone back, no time has passed.
pub fn Mark.epoch(self, date: Moment, now: MonotonicTime) -> MonotonicTime {
  now - max(date - @date, 0s) - @since_epoch
}

// An answer, and the user who may collect it. It's only written as bytes to save memory.
pub type Kept { pub readonly user: u32, pub readonly answer: Answer }

pub Kept is Bytes

// An entry doesn't follow from those before it.
pub data Mismatch {}

pub type Ledger {
  pub readonly names: Names,
  pub readonly waiting: SortedMap<Number, SavedRequest> = SortedMap.new(),
  kept: SortedMap<Number, Place> = SortedMap.new(),
  shelf: Shelf = Shelf(),                        // The kept answers, as bytes.
  pub readonly by_age: Deque<Number> = Deque(),  // The kept answers, from the oldest.
  pub readonly next_number: Number = 1,
  pub readonly saved_bytes: Int = 0,  // About how large a summary would be.
}
  claim @waiting.is_valid() and @kept.is_valid()
  claim every entry in @waiting.entries() {
    entry.value.number == entry.key and entry.key < @next_number
  }
  claim every entry in @kept.entries() { @shelf.is_used(entry.value) }
  claim every number: Number {
    if @answer_to(number) is some(kept) { kept.answer.number == number }
  }

  // A request that has an answer never runs again.
  claim every number: Number { not (@waiting.has(number) and @kept.has(number)) }

  claim every method { @next_number >= old @next_number }

  // An answer may be forgotten, but never changes.
  claim every method {
    every number: Number {
      if (old self).answer_to(number) is some(earlier) and @answer_to(number) is some(kept) {
        kept == earlier
      }
    }
  }

// The request as its user asked for it, if it's waiting or its answer is kept.
spec fn Ledger.asked(self, number: Number) -> (u32, Text, Duration)? {
  if @waiting.get(number) is some(request) { return (request.user, request.path, request.deadline) }
  kept = try @answer_to(number)
  (kept.user, kept.answer.path, kept.answer.deadline)
}

// Whether each request that was waiting in `earlier` is still here, as it was asked.
spec fn Ledger.has_lost_nothing_of(self, earlier: Ledger) -> Bool {
  every number: Number {
    if earlier.waiting.has(number) { @asked(number) == earlier.asked(number) }
  }
}

// The id only stays if no mark is applied, as in a new folder.
pub fn Ledger.new(take first_launch: Text) -> Ledger {
  Ledger { names: Names { first: first_launch } }
}

pub fn Ledger.answer_to(self, number: Number) -> Kept? {
  bytes.try_decode<Kept>(try @shelf.get(try @kept.get(number)))
}

fn bytes_to_save(path: Str) -> Int { 32 + path.size }

pub fn Ledger.apply(edit self, entry: Entry) fails Mismatch {
  claim if succeeds { @has_lost_nothing_of(old self) }
  claim if succeeds and entry is :admitted(request) { @waiting.get(request.number) == request }
  claim if succeeds and entry is :began(run) { run < @next_number }

  match entry {
    :admitted(request) => {
      if @waiting.has(request.number) or @kept.has(request.number) { fail Mismatch {} }
      @use_number(request.number)
      _ = @waiting.put(request.number, request)
      @add_saved_bytes(bytes_to_save(request.path))
    }
    :began(run) => @use_number(run)
    :ended(ending) => @end_run(ending)
    :denied(number, denial) => @answer(number, :denied(denial))
    :mark(mark) => {
      @names.first = mark.first_launch
      @next_number = max(@next_number, mark.next_number)
      @keep_newest(mark.kept_count)
    }
    :launched(launch) => @names.later.push(launch)
  }
}

fn Ledger.add_saved_bytes(edit self, change: Int) {
  @saved_bytes = @saved_bytes.checked_add(change) else panic("all that's counted is in memory")
}

fn Ledger.use_number(edit self, number: Number) fails Mismatch {
  @next_number = max(@next_number, number.checked_add(1) else fail Mismatch {})
}

fn Ledger.end_run(edit self, ending: Ending) fails Mismatch {
  claim if succeeds { @has_lost_nothing_of(old self) }

  run = Frozen.of(ending.run)
  for number in ending.answered.sorted() {
    invariant every each: Number {
      if (old self).answer_to(each) is some(kept) { @answer_to(each) == kept }
    }

    @answer(number, :ran(run))
  }

  for number in ending.retried { @fail_try(number, stranded_by: none) }

  for number in ending.stranded { @fail_try(number, stranded_by: run.number) }
}

fn Ledger.fail_try(edit self, number: Number, stranded_by: Number?) fails Mismatch {
  claim identical(@kept, old @kept)
    and identical(@shelf, old @shelf)
    and every each: Number { @asked(each) == (old self).asked(each) }

  edit request = @waiting.get(number) else fail Mismatch {}
  request.failed_tries = request.failed_tries.checked_add(1) else fail Mismatch {}
  request.stranded_by = stranded_by
}

fn Ledger.answer(edit self, number: Number, take verdict: Verdict) fails Mismatch {
  claim if succeeds {
    every each: Number { @asked(each) == (old self).asked(each) }
  }

  claim every each: Number {
    if (old self).answer_to(each) is some(kept) { @answer_to(each) == kept }
  }

  request = @waiting.remove(number) else fail Mismatch {}
  if verdict is :ran(run) and not (covers(run.target, request.path) and number < run.number) {
    fail Mismatch {}
  }

  answer = Answer(number, request.path, request.deadline, verdict)
  _ = @kept.put(number, @shelf.add(bytes.encode(Kept { user: request.user, answer })))
  @by_age.push_back(number)
}

// Forgets all but this many answers.
pub fn Ledger.keep_newest(edit self, count: Int) {
  claim identical(@waiting, old @waiting)

  while @by_age.size > count and @forget_oldest() {}
}

// Forgets answers until this much more memory can be used. Returns false if that isn't enough.
pub fn Ledger.make_room(edit self, bytes_needed: Int) -> Bool {
  claim identical(@waiting, old @waiting)
  claim result or @by_age.is_empty()

  while not config.has_memory_for_growth(bytes_needed) {
    if not @forget_oldest() { return false }
  }

  true
}

// Returns false if no answer is left to forget.
fn Ledger.forget_oldest(edit self) -> Bool {
  oldest = @by_age.pop_front() else return false
  kept = @answer_to(oldest) else panic("only kept answers have an age")
  if @kept.remove(oldest) is some(place) { @shelf.drop_oldest(place) }
  @add_saved_bytes(-bytes_to_save(kept.answer.path))
  if @by_age.is_empty() { @by_age.shrink_to_fit() }
  true
}

// Gives this launch's id to the numbers from here on.
pub fn Ledger.relaunch(edit self, take id: Text) {
  // Neither a request nor a run that it holds has a lower number.
  oldest = min(@waiting.first()?.key else @next_number, @kept.first()?.key else @next_number)
  @names.relaunch(Launch { id, first_number: @next_number }, oldest)
}

pub fn Ledger.mark(self, date: Moment, since_epoch: Duration) -> Mark {
  Mark {
    first_launch: @names.first,
    next_number: @next_number,
    kept_count: @by_age.size,
    date,
    since_epoch,
  }
}

pub type Found = waiting | kept(Frozen<Kept>)

// To any other user, a request doesn't exist.
pub fn Ledger.find(self, user: u32, number: Number) -> Found? {
  claim (result is not none) == (@asked(number) is some((asker, _, _)) and asker == user)
  claim if result is some(:kept(kept)) { kept.user == user and kept.answer.number == number }

  if @waiting.get(number) is some(request) and request.user == user { return :waiting }
  kept = try @answer_to(number)
  if kept.user == user { :kept(Frozen.of(kept)) } else { none }
}

// A summary comes in parts, so that it needs little memory.
const requests_per_part = 256

// How far a summary has come.
pub data Progress { launches: Size = 0, answers: Size = 0, last_waiting: Number = Int.min_value() }

// Returns the next of the entries that, after a mark, make an empty ledger the same as this one, or
// no more if that was all. The ledger mustn't change between the parts.
pub fn Ledger.summarize(self, edit progress: Progress) -> List<Entry> {
  if progress.launches < @names.later.size {
    progress.launches = @names.later.size
    return @names.later.map(launch => Entry.launched(launch))
  }

  if progress.answers < @by_age.size {
    first = progress.answers
    progress.answers = min(first + requests_per_part, @by_age.size)
    return @summarize_answers(first, progress.answers)
  }

  var entries = List<Entry>()
  for (number, request) in @waiting.iter().greater_than(progress.last_waiting).pairs() {
    entries.push(:admitted(request))
    progress.last_waiting = number
    if entries.size == requests_per_part { break }
  }

  entries
}

fn Ledger.summarize_answers(self, first: Size, end: Size) -> List<Entry> {
  proved require first <= end <= @by_age.size

  part = List.filled_by(end - first, at => {
    @answer_to(@by_age[first + at]) else panic("only kept answers have an age")
  })

  var entries = List<Entry>(), answered = List<Number>()
  for at, kept in part {
    Answer { number, path, deadline, verdict } = kept.answer
    entries.push(:admitted(SavedRequest { number, user: kept.user, path, deadline }))
    match verdict {
      :denied(denial) => entries.push(:denied(number, denial))
      :ran(run) => {
        answered.push(number)
        if part.get(at + 1)?.answer.verdict is not some(:ran(next)) or next.number != run.number {
          entries.push(:ended(Ending { run: run.value, answered: replace(edit answered, []) }))
        }
      }
    }
  }

  entries
}
