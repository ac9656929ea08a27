// The replies that are waiting for each caller's session to send them.
import tasks
import ./budget { memory_to_collect, memory_to_queue }
import ./condenser { Delivery }
import ./jobs { Number, Origin }
import ./ledger { Kept }
import ./names { Names }
import ./protocol { Acceptance, Message, Refusal, is_wholly_purged, message_for }

const reply_added = tasks.Notify.new()

// This is woken when the caller has a reply to take.
pub fn replied(caller: Int) -> tasks.Notify { reply_added.derive(caller) }

// A run may answer a million requests, and a session sends them a few at a time.
const replies_per_write = 256

// What a session has to tell its caller.
pub type Reply =
  | accepted(origin: Origin, number: Number, path: Text)
  | answered(Delivery)
  | collected(origin: Origin, kept: Frozen<Kept>)
  // The lines after the first are refused alike.
  | refused(caller: Int, first: Refusal, count: Int)

pub fn Reply.origin(self) -> Origin {
  match self {
    :accepted(origin, _, _) | :collected(origin, _) => origin
    :answered(delivery) => delivery.origin
    :refused(caller, first, _) => Origin { caller, line: first.line }
  }
}

pub spec fn Reply.is_for(self, user: u32) -> Bool {
  if self is :collected(_, kept) { kept.user == user } else { true }
}

// Whether it's the answer to the line's own request.
pub spec fn Reply.answers(self, origin: Origin) -> Bool {
  self is :answered(delivery) and delivery.origin == origin
}

pub fn Reply.message(self, names: Names) -> Message {
  claim if self is :answered(delivery) {
    result == message_for(delivery.answer, delivery.origin.line, names)
      and if result is :receipt(receipt) { is_wholly_purged(receipt) }
  }

  match self {
    :accepted(origin, number, path) =>
      :accepted(Acceptance { line: origin.line, path, request: names.name(number) })
    :answered(delivery) => message_for(delivery.answer, delivery.origin.line, names)
    :collected(origin, kept) => message_for(kept.answer, origin.line, names)
    :refused(_, refusal, _) => :refused(refusal)
  }
}

// About how much memory a reply takes in an outbox.
fn Reply.memory(self) -> Int {
  match self {
    :accepted(_, _, path) => memory_to_queue + path.size
    :answered(delivery) => memory_to_queue + delivery.answer.path.size
    :refused(_, first, _) => memory_to_queue + first.reason.size
    :collected(_, kept) => memory_to_collect + 2 * kept.answer.path.size
  }
}

pub data Outbox { user: u32, replies: Deque<Reply> = Deque(), bytes: Int = 0 }

// Takes the oldest reply, or the first line's share of one that refuses several.
fn Outbox.pop(edit self) -> Reply? {
  claim @user == old @user and (result is none) == (old @replies).is_empty()
  claim every origin: Origin {
    @replies.count(reply => reply.answers(origin))
        + Int(result is some(taken) and taken.answers(origin))
      == (old @replies).count(reply => reply.answers(origin))
  }

  if edit @replies.first() is some(:refused(caller, first, count)) and count > 1 {
    share = Reply.refused(caller, first, count: 1)
    first.line += 1
    count -= 1
    return share
  }

  reply = try @replies.pop_front()
  @bytes -= reply.memory()
  reply
}

pub type Outboxes {
  pub readonly by_caller: Map<Int, Outbox> = Map(),
  pub readonly last_caller: Int = 0,
  pub readonly unsent_bytes: Int = 0,
}
  claim @unsent_bytes == @by_caller.values().sum(outbox => outbox.bytes)

  // A reply only waits for the caller that asked.
  claim every caller, outbox in @by_caller {
    caller <= @last_caller and every reply in outbox.replies { reply.origin().caller == caller }
  }

  // Only the user who asked collects an answer.
  claim every _, outbox in @by_caller {
    every reply in outbox.replies { reply.is_for(outbox.user) }
  }

// How many answers to the line are in its caller's outbox.
pub spec fn Outboxes.count(self, origin: Origin) -> Int {
  outbox = @by_caller.get(origin.caller) else return 0
  outbox.replies.count(reply => reply.answers(origin))
}

// Whether nobody has joined or left since `earlier`.
pub spec fn Outboxes.has_the_callers_of(self, earlier: Outboxes) -> Bool {
  @last_caller == earlier.last_caller and every caller: Int {
    @by_caller.get(caller)?.user == earlier.by_caller.get(caller)?.user
  }
}

pub fn Outboxes.new() -> Outboxes { Outboxes {} }

pub fn Outboxes.has(self, caller: Int) -> Bool { @by_caller.has(caller) }

pub fn Outboxes.user_of(self, caller: Int) -> u32 { @by_caller[caller].user }

pub fn Outboxes.has_replies(self, caller: Int) -> Bool { not @by_caller[caller].replies.is_empty() }

// Returns an id for a new caller.
pub fn Outboxes.open(edit self, user: u32) -> Int {
  @last_caller += 1
  @by_caller[@last_caller] = Outbox { user }
  @last_caller
}

pub fn Outboxes.close(edit self, caller: Int) {
  if @by_caller.swap_remove(caller) is some(outbox) { @unsent_bytes -= outbox.bytes }
}

// The reply is dropped if its caller has left.
pub fn Outboxes.deliver(edit self, take reply: Reply) {
  proved require if @by_caller.get(reply.origin().caller) is some(outbox) {
    reply.is_for(outbox.user)
  }

  claim @has_the_callers_of(old self)
  claim every origin: Origin {
    @count(origin)
      == (old self).count(origin) + Int(@has(origin.caller) and (old reply).answers(origin))
  }

  caller = reply.origin().caller
  edit outbox = @by_caller.get(caller) else return
  if outbox.replies.is_empty() { replied(caller).wake_all() }
  outbox.bytes += reply.memory()
  @unsent_bytes += reply.memory()
  outbox.replies.push_back(reply)
}

// A flood of lines is mostly refused for one reason, and then takes up a single reply.
pub fn Outboxes.refuse(edit self, caller: Int, take refusal: Refusal) {
  claim @has_the_callers_of(old self)
  claim every origin: Origin { @count(origin) == (old self).count(origin) }

  edit replies = @by_caller[caller].replies
  if edit replies.last() is some(:refused(_, first, count))
      and refusal.line - first.line == count
      and (refusal.code, refusal.reason) == (first.code, first.reason) {
    count += 1
    return
  }

  @deliver(:refused(caller, refusal, count: 1))
}

// Takes the caller's oldest replies, as many as one write should have.
pub fn Outboxes.take_replies(edit self, caller: Int) -> List<Reply> {
  claim @has_the_callers_of(old self)
  claim every reply in result { reply.origin().caller == caller }
  claim result.is_empty() == not (old self).has_replies(caller)
  claim every origin: Origin {
    @count(origin) + result.count(reply => reply.answers(origin)) == (old self).count(origin)
  }

  edit outbox = @by_caller[caller]
  bytes_before = outbox.bytes
  var taken = List<Reply>()
  while taken.size < replies_per_write and outbox.pop() is some(next) {
    invariant if taken.is_empty() { outbox.replies.size == (old @by_caller)[caller].replies.size }
    invariant taken.is_empty() or (old self).has_replies(caller)
    invariant every origin: Origin {
      outbox.replies.count(reply => reply.answers(origin))
          + taken.count(reply => reply.answers(origin))
        == (old @by_caller)[caller].replies.count(reply => reply.answers(origin))
    }

    taken.push(next)
  }

  @unsent_bytes -= bytes_before - outbox.bytes

  // A caller may stay connected for good, and mustn't keep the room that its largest burst took.
  if outbox.replies.is_empty() { outbox.replies.shrink_to_fit() }
  taken
}
