// What's said on the socket: one JSON object on each line, in both directions.
import json { Json }
import ./answers { Answer }
import ./names { Names }
import ./targets { Target, covers, is_starred, stands_for }

// This leaves room for the longest path, even if JSON spells each of its bytes with six.
pub const max_line_bytes = 8 * targets.max_bytes

pub const default_deadline = 1m

pub type Milliseconds = Int where it >= 0

pub data Ask is Json { path: Target, within_ms: Milliseconds = default_deadline.ms() }

// Asks for the answer to an earlier request, by its name.
pub data Collect is Json { request: Text }

// What a caller wants of a line.
pub type Query = purge(Ask) | collect(name: Text) | invalid(reason: Text)

pub fn read_query(line: [u8]) -> Query {
  not_an_ask = { return :purge(json.decode_strict<Ask>(line)) } catch e { e }
  not_a_collect = { return :collect(json.decode_strict<Collect>(line).request) } catch e { e }
  :invalid(fault_in(line, not_an_ask, not_a_collect))
}

// Says what's wrong with a line, given why it couldn't be decoded as either kind. Those errors
// would place an unknown name on "line 1", so one is only used once the names are known to be
// right.
fn fault_in(line: [u8], not_an_ask: json.Error, not_a_collect: json.Error) -> Text {
  options = json.Options { allow_duplicates: true, keep_deeper_raw: true }
  doc = json.parse_with(line, options) catch e { return e.public_message() }
  :object(fields) = doc.root().value() else return "must be an object"
  if not fields.any(field => field.name == "request") {
    doc.deny_unknown_names(["path", "within_ms"]) catch e {
      return "the field {json.quote(e.path)} {e.reason}"
    }

    return not_an_ask.public_message()
  }

  if fields.any(field => field.name != "request") {
    return "a line with a request can't have any other field"
  }

  if fields.any(field => field.value.as_text() is none) { return `"request": must be a string` }
  not_a_collect.public_message()
}

// Each line that a caller sends gets one receipt, failure or refusal, which has that line's number.
// Before that, a daemon with a state folder says when the line's request is safe on disk.
pub type Message =
  | accepted(Acceptance)
  | receipt(Receipt)
  | failed(Failure)
  | refused(Refusal)
  | waiting(Waiting)
  | closing(Closing)

pub Message is Json { tag = :member("type") }

// Other modules can decode one, but can't build one that skips the claims on `message_for`.
pub type Receipt {
  pub readonly line: Int,
  pub readonly path: Text,
  pub readonly request: Text,
  pub readonly run: Text,
  pub readonly purged: Text,
  pub readonly began: Moment,
  pub readonly ended: Moment,
  pub readonly late: Bool,
}

pub Receipt is Json

pub data Acceptance { line: Int, path: Text, request: Text }
pub data Failure { line: Int, path: Text, run: Text, reason: Text }
pub data Refusal { line: Int, code: RefusalCode, reason: Text }
pub type RefusalCode = invalid | denied | busy | unknown

// This is sent now and then to a caller that has finished sending, to see if it's still there.
pub data Waiting { unanswered: Int }

// The daemon is ending the connection, so lines that have no answer yet won't get one.
pub data Closing { reason: Text }

pub fn Message.line(self) -> Text { json.encode(self) + "\n" }

// Whether the receipt's run removed every path that its request stands for.
pub spec fn is_wholly_purged(receipt: Receipt) -> Bool {
  every path: Text {
    if stands_for(receipt.path, path) { covers(receipt.purged, path) }
  }
}

// Gives the answer to the line that asked for the purge, or to one that collects it.
pub fn message_for(answer: Answer, line: Int, names: Names) -> Message {
  claim (result is :receipt(_)) == (answer.verdict is :ran(run) and run.outcome is :purged)
  claim if result is :receipt(receipt) and answer.verdict is :ran(run) {
    (receipt.line, receipt.path, receipt.purged) == (line, answer.path, run.target)
      and covers(receipt.purged, receipt.path)
      and (receipt.began, receipt.ended) == (run.began, run.ended)
      and receipt.late == (answer.deadline < run.ended_at)
  }

  // Only a run that was saved before stars had a meaning can be on a starred path.
  claim if result is :receipt(receipt) { is_wholly_purged(receipt) or is_starred(receipt.purged) }

  // A caller compares these two names to see that the run began after its request arrived.
  claim if result is :receipt(receipt) and answer.verdict is :ran(run) {
    receipt.request == names.name(answer.number)
      and receipt.run == names.name(run.number)
      and answer.number < run.number
  }

  claim if answer.verdict is :ran(run) and run.outcome is :failed(reason) {
    result is :failed(failure)
      and (failure.line, failure.path, failure.reason) == (line, answer.path, reason)
      and failure.run == names.name(run.number)
  }

  claim if answer.verdict is :denied(_) {
    result is :refused(refusal) and refusal.line == line and refusal.code is :denied
  }

  run = match answer.verdict {
    :ran(run) => run
    :denied(denial) => return :refused(Refusal { line, code: :denied, reason: denial.reason })
  }

  match run.outcome {
    :purged => :receipt(Receipt {
      line,
      path: answer.path,
      request: names.name(answer.number),
      run: names.name(run.number),
      purged: run.target,
      began: run.began,
      ended: run.ended,
      late: run.ended_at > answer.deadline,
    })
    :failed(reason) =>
      :failed(Failure { line, path: answer.path, run: names.name(run.number), reason })
  }
}
