// How a request ends. An answer is the same whether it's sent at once or collected after a restart,
// so its times count from the daemon's epoch, and not by the steady clock, which starts afresh.
must only panic explicitly

import bytes { Bytes }
import ./customers { Denial }
import ./jobs { Number }
import ./targets { Target, covers }

pub type Outcome = purged | failed(reason: Text)

pub data FinishedRun {
  number: Number,
  target: Target,
  outcome: Outcome,
  began: Moment,
  ended: Moment,
  ended_at: Duration,
}

// What became of a run's requests.
pub data Ending {
  run: FinishedRun,
  answered: List<Number>,
  retried: List<Number> = [],
  stranded: List<Number> = [],  // These are now owed a last run.
}

// A restart denies a request whose user may no longer purge its path.
pub type Verdict = ran(Frozen<FinishedRun>) | denied(Denial)

// The last word on a request. It's a receipt if its run succeeded.
pub type Answer {
  pub readonly number: Number,
  pub readonly path: Target,
  pub readonly deadline: Duration,
  pub readonly verdict: Verdict,
}
  claim if @verdict is :ran(run) { covers(run.target, @path) and @number < run.number }

pub Answer is Bytes

// package.stet keeps this to the condenser and the ledger, so no other code can make up a receipt.
pub fn Answer.new(
  number: Number,
  take path: Target,
  deadline: Duration,
  take verdict: Verdict,
) -> Answer {
  proved require if verdict is :ran(run) { covers(run.target, path) and number < run.number }

  Answer { number, path, deadline, verdict }
}
