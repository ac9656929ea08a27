// Feeds the purge command, one run at a time. Requests condense while it's busy.
import tasks
import ./condenser { Report, Run }
import ./desk { Desk }
import ./protocol
import ./purger { Purger }

// Runs until it's canceled.
pub fn feed(command: Purger, launch: Str) {
  while not tasks.is_canceled() and desk.work_added.wait_until(forever, () => Desk.has_work()) {
    if Desk.begin_run() is some(run) { carry_out(take run, command, launch) }
  }
}

fn carry_out(take run: Run, command: Purger, launch: Str) {
  // A run is reported with the outcome of a command that was started for it, on its target.
  claim before Desk.end_run(ended, report) {
    last Purger.purge(_, target, _) returned outcome
      and target == ended.job.target
      and outcome == report.outcome
  }

  name = protocol.name(launch, run.number)
  began = Clock.now()
  outcome = command.purge(run.job.target, name)
  count = run.job.requests.size.with_noun("request", "requests")
  match outcome {
    :purged => Log.line("run {name} purged {run.job.target} for {count}")
    :failed(reason) => Log.line("run {name} didn't purge {run.job.target} for {count}: {reason}")
  }

  Desk.end_run(take run, Report { outcome, began, ended: Clock.now(), ended_at: Clock.monotonic() })
}
