// Feeds the purge command, one run at a time. Requests condense while it's busy.
import tasks
import server/listener
import ./condenser { Report }
import ./desk { Desk }
import ./names { Names }
import ./purger { Purger }

// Runs until the daemon is told to stop.
pub fn feed(command: Purger, gather: Duration, names: Names) {
  while not tasks.is_canceled() {
    if not Desk.has_work() {
      patience = if Desk.next_retry() is some(time) { time - Clock.monotonic() } else { forever }
      _ = desk.work_added.wait_until(patience, () => Desk.has_work())

      // Without this wait, the first request of a burst would always run alone.
      if tasks.sleep(gather) is not :woke { return }
    }

    // This task isn't canceled until the callers have been seen off, which can take seconds.
    if listener.is_stopping() { return }
    run_next(command, names)
  }
}

fn run_next(command: Purger, names: Names) {
  // The command starts once its job has left the queue, and it's given that run's target and name.
  claim before Purger.purge(_, target, run_name) {
    last Desk.begin_run returned some(order)
      and order.target == target
      and run_name == names.name(order.number)
  }

  claim before Purger.purge(_, target, _) { not target.ends_with("*") }

  // A restart has to know of the run's number, and of how the run before it ended.
  claim before Purger.purge(_, _, _) {
    last Desk.begin_run returned some(order) and Desk.has_saved(order.number) returned true
  }

  // The run is reported with that command's outcome.
  claim before Desk.end_run(report) {
    last Purger.purge returned outcome and outcome == report.outcome
  }

  claim Desk.begin_run.calls.size == 1 and Desk.end_run.calls.size <= 1

  // A run that has begun is ended, or its requests would never be answered.
  claim after Desk.begin_run returned some(_) {
    Desk.end_run called
      or (is_stopping returned true
        and (Purger.purge never called or last Purger.purge returned :failed(_)))
  }

  order = Desk.begin_run(Clock.monotonic()) else return
  while not Desk.has_saved(order.number) {
    _ = desk.saved.wait_until(forever, () => Desk.has_saved(order.number))
    if is_stopping() { return }
  }

  name = names.name(order.number)
  began = Clock.now()
  outcome = command.purge(order.target, name)
  count = order.request_count
  match outcome {
    :purged => Log.line("run {name} purged {order.target} (requests: {count})")
    :failed(reason) =>
      Log.line("run {name} didn't purge {order.target} (requests: {count}): {reason}")
  }

  // The shutdown may be what stopped it, so it isn't a failed try, and its requests go unanswered.
  if outcome is :failed(_) and is_stopping() { return }
  Desk.end_run(Report { outcome, began, ended: Clock.now(), ended_at: Clock.monotonic() })
}

// A save that fails stops the daemon too, by canceling this task.
fn is_stopping() -> Bool { listener.is_stopping() or tasks.is_canceled() }
