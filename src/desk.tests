import ./condenser { Outcome, Retries }
import ./samples { at }

type Step = ask | ask_longer | ask_denied | leave | run(Outcome)

fn State.run(edit self, outcome: Outcome) {
  if @begin_run(at(0)) is none { return }
  @end_run(Report { outcome, began: Moment.epoch(), ended: Moment.epoch(), ended_at: at(0) })
}

test "memory is reserved for as long as a request is unanswered" (steps: List<Step>) {
  var desk = State(Condenser(samples.customers(), Retries { tries: 2, pause: 0s }))
  var caller = desk.join(0) else panic("root is listed")
  for line, step in steps {
    origin = Origin { caller, line }
    match step {
      :ask => desk.admit(origin, 0, "/bolt/", at(0))
      :ask_longer => desk.admit(origin, 0, "/bolt/a/b", at(0))
      :ask_denied => { expect desk.admit(origin, 0, "/nobody/a", at(0)) fails _ }
      :leave => {
        desk.leave(caller)
        caller = desk.join(0) else panic("root is listed")
      }
      :run(outcome) => desk.run(outcome)
    }

    expect (desk.reserved_memory() > 0) == (desk.unanswered_count() > 0)
  }

  while desk.unanswered_count() > 0 { desk.run(:purged) }
  expect desk.reserved_memory() == 0
}
