// Submits, runs and dones that don't fit together.

import auditor { Event, audit }
import ./helpers { faults, policy }

test "any task may run a job, and its name is free once it's done" {
  worker = each("a", "w")
  turn = [Event.submit("a", "j", "pool"), Event.run(worker, "j"), Event.done(worker, "j")]
  expect audit(policy(), [Event.start("a"), Event.start("w")] + turn + turn).is_clean()
}

test "a job may still be waiting when its submitter or the trace ends" {
  report = audit(policy(), [
    Event.start("a"),
    Event.submit("a", "j", "pool"),
    Event.submit("a", "k", "pool"),
    Event.end("a"),
    Event.start("w"),
    Event.run("w", "j"),
    Event.done("w", "j"),
  ])

  expect report.is_clean()
}

test "a job's name never clashes with a task's" {
  report = audit(policy(), [
    Event.start("a"),
    Event.submit("a", "a", "pool"),
    Event.submit("a", "b", "pool"),
    Event.run("a", "b"),
    Event.spawn("a", "b", "pool"),
    Event.end("b"),
    Event.done("a", "b"),
  ])

  expect report.is_clean()
}

test "each kind of fault of a job has a line" {
  report = audit(policy(), [
    Event.start("a"),
    Event.start("w"),
    Event.submit("a", "j", "pool"),
    Event.submit("a", "j", "pool"),
    Event.run("w", "j"),
    Event.run("a", "j"),
    Event.done("a", "j"),
    Event.end("w"),
    Event.submit("a", "j", "nope"),
    Event.run("a", "j"),
    Event.submit("a", "k", "pool"),
  ])

  expect "{report}" == """
    The trace has 6 faults:
      a new job named j while one is unfinished, by a (event 4)
      a run of job j that outlasts its task, by w (event 5)
      a run of job j that isn't waiting, by a (event 6)
      an end of job j that its task isn't running, by a (event 7)
      the undeclared inheritance nope, by a (event 9)
      a run of job j that outlasts the trace, by a (event 10)
    """
}

test "a task's jobs are over however it ends" {
  ending = each(Event.end("w"), Event.start("w"), Event.spawn("w", "w", "pool"))
  report = audit(policy(), [
    Event.start("w"),
    Event.submit("w", "j", "pool"),
    Event.run("w", "j"),
    ending,
    Event.done("w", "j"),
  ])

  restart: (Int, auditor.Problem) = if ending.action is :end {
    (5, :not_running)
  } else {
    (4, :already_running("w"))
  }

  expect faults(report) == [(3, :run_at_task_end("j")), restart, (5, :unmatched_done("j"))]
}

test "a submit's undeclared inheritance is listed after its other faults" {
  report = audit(policy(), [
    Event.start("a"),
    Event.submit("a", "j", "pool"),
    Event.submit("b", "j", "no"),
  ])
  expect faults(report)
    == [(3, :not_running), (3, :already_submitted("j")), (3, :unknown_inheritance("no"))]
}
