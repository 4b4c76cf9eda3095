import auditor { Event, Policy, audit }
import ./helpers { faults, policy }

test "an empty trace is clean" { expect audit(policy(), []).is_clean() }

test "a policy with a mistake audits nothing" {
  mistaken = Policy { effects: ["mail", "mail"], contexts: [] }
  expect audit(mistaken, []) fails :declared_twice("mail")
}

test "scopes may overlap, and a task may outlast the trace" {
  report = audit(policy(), [
    Event.start("main"),
    Event.enter("main", "lock"),
    Event.enter("main", "drawing"),
    Event.exit("main", "lock"),
    Event.exit("main", "drawing"),
  ])

  expect report.is_clean()
}

test "an exit has to match an entry's task, scope and key" {
  report = audit(policy(), [
    Event.start("a"),
    Event.start("b"),
    Event.enter("a", "lock", key: "cart"),
    Event.exit("b", "lock", key: "cart"),
    Event.exit("a", "drawing", key: "cart"),
    Event.exit("a", "lock", key: "stock"),
    Event.exit("a", "lock", key: "cart"),
    Event.exit("a", "lock", key: "cart"),
  ])

  expect not report.is_clean()
  expect faults(report) == [
    (4, :unmatched_exit("lock", "cart")),
    (5, :unmatched_exit("drawing", "cart")),
    (6, :unmatched_exit("lock", "stock")),
    (8, :unmatched_exit("lock", "cart")),
  ]
}

test "an entry that's never left is reported where it began" {
  report = audit(policy(), [
    Event.start("a"),
    Event.start("b"),
    Event.enter("a", "lock", site: "outer"),
    Event.enter("a", "lock", site: "inner"),
    Event.enter("b", "drawing"),
    Event.exit("a", "lock"),
    Event.end("b"),
  ])

  expect faults(report)
    == [(3, :open_at_trace_end("lock", "")), (5, :open_at_task_end("drawing", ""))]
  expect report.faults[0].at.site == "outer"
}

test "a task that isn't running is reported once, and then followed" {
  report = audit(policy(), [
    Event.enter("a", "lock"),
    Event.exit("a", "lock"),
    Event.end("a"),
    Event.end("a"),
  ])
  expect faults(report) == [(1, :not_running), (4, :not_running)]
}

test "a name can be used again once its task has ended, but not before" {
  report = audit(policy(), [
    Event.start("a"),
    Event.end("a"),
    Event.start("a"),
    Event.enter("a", "lock"),
    Event.start("a"),
  ])

  expect faults(report) == [(4, :open_at_task_end("lock", "")), (5, :already_running("a"))]
}

test "names that weren't declared are reported" {
  report = audit(policy(), [
    Event.start("a"),
    Event.enter("a", "lok"),
    Event.effect("a", "blok"),
    Event.exit("a", "lok"),
  ])

  expect faults(report)
    == [(2, :unknown_scope("lok")), (3, :unknown_effect("blok")), (4, :unknown_scope("lok"))]
}
