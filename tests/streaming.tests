// Auditing a trace an event at a time.

import auditor { Auditor, Event }
import ./helpers { broken, faults, policy }

test "a copy of an auditor can be finished while the original carries on" {
  var original = Auditor.new(policy())
  for event in [Event.start("a"), Event.enter("a", "txn"), Event.effect("a", "mail")] {
    original.push(event)
  }

  so_far = (copy original).finish()
  expect broken(so_far) == [(3, "txn")]
  expect faults(so_far) == [(2, :open_at_trace_end("txn", ""))]

  for event in [Event.effect("a", "mail"), Event.exit("a", "txn")] { original.push(event) }
  report = original.finish()
  expect report.groups.size == 1 and report.faults == []
  expect broken(report) == [(3, "txn"), (4, "txn")]
}
