import auditor { Cause, Event, Place, audit }
import ./helpers { broken, policy }

test "an effect is reported only inside a context that forbids it" {
  report = audit(policy(), [
    Event.start("ui"),
    Event.effect("ui", "block"),
    Event.enter("ui", "drawing", site: "view:3"),
    Event.effect("ui", "mail"),
    Event.effect("ui", "block", site: "font:9"),
    Event.exit("ui", "drawing"),
    Event.effect("ui", "block"),
  ])

  expect not report.is_clean() and broken(report) == [(5, "drawing")]
  violation = report.groups[0].violations[0]
  expect violation.at == Place { number: 5, task: "ui", site: "font:9" }
  expect violation.origin?.entered == Place { number: 3, task: "ui", site: "view:3" }
}

test "a context doesn't reach a task whose events are only interleaved with it" {
  report = audit(policy(), [
    Event.start("ui"),
    Event.start("loader"),
    Event.enter("ui", "drawing"),
    Event.effect("loader", "block"),
    Event.exit("ui", "drawing"),
  ])

  expect report.is_clean()
}

test "leaving one of two entries keeps the other in force, and the older is blamed" {
  left = each("outer", "inner")
  kept = if left == "outer" { "inner" } else { "outer" }
  report = audit(policy(), [
    Event.start("a"),
    Event.enter("a", "lock", site: "outer", key: "outer"),
    Event.enter("a", "lock", site: "inner", key: "inner"),
    Event.effect("a", "block"),
    Event.exit("a", "lock", key: left),
    Event.effect("a", "block"),
    Event.exit("a", "lock", key: kept),
    Event.effect("a", "block"),
  ])

  expect broken(report) == [(4, "lock"), (6, "lock")]
  violations = report.groups.flat_map(group => group.violations)
  expect violations.map(violation => violation.cause().site) == ["outer", kept]
}

test "an effect violates each of the overlapping contexts that it's in" {
  report = audit(policy(), [
    Event.start("a"),
    Event.enter("a", "lock"),
    Event.enter("a", "drawing"),
    Event.effect("a", "block"),
    Event.exit("a", "lock"),
    Event.effect("a", "block"),
    Event.exit("a", "drawing"),
  ])

  expect broken(report) == [(4, "drawing"), (4, "lock"), (6, "drawing")]
}

test "violations are grouped by where the context was entered, whatever the task" {
  var trace = List<Event>()
  for (task, site) in [("a", "cart"), ("b", "stock"), ("c", "cart")] {
    trace.append([
      Event.start(task),
      Event.enter(task, "lock", site),
      Event.effect(task, "block", site: "read in {task}"),
      Event.exit(task, "lock"),
    ])
  }

  groups = audit(policy(), trace).groups
  expect groups.map(group => group.violations.map(each => each.at.task)) == [["a", "c"], ["b"]]
  expect groups[0].cause
    == Cause { rule: :forbidden, effect: "block", context: "lock", site: "cart" }
}
