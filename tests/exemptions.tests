import auditor { Event }
import ./helpers { broken, faults, run }

test "an exemption covers only its effects, and only until it's left" {
  report = run([
    Event.start("a"),
    Event.enter("a", "lock"),
    Event.enter("a", "transaction"),
    Event.effect("a", "block"),
    Event.enter("a", "may_block"),
    Event.effect("a", "block"),
    Event.effect("a", "mail"),
    Event.exit("a", "may_block"),
    Event.effect("a", "block"),
  ])

  expect broken(report) == [(4, "lock"), (7, "transaction"), (9, "lock")]
}

test "an exemption covers a context that's entered inside it" {
  report = run([
    Event.start("a"),
    Event.enter("a", "may_block"),
    Event.enter("a", "lock"),
    Event.effect("a", "block"),
    Event.exit("a", "lock"),
    Event.exit("a", "may_block"),
  ])

  expect report.is_clean()
}

test "an exemption for one context leaves the others in force" {
  report = run([
    Event.start("a"),
    Event.enter("a", "splash"),
    Event.enter("a", "drawing"),
    Event.enter("a", "lock"),
    Event.effect("a", "block"),
  ])

  expect broken(report) == [(5, "lock")]
}

test "an exemption that isn't listed covers neither its task's child nor its parent" {
  report = run([
    Event.start("parent"),
    Event.enter("parent", "lock"),
    Event.enter("parent", "may_block"),
    Event.spawn("parent", "child", "await"),
    Event.effect("child", "block"),
    Event.exit("parent", "may_block"),
    Event.enter("child", "may_block"),
    Event.effect("child", "block"),
    Event.effect("parent", "block"),
  ])

  expect broken(report) == [(5, "lock"), (9, "lock")]
}

test "exemptions nest, and one that's never left is a fault" {
  report = run([
    Event.start("a"),
    Event.enter("a", "may_block"),
    Event.enter("a", "may_block"),
    Event.exit("a", "may_block"),
    Event.enter("a", "lock"),
    Event.effect("a", "block"),
    Event.exit("a", "lock"),
  ])

  expect report.groups.is_empty() and faults(report) == [(2, :open_at_trace_end("may_block", ""))]
}
