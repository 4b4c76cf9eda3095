import auditor { Context, Event, Exemption, Policy, audit }
import ./helpers { broken, faults, policy }

test "an exemption covers only its effects, and only until it's left" {
  report = audit(policy(), [
    Event.start("a"),
    Event.enter("a", "lock"),
    Event.enter("a", "txn"),
    Event.effect("a", "block"),
    Event.enter("a", "may_block"),
    Event.effect("a", "block"),
    Event.effect("a", "mail"),
    Event.exit("a", "may_block"),
    Event.effect("a", "block"),
  ])

  expect broken(report) == [(4, "lock"), (7, "txn"), (9, "lock")]
}

test "an exemption covers a context that's entered inside it" {
  report = audit(policy(), [
    Event.start("a"),
    Event.enter("a", "may_block"),
    Event.enter("a", "lock"),
    Event.effect("a", "block"),
    Event.exit("a", "lock"),
    Event.exit("a", "may_block"),
  ])

  expect report.is_clean()
}

test "an exemption for one context leaves the others in force" {
  report = audit(policy(), [
    Event.start("a"),
    Event.enter("a", "flush"),
    Event.enter("a", "drawing"),
    Event.enter("a", "lock"),
    Event.effect("a", "block"),
  ])

  expect broken(report) == [(5, "drawing")]
}

test "an exemption that isn't listed covers neither its task's child nor its parent" {
  report = audit(policy(), [
    Event.start("parent"),
    Event.enter("parent", "lock"),
    Event.enter("parent", "may_block"),
    Event.spawn("parent", "child", "await"),
    Event.effect("child", "block"),
    Event.exit("parent", "may_block"),
    Event.enter("child", "may_block"),
    Event.effect("child", "block"),
    Event.effect("parent", "block"),
  ])

  expect broken(report) == [(5, "lock"), (9, "lock")]
}

test "exemptions nest, and one that's never left is a fault" {
  report = audit(policy(), [
    Event.start("a"),
    Event.enter("a", "may_block"),
    Event.enter("a", "may_block"),
    Event.exit("a", "may_block"),
    Event.enter("a", "lock"),
    Event.effect("a", "block"),
    Event.exit("a", "lock"),
  ])

  expect report.groups.is_empty() and faults(report) == [(2, :open_at_trace_end("may_block", ""))]
}

test "`only_for` lifts `required_for` for just its contexts, and for none if it's empty" {
  two_needs = Policy {
    effects: ["write"],
    contexts: [
      Context { name: "txn", required_for: ["write"] },
      Context { name: "lock", required_for: ["write"] },
    ],
    exemptions: [
      Exemption { name: "repair", allows: ["write"], only_for: ["lock"] },
      Exemption { name: "idle", allows: ["write"], only_for: [] },
    ],
  }

  report = audit(two_needs, [
    Event.start("a"),
    Event.enter("a", "idle"),
    Event.effect("a", "write"),
    Event.enter("a", "repair"),
    Event.effect("a", "write"),
    Event.exit("a", "repair"),
    Event.enter("a", "txn"),
    Event.effect("a", "write"),
    Event.enter("a", "lock"),
    Event.effect("a", "write"),
    Event.exit("a", "lock"),
    Event.exit("a", "txn"),
    Event.exit("a", "idle"),
  ])

  expect report.faults == []
  expect report.groups.all(group => group.cause.rule is :outside)
  expect report.groups.map(group => group.cause.context) == ["txn", "lock"]
  expect report.groups.map(group => group.violations.map(each => each.at.number))
    == [[3, 5], [3, 8]]
}

test "a caller can ask whether an exemption covers an effect in a context" {
  limited = Exemption { name: "notice", allows: ["mail"], only_for: ["txn"] }
  expect limited.covers("mail", "txn")
  expect not limited.covers("mail", "lock") and not limited.covers("write", "txn")

  general = Exemption { ..limited, only_for: none }
  expect general.covers("mail", "txn") and general.covers("mail", "lock")
  expect not general.covers("write", "txn")
}
