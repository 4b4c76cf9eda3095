import auditor { Cause, Context, Event, Policy, audit }
import ./helpers { broken, faults, policy }

test "an effect that needs a context is reported outside it, unless it's exempt" {
  report = audit(policy(), [
    Event.start("a"),
    Event.enter("a", "txn"),
    Event.effect("a", "write"),
    Event.exit("a", "txn"),
    Event.effect("a", "write", site: "stock:7"),
    Event.enter("a", "repair"),
    Event.effect("a", "write"),
    Event.exit("a", "repair"),
  ])

  expect broken(report) == [(5, "txn")]
  expect report.groups[0].violations[0].origin is none
  expect report.groups[0].cause
    == Cause { rule: :outside, effect: "write", context: "txn", site: "stock:7" }
}

test "a child has the context that it needs only while it inherits it" {
  report = audit(policy(), [
    Event.start("parent"),
    Event.enter("parent", "txn"),
    Event.spawn("parent", "heir", "await"),
    Event.spawn("parent", "stranger", "detach"),
    Event.effect("heir", "write"),
    Event.effect("stranger", "write"),
    Event.exit("parent", "txn"),
    Event.effect("heir", "write"),
  ])

  expect broken(report) == [(6, "txn"), (8, "txn")]
}

test "a required effect counts for the entries that are open, and no later one" {
  report = audit(policy(), [
    Event.start("a"),
    Event.enter("a", "request", site: "outer"),
    Event.enter("a", "request", site: "checked"),
    Event.effect("a", "auth"),
    Event.exit("a", "request"),
    Event.enter("a", "request", site: "unchecked"),
    Event.exit("a", "request"),
    Event.exit("a", "request"),
  ])

  expect broken(report) == [(7, "request")]
  expect report.groups[0].cause
    == Cause { rule: :omitted, effect: "auth", context: "request", site: "unchecked" }
}

test "a descendant can perform a required effect, but only for the entries that it inherited" {
  inheritance = each("await", "detach")
  report = audit(policy(), [
    Event.start("a"),
    Event.enter("a", "request"),
    Event.spawn("a", "b", "await"),
    Event.spawn("b", "c", inheritance),
    Event.enter("a", "request"),
    Event.effect("c", "auth"),
    Event.exit("a", "request"),
    Event.exit("a", "request"),
  ])

  expect broken(report).map(each => each.0) == if inheritance == "await" { [7] } else { [7, 8] }
}

test "an exemption doesn't excuse an omission, and an entry that's never left is only a fault" {
  report = audit(policy(), [
    Event.start("a"),
    Event.enter("a", "repair"),
    Event.enter("a", "request"),
    Event.exit("a", "request"),
    Event.exit("a", "repair"),
    Event.enter("a", "request"),
    Event.end("a"),
  ])

  expect broken(report) == [(4, "request")]
  expect faults(report) == [(6, :open_at_task_end("request", ""))]
}

test "an effect that's required twice is omitted once" {
  request = Context { name: "request", requires: ["auth", "auth"] }
  report = audit(Policy { effects: ["auth"], contexts: [request] }, [
    Event.start("a"),
    Event.enter("a", "request"),
    Event.exit("a", "request"),
  ])

  expect broken(report) == [(3, "request")]
}
