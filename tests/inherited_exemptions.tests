// How exemptions go with work that's handed on.

import auditor { Context, Event, Policy, audit }
import ./helpers { broken, passing_policy, violations }

test "a job gets the exemption along with the lock" {
  report = audit(passing_policy(), [
    Event.start("w"),
    Event.start("a"),
    Event.enter("a", "lock"),
    Event.enter("a", "flush"),
    Event.submit("a", "j", "await"),
    Event.run("w", "j"),
    Event.effect("w", "block"),
    Event.done("w", "j"),
    Event.exit("a", "flush"),
    Event.exit("a", "lock"),
  ])

  expect report.is_clean()
}

test "a child gets the listed exemptions that its parent has at the spawn" {
  expect violations(passing_policy(), [
    Event.start("a"),
    Event.enter("a", "txn"),
    Event.spawn("a", "b", "trusted_pool"),
    Event.enter("a", "notice"),
    Event.spawn("a", "c", "trusted_pool"),
    Event.spawn("a", "d", "pool"),
    Event.spawn("c", "e", "await"),
    Event.spawn("d", "f", "trusted_pool"),
    Event.effect("b", "mail"),
    Event.effect("c", "mail"),
    Event.effect("d", "mail"),
    Event.effect("e", "mail"),
    Event.effect("f", "mail"),
    Event.exit("a", "notice"),
    Event.exit("a", "txn"),
  ]) == [(9, "txn"), (11, "txn"), (13, "txn")]
}

test "an inherited exemption excuses only its effects, in its contexts" {
  expect violations(passing_policy(), [
    Event.start("w"),
    Event.enter("w", "drawing"),
    Event.start("a"),
    Event.enter("a", "txn"),
    Event.enter("a", "lock"),
    Event.enter("a", "flush"),
    Event.submit("a", "j", "await"),
    Event.run("w", "j"),
    Event.effect("w", "block"),
    Event.effect("w", "mail"),
    Event.done("w", "j"),
    Event.exit("a", "flush"),
    Event.exit("a", "lock"),
    Event.exit("a", "txn"),
    Event.exit("w", "drawing"),
  ]) == [(9, "drawing"), (10, "txn")]
}

test "a worker has a job's exemption from run to done, and its child keeps it" {
  expect violations(passing_policy(), [
    Event.start("w"),
    Event.enter("w", "txn"),
    Event.start("a"),
    Event.enter("a", "notice"),
    Event.submit("a", "j", "trusted_pool"),
    Event.effect("w", "mail"),
    Event.run("w", "j"),
    Event.effect("w", "mail"),
    Event.spawn("w", "c", "trusted_pool"),
    Event.done("w", "j"),
    Event.effect("w", "mail"),
    Event.effect("c", "mail"),
    Event.exit("a", "notice"),
    Event.exit("w", "txn"),
  ]) == [(6, "txn"), (11, "txn")]
}

test "a task can't leave an exemption that it inherited" {
  report = audit(passing_policy(), [
    Event.start("a"),
    Event.enter("a", "txn"),
    Event.enter("a", "notice"),
    Event.spawn("a", "b", "trusted_pool"),
    Event.exit("b", "notice"),
    Event.enter("b", "notice"),
    Event.exit("b", "notice"),
    Event.effect("b", "mail"),
    Event.end("b"),
    Event.exit("a", "notice"),
    Event.exit("a", "txn"),
  ])

  expect report.groups.is_empty()
  expect report.faults.map(fault => "{fault}")
    == ["an exit from notice with no open entry, by b (event 5)"]
}

fn mistake_in(mistaken: Policy) -> Text {
  _ = audit(mistaken, []) catch e { return "{e}" }
  "no mistake"
}

test "contexts and exemptions each go in their own lists" {
  var with_context = passing_policy(), with_exemption = passing_policy()
  with_context.inheritances[1].exemptions.push("txn")
  with_exemption.inheritances[1].for_life.push("notice")
  expect mistake_in(with_context) == `"pool" names the exemption "txn", which isn't declared`
  expect mistake_in(with_exemption) == `"pool" names the context "notice", which isn't declared`
}

test "an inherited exemption ends with its entry, even for an heir that has the context for life" {
  handoff: List<Event> = each(
    [Event.spawn("a", "b", "trusted_pool"), Event.spawn("b", "w", "trusted_pool"), Event.end("b")],
    [Event.start("w"), Event.submit("a", "j", "trusted_pool"), Event.run("w", "j")],
  )

  before = [Event.start("a"), Event.enter("a", "txn"), Event.enter("a", "notice")]
  after = [
    Event.effect("w", "mail"),
    Event.exit("a", "notice"),
    Event.effect("w", "mail"),
    Event.enter("a", "notice"),
    Event.effect("w", "mail"),
  ]

  report = audit(passing_policy(), before[..] + handoff + after[..])
  expect broken(report) == [(9, "txn"), (11, "txn")]
}

test "a job that's run after its exemption has closed isn't excused" {
  report = audit(passing_policy(), [
    Event.start("w"),
    Event.start("a"),
    Event.enter("a", "txn"),
    Event.enter("a", "notice"),
    Event.submit("a", "j", "trusted_pool"),
    each(Event.exit("a", "notice"), Event.end("a")),
    Event.run("w", "j"),
    Event.effect("w", "mail"),
  ])

  expect broken(report) == [(8, "txn")]
}

test "an heir keeps an exemption while any entry that it inherited is open" {
  (first, second) = each(("outer", "inner"), ("inner", "outer"))
  expect violations(passing_policy(), [
    Event.start("a"),
    Event.enter("a", "txn"),
    Event.enter("a", "notice", key: "outer"),
    Event.enter("a", "notice", key: "inner"),
    Event.spawn("a", "b", "trusted_pool"),
    Event.exit("a", "notice", key: first),
    Event.effect("b", "mail"),
    Event.exit("a", "notice", key: second),
    Event.effect("b", "mail"),
    Event.exit("a", "txn"),
  ]) == [(9, "txn")]
}

test "a job that's submitted during another keeps the exemption after that one's done" {
  expect violations(passing_policy(), [
    Event.start("w"),
    Event.enter("w", "txn"),
    Event.start("a"),
    Event.enter("a", "notice"),
    Event.submit("a", "first", "trusted_pool"),
    Event.run("w", "first"),
    Event.submit("w", "listed", "trusted_pool"),
    Event.submit("w", "unlisted", "pool"),
    Event.done("w", "first"),
    Event.run("w", "unlisted"),
    Event.effect("w", "mail"),
    Event.run("w", "listed"),
    Event.effect("w", "mail"),
    Event.done("w", "unlisted"),
    Event.effect("w", "mail"),
    Event.done("w", "listed"),
    Event.exit("a", "notice"),
    Event.exit("w", "txn"),
  ]) == [(11, "txn"), (13, "txn")]
}

test "an inherited exemption lifts `required_for`, but not `requires`" {
  var strict = passing_policy()
  strict.contexts.push(Context { name: "outbox", required_for: ["mail"], requires: ["mail"] })
  report = audit(strict, [
    Event.start("a"),
    Event.enter("a", "notice"),
    Event.spawn("a", "b", "trusted_pool"),
    Event.effect("b", "mail"),
    Event.enter("b", "outbox"),
    Event.exit("b", "outbox"),
    Event.exit("a", "notice"),
    Event.effect("b", "mail"),
  ])

  expect broken(report) == [(6, "outbox"), (8, "outbox")]
}
