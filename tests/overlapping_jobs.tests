// Which exemptions a task has while it's running several jobs.

import auditor { Event, Exemption, audit }
import ./helpers { broken, passing_policy, violations }

test "one job's exemption doesn't hide another's violation" {
  report = audit(passing_policy(), [
    Event.start("w"),
    Event.start("a"),
    Event.start("b"),
    Event.enter("a", "notice"),
    Event.submit("a", "j", "await"),
    Event.enter("b", "txn"),
    Event.submit("b", "k", "await"),
    Event.run("w", "j"),
    Event.run("w", "k"),
    Event.effect("w", "mail"),
    Event.done("w", "j"),
    Event.done("w", "k"),
    Event.exit("a", "notice"),
    Event.exit("b", "txn"),
  ])

  expect report.faults == []
  expect broken(report) == [(10, "txn")]
  origin = report.groups[0].violations[0].origin else panic("a forbidden effect has an origin")
  expect (origin.entered.task, origin.entered.number) == ("b", 6)
  expect origin.route().map(step => step.child) == ["k"]
}

test "a job that carries nothing suspends another's exemption, and keeps it from a child" {
  expect violations(passing_policy(), [
    Event.start("w"),
    Event.start("a"),
    Event.submit("a", "k", "await"),
    Event.enter("a", "txn"),
    Event.enter("a", "notice"),
    Event.submit("a", "j", "await"),
    Event.run("w", "j"),
    Event.effect("w", "mail"),
    Event.run("w", "k"),
    Event.effect("w", "mail"),
    Event.spawn("w", "c", "await"),
    Event.enter("w", "notice"),
    Event.effect("w", "mail"),
    Event.exit("w", "notice"),
    Event.done("w", "k"),
    Event.effect("w", "mail"),
    Event.effect("c", "mail"),
    Event.done("w", "j"),
    Event.exit("a", "notice"),
    Event.exit("a", "txn"),
  ]) == [(10, "txn"), (17, "txn")]
}

test "the jobs' entries needn't be the same, but each has to be open" {
  expect violations(passing_policy(), [
    Event.start("w"),
    Event.start("a"),
    Event.start("b"),
    Event.enter("a", "txn"),
    Event.enter("a", "notice"),
    Event.submit("a", "j", "await"),
    Event.enter("b", "notice"),
    Event.submit("b", "k", "await"),
    Event.run("w", "j"),
    Event.run("w", "k"),
    Event.effect("w", "mail"),
    Event.exit("b", "notice"),
    Event.effect("w", "mail"),
    Event.done("w", "k"),
    Event.effect("w", "mail"),
    Event.done("w", "j"),
    Event.exit("a", "notice"),
    Event.exit("a", "txn"),
  ]) == [(13, "txn")]
}

test "an exemption that a task inherited at its spawn counts whatever jobs it runs" {
  expect violations(passing_policy(), [
    Event.start("w"),
    Event.start("a"),
    Event.submit("a", "k", "await"),
    Event.enter("a", "txn"),
    Event.enter("a", "notice"),
    Event.submit("a", "j", "await"),
    Event.run("w", "j"),
    Event.spawn("w", "c", "await"),
    Event.run("c", "k"),
    Event.effect("c", "mail"),
    Event.done("c", "k"),
    Event.done("w", "j"),
    Event.exit("a", "notice"),
    Event.exit("a", "txn"),
  ]) == []
}

test "a task passes on its own entry into an exemption, and not one that only some jobs carry" {
  handoff: List<Event> = each(
    [Event.start("spare"), Event.spawn("w", "c", "await"), Event.end("spare")],
    [Event.start("c"), Event.submit("w", "next", "await"), Event.run("c", "next")],
  )

  before = [
    Event.start("w"),
    Event.start("a"),
    Event.submit("a", "k", "await"),
    Event.enter("a", "txn"),
    Event.enter("a", "notice"),
    Event.submit("a", "j", "await"),
    Event.run("w", "j"),
    Event.run("w", "k"),
    Event.enter("w", "notice"),
  ]

  after = [Event.effect("c", "mail"), Event.exit("w", "notice"), Event.effect("c", "mail")]
  expect broken(audit(passing_policy(), before[..] + handoff + after[..])) == [(15, "txn")]
}

test "two jobs with different exemptions have neither, though both allow the effect" {
  var lenient = passing_policy()
  lenient.exemptions.push(Exemption { name: "digest", allows: ["mail"] })
  lenient.inheritances[0].exemptions.push("digest")
  report = audit(lenient, [
    Event.enter("w", "txn"),
    Event.enter("a", "notice"),
    Event.submit("a", "j", "await"),
    Event.enter("b", "digest"),
    Event.submit("b", "k", "await"),
    Event.run("w", "j"),
    Event.run("w", "k"),
    Event.effect("w", "mail"),
  ])

  expect broken(report) == [(8, "txn")]
}

test "a task that spawns its own name passes on an exemption only if all its jobs had it" {
  (job, expected): (Text, List<(Int, Text)>) = each(("approved", []), ("plain", [(9, "txn")]))
  report = audit(passing_policy(), [
    Event.submit("a", "plain", "await"),
    Event.enter("a", "txn"),
    Event.enter("a", "notice"),
    Event.submit("a", "j", "await"),
    Event.submit("a", "approved", "await"),
    Event.run("w", "j"),
    Event.run("w", job),
    Event.spawn("w", "w", "await"),
    Event.effect("w", "mail"),
  ])

  expect broken(report) == expected
}

test "an event loop whose steps don't overlap reports just the mails that weren't approved" {
  var trace: List<Event> = [Event.start("w")]
  for request in 0..100 {
    trace.append([Event.start("{request}"), Event.enter("{request}", "txn")])
    if request == 7 { trace.push(Event.enter("7", "notice")) }
    trace.push(Event.submit("{request}", "{request}.0", "await"))
  }

  for step in 0..2 {
    for request in 0..100 {
      trace.push(Event.run("w", "{request}.{step}"))
      trace.push(
        if step == 0 {
          Event.submit("w", "{request}.1", "await")
        } else {
          Event.effect("w", "mail")
        }
      )
      trace.push(Event.done("w", "{request}.{step}"))
    }
  }

  found = audit(passing_policy(), trace).groups.flat_map(group => group.violations)
  expect found.filter_map(violation => violation.origin?.entered.task)
    == List.filled_by(100, request => "{request}").filter(name => name != "7")
}

test "an heir of jobs that all have an exemption keeps it while any of their entries is open" {
  report = audit(passing_policy(), [
    Event.start("w"),
    Event.start("a"),
    Event.start("b"),
    Event.enter("w", "txn"),
    Event.enter("a", "notice"),
    Event.submit("a", "j", "await"),
    Event.enter("b", "notice"),
    Event.submit("b", "k", "await"),
    Event.run("w", "j"),
    Event.run("w", "k"),
    Event.spawn("w", "c", "await"),
    Event.exit("a", "notice"),
    Event.effect("w", "mail"),
    Event.effect("c", "mail"),
    Event.exit("b", "notice"),
    Event.effect("c", "mail"),
    Event.done("w", "j"),
    Event.done("w", "k"),
    Event.exit("w", "txn"),
  ])

  expect "{report}" == """
    mail inside txn (1 violation)
      entered by w (event 4)
      performed by w (event 13)

    mail inside txn (1 violation)
      entered by w (event 4)
      passed to c through await by w (event 11)
      performed by c (event 16)
    """
}
