// How contexts follow jobs to the tasks that run them.

import auditor { Event, Place, Spawn, SpawnSite, Violation, audit }
import ./helpers { broken, faults, first_route, policy }

// Returns a line for each violation of each group, in which a job's step has its submit and its
// run.
fn stories(trace: [Event]) -> List<List<Text>> {
  report = audit(policy(), trace)
  expect report.faults == []
  report.groups.map(group => group.violations.map(story))
}

fn story(violation: Violation) -> Text {
  what = "{violation.at.number}: {violation.rule.name} {violation.effect} {violation.context}"
  origin = violation.origin else return what
  steps = origin.route().map(step => {
    if step.run is some(run) {
      " > job {step.child} {step.at.number}-{run.number}"
    } else {
      " > {step.child} {step.at.number}"
    }
  })

  "{what} from {origin.entered.number}{steps.join("")}"
}

test "jobs from one submit have one cause, whichever worker ran them" {
  report = audit(policy(), [
    Event.start("v"),
    Event.start("w"),
    Event.start("a"),
    Event.enter("a", "txn", "o.py:1"),
    Event.submit("a", "j1", "pool", "o.py:2"),
    Event.submit("a", "j2", "pool", "o.py:2"),
    Event.effect("w", "mail"),
    Event.exit("a", "txn"),
    Event.run("w", "j2", "pool.py:9"),
    Event.effect("w", "mail", "m.py:8"),
    Event.run("v", "j1"),
    Event.effect("v", "mail", "m.py:8"),
    Event.done("v", "j1"),
    Event.done("w", "j2"),
    Event.effect("w", "mail"),
  ])

  expect "{report}" == """
    mail inside txn (2 violations)
      entered by a at o.py:1 (event 4)
      passed to job j2 through pool by a at o.py:2 (event 6), run by w at pool.py:9 (event 9)
      performed by w at m.py:8 (event 10)
      performed 1 more time at m.py:8
    """

  expect report.groups[0].cause.passed_by == SpawnSite { inheritance: "pool", site: "o.py:2" }
  at = Place { number: 6, task: "a", site: "o.py:2" }
  run = Frozen.of(Place { number: 9, task: "w", site: "pool.py:9" })
  expect first_route(report.groups[0]) == [Spawn { child: "j2", inheritance: "pool", at, run }]
}

test "a job's open entries permit effects and are credited with them, until they're left" {
  expect stories([
    Event.start("w"),
    Event.start("a"),
    Event.enter("a", "request"),
    Event.enter("a", "txn"),
    Event.submit("a", "j", "await"),
    Event.run("w", "j"),
    Event.effect("w", "auth"),
    Event.effect("w", "write"),
    Event.exit("a", "txn"),
    Event.effect("w", "write"),
    Event.effect("w", "mail"),
    Event.done("w", "j"),
    Event.exit("a", "request"),
  ]) == [["10: outside write txn"]]
}

test "a job is run in its worker's contexts and exemptions, and carries no exemption" {
  expect stories([
    Event.start("w"),
    Event.enter("w", "drawing"),
    Event.start("a"),
    Event.submit("a", "j1", "pool"),
    Event.enter("a", "txn"),
    Event.enter("a", "notice"),
    Event.submit("a", "j2", "pool"),
    Event.run("w", "j1"),
    Event.effect("w", "mail"),
    Event.effect("w", "block"),
    Event.done("w", "j1"),
    Event.run("w", "j2"),
    Event.effect("w", "mail"),
    Event.enter("w", "notice"),
    Event.effect("w", "mail"),
    Event.done("w", "j2"),
    Event.exit("w", "notice"),
    Event.exit("w", "drawing"),
    Event.exit("a", "notice"),
    Event.exit("a", "txn"),
  ]) == [["10: forbidden block drawing from 2"], ["13: forbidden mail txn from 5 > job j2 7-12"]]
}

test "what's spawned or submitted during a job keeps its contexts afterward" {
  expect stories([
    Event.start("w"),
    Event.start("a"),
    Event.enter("a", "txn"),
    Event.submit("a", "j", "pool"),
    Event.exit("a", "txn"),
    Event.end("a"),
    Event.run("w", "j"),
    Event.spawn("w", "c", "await"),
    Event.done("w", "j"),
    Event.spawn("w", "d", "pool"),
    Event.effect("d", "mail"),
    Event.submit("c", "j", "await"),
    Event.end("c"),
    Event.run("d", "j"),
    Event.effect("d", "mail"),
    Event.done("d", "j"),
  ]) == [["15: forbidden mail txn from 3 > job j 4-7 > c 8 > job j 12-14"]]
}

test "an entry that reaches a task in several ways shows the first that's in force" {
  expect stories([
    Event.start("a"),
    Event.enter("a", "txn"),
    Event.submit("a", "j1", "await"),
    Event.submit("a", "j2", "pool"),
    Event.submit("a", "j3", "pool"),
    Event.run("a", "j1"),
    Event.run("a", "j3"),
    Event.run("a", "j2"),
    Event.effect("a", "mail"),
    Event.exit("a", "txn"),
    Event.effect("a", "mail"),
    Event.done("a", "j3"),
    Event.effect("a", "mail"),
    Event.done("a", "j2"),
    Event.effect("a", "mail"),
    Event.done("a", "j1"),
  ])
    == [
      ["9: forbidden mail txn from 2"],
      ["11: forbidden mail txn from 2 > job j3 5-7", "13: forbidden mail txn from 2 > job j2 4-8"],
    ]
}

test "a job's entry may be older than one that its worker has for life" {
  expect stories([
    Event.start("a"),
    Event.enter("a", "txn"),
    Event.submit("a", "j", "await"),
    Event.start("b"),
    Event.enter("b", "txn"),
    Event.spawn("b", "w", "pool"),
    Event.exit("b", "txn"),
    Event.run("w", "j"),
    Event.spawn("w", "c", "await"),
    Event.effect("w", "write"),
    Event.done("w", "j"),
    Event.effect("w", "write"),
    Event.effect("c", "mail"),
    Event.exit("a", "txn"),
    Event.effect("c", "mail"),
  ])
    == [
      ["12: outside write txn"],
      ["13: forbidden mail txn from 2 > job j 3-8 > c 9"],
      ["15: forbidden mail txn from 5 > w 6 > c 9"],
    ]
}

test "finishing a task's first job leaves the others in the order that it ran them" {
  submits = ["j1", "j2", "j3"].map(job => Event.submit("a", job, "pool"))
  runs = ["j1", "j2", "j3"].map(job => Event.run("w", job))
  expect stories(
    [Event.start("w"), Event.start("a"), Event.enter("a", "txn")] + submits + runs + [
      Event.done("w", "j1"),
      Event.effect("w", "mail"),
      Event.done("w", "j2"),
      Event.done("w", "j3"),
      Event.exit("a", "txn"),
    ]
  ) == [["11: forbidden mail txn from 3 > job j2 5-8"]]
}

test "an heir of two jobs from one submitter has each entry by the first job that carried it" {
  expect stories([
    Event.start("w"),
    Event.start("a"),
    Event.enter("a", "txn", key: "outer"),
    Event.submit("a", "j1", "await"),
    Event.enter("a", "txn", key: "inner"),
    Event.submit("a", "j2", "await"),
    Event.run("w", "j1"),
    Event.run("w", "j2"),
    Event.spawn("w", "c", "await"),
    Event.done("w", "j1"),
    Event.done("w", "j2"),
    Event.effect("c", "mail"),
    Event.exit("a", "txn", key: "outer"),
    Event.effect("c", "mail"),
    Event.exit("a", "txn", key: "inner"),
    Event.effect("c", "mail"),
  ])
    == [
      [
        "12: forbidden mail txn from 3 > job j1 4-7 > c 9",
        "14: forbidden mail txn from 5 > job j2 6-8 > c 9",
      ],
    ]
}

test "an entry that's made during a job stays open after it" {
  expect stories([
    Event.start("w"),
    Event.submit("w", "j", "await"),
    Event.run("w", "j"),
    Event.enter("w", "txn"),
    Event.done("w", "j"),
    Event.effect("w", "mail"),
    Event.exit("w", "txn"),
  ]) == [["6: forbidden mail txn from 4"]]
}

test "a refused submit, run or done changes no job" {
  report = audit(policy(), [
    Event.start("w"),
    Event.start("v"),
    Event.enter("v", "txn"),
    Event.submit("v", "j", "pool"),
    Event.exit("v", "txn"),
    Event.submit("w", "j", "pool"),
    Event.run("w", "j"),
    Event.run("v", "j"),
    Event.effect("v", "mail"),
    Event.done("v", "j"),
    Event.effect("w", "mail"),
    Event.done("w", "j"),
  ])

  expect broken(report) == [(11, "txn")]
  expect faults(report)
    == [(6, :already_submitted("j")), (8, :not_waiting("j")), (10, :unmatched_done("j"))]
}

test "a task that submits each job from its last has one long route" {
  set_time_limit(120s)
  var trace: List<Event> = [
    Event.start("w"),
    Event.enter("w", "txn"),
    Event.submit("w", "j1", "pool"),
    Event.exit("w", "txn"),
  ]

  for turn in 1..100_000 {
    trace.push(Event.run("w", "j{turn}"))
    trace.push(Event.submit("w", "j{turn + 1}", "pool"))
    trace.push(Event.done("w", "j{turn}"))
  }

  trace.append([Event.run("w", "j100000"), Event.effect("w", "mail"), Event.done("w", "j100000")])
  report = audit(policy(), trace)
  expect broken(report) == [(300_003, "txn")] and report.faults == []
  expect first_route(report.groups[0]).size == 100_000

  text = "{report}"
  lines = text.lines()
  expect lines.size == 14
  expect lines[0] == "mail inside txn (1 violation)"
  expect lines[7] == "  passed on 99990 more times"
}

test "one effect counts for every job's request, and one job's entry permits a write" {
  expect stories([
    Event.start("w"),
    Event.start("a"),
    Event.start("b"),
    Event.enter("a", "request"),
    Event.enter("a", "txn"),
    Event.submit("a", "j", "await"),
    Event.enter("b", "request"),
    Event.submit("b", "k", "await"),
    Event.run("w", "j"),
    Event.run("w", "k"),
    Event.effect("w", "auth"),
    Event.effect("w", "write"),
    Event.done("w", "j"),
    Event.effect("w", "write"),
    Event.done("w", "k"),
    Event.exit("a", "txn"),
    Event.exit("a", "request"),
    Event.exit("b", "request"),
  ]) == [["14: outside write txn"]]
}

test "a timer's next tick takes the context of a job that was running beside it" {
  report = audit(policy(), [
    Event.start("w"),
    Event.start("a"),
    Event.submit("w", "t1", "await"),
    Event.enter("a", "txn"),
    Event.submit("a", "j", "pool"),
    Event.exit("a", "txn"),
    Event.run("w", "t1"),
    Event.run("w", "j"),
    Event.submit("w", "t2", "await"),
    Event.done("w", "j"),
    Event.done("w", "t1"),
    Event.run("w", "t2"),
    Event.effect("w", "mail"),
    Event.done("w", "t2"),
    Event.effect("w", "mail"),
  ])

  expect "{report}" == """
    mail inside txn (1 violation)
      entered by a (event 4)
      passed to job j through pool by a (event 5), run by w (event 8)
      passed to job t2 through await by w (event 9), run by w (event 12)
      performed by w (event 13)
    """
}
