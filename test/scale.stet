// Audits large traces in the shapes that could make an auditor quadratic or overflow its stack.

import auditor { Auditor, Context, Event, Inheritance, Policy }

const count = 200_000

fn policy() -> Policy {
  Policy {
    effects: ["block", "log"],
    contexts: [Context { name: "lock", forbids: ["block"], requires: ["log"] }],
    inheritances: [
      Inheritance { name: "await", while_open: ["lock"] },
      Inheritance { name: "fork", for_life: ["lock"] },
    ],
  }
}

data WrongCounts { shape: Text, violations: Int, faults: Int }
data LongGroup { shape: Text, lines: Int }

// Audits the events that `produce` pushes while the task "0" is in an entry of its own.
fn check(shape: Str, violations: Int, faults: Int, produce: fn(edit Auditor)) {
  started = Clock.monotonic()
  var audit = Auditor.new(policy())
  audit.push(Event.start("0"))
  audit.push(Event.enter("0", "lock", key: "outermost"))
  produce(edit audit)
  audit.push(Event.effect("0", "log"))
  audit.push(Event.exit("0", "lock", key: "outermost"))

  report = audit.finish()
  found = report.groups.sum(group => group.violations.size)
  if found != violations or report.faults.size != faults {
    fail WrongCounts { shape, violations: found, faults: report.faults.size }
  }

  lines = "{report}".lines().size
  Console.print("{shape}: {lines} lines of report in {Clock.monotonic() - started}")

  // These traces have no sites, so a group has 11 lines about its route at most, and 4 others.
  for group in report.groups {
    size = "{group}".lines().size
    if size > 15 { fail LongGroup { shape, lines: size } }
  }
}

fn overlapping_entries(edit audit: Auditor) {
  for row in 0..count { audit.push(Event.enter("0", "lock", key: "{row}")) }
  audit.push(Event.effect("0", "log"))
  for row in 0..count {
    audit.push(Event.effect("0", "block"))
    audit.push(Event.exit("0", "lock", key: "{row}"))
  }
}

fn mismatched_exits(edit audit: Auditor) {
  for row in 0..count {
    audit.push(Event.enter("0", "lock", key: "{row}"))
    audit.push(Event.spawn("0", "child", "await"))
    audit.push(Event.effect("child", "block"))
    audit.push(Event.end("child"))
    audit.push(Event.exit("0", "lock"))
  }
}

fn running_siblings(edit audit: Auditor) {
  for task in 1..=count {
    audit.push(Event.spawn("0", "{task}", "await"))
    audit.push(Event.enter("{task}", "lock"))
  }

  for task in 1..=count {
    audit.push(Event.effect("{task}", "block"))
    audit.push(Event.effect("{task}", "log"))
    audit.push(Event.exit("{task}", "lock"))
  }
}

// Each task spawns the next from inside an entry and then ends, as an asynchronous loop does.
fn relay(edit audit: Auditor, inheritance: Str) {
  audit.push(Event.spawn("0", "1", inheritance))
  for task in 1..=count {
    audit.push(Event.enter("{task}", "lock"))
    audit.push(Event.effect("{task}", "log"))
    audit.push(Event.spawn("{task}", "{task + 1}", inheritance))
    audit.push(Event.exit("{task}", "lock"))
    audit.push(Event.end("{task}"))
  }

  audit.push(Event.effect("{count + 1}", "block"))
}

// Each task stays in an entry while all of its descendants run. The last of them is busy, both
// before and after the others leave.
fn recursion(edit audit: Auditor, depth: Int) {
  for task in 1..=depth {
    audit.push(Event.spawn("{task - 1}", "{task}", "await"))
    audit.push(Event.enter("{task}", "lock"))
    audit.push(Event.effect("{task}", "block"))
    audit.push(Event.effect("{task}", "log"))
  }

  for _ in 0..count { audit.push(Event.effect("{depth}", "log")) }
  for task in reverse 1..=depth { audit.push(Event.exit("{task}", "lock")) }
  for _ in 0..count {
    audit.push(Event.spawn("{depth}", "job", "await"))
    audit.push(Event.end("job"))
  }
}

fn main() {
  check("overlapping entries", count, 0, overlapping_entries)
  check("mismatched exits", count, 2 * count, mismatched_exits)
  check("running siblings", count, 0, running_siblings)
  check("relay while open", 1, 0, (edit audit) => relay(edit audit, "await"))
  check("relay for life", 1, 0, (edit audit) => relay(edit audit, "fork"))
  check("recursion", 2_000, 0, (edit audit) => recursion(edit audit, 2_000))
}
