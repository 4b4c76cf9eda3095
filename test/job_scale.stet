// Audits a million events or so through pools, and the like with spawns to compare the times.

import auditor { Auditor, Context, Event, Inheritance, Policy }

const count = 250_000

fn policy() -> Policy {
  Policy {
    effects: ["mail", "log"],
    contexts: [Context { name: "txn", forbids: ["mail"], requires: ["log"] }],
    inheritances: [
      Inheritance { name: "await", while_open: ["txn"] },
      Inheritance { name: "pool", for_life: ["txn"] },
    ],
  }
}

data WrongCounts { shape: Text, violations: Int, faults: Int }

// Audits the events that `produce` pushes while "a" is in a transaction, and "w" is idle.
fn check(shape: Str, violations: Int, produce: fn(edit Auditor)) {
  started = Clock.monotonic()
  var audit = Auditor.new(policy())
  for event in [Event.start("w"), Event.start("a"), Event.enter("a", "txn")] { audit.push(event) }
  produce(edit audit)
  audit.push(Event.effect("a", "log"))
  audit.push(Event.exit("a", "txn"))

  report = audit.finish()
  found = report.groups.sum(group => group.violations.size)
  if found != violations or not report.faults.is_empty() {
    fail WrongCounts { shape, violations: found, faults: report.faults.size }
  }

  lines = "{report}".lines().size
  Console.print("{shape}: {lines} lines of report in {Clock.monotonic() - started}")
}

// "a" hands out work in batches, all of which waits before any of it is done.
fn spawned(edit audit: Auditor, batch: Int) {
  for _ in 0..count / batch {
    for task in 0..batch { audit.push(Event.spawn("a", "{task}", "pool")) }
    for task in 0..batch {
      audit.push(Event.effect("{task}", "log"))
      audit.push(Event.effect("{task}", "mail"))
      audit.push(Event.end("{task}"))
    }
  }
}

fn pooled(edit audit: Auditor, batch: Int) {
  for _ in 0..count / batch {
    for job in 0..batch { audit.push(Event.submit("a", "{job}", "pool")) }
    for job in 0..batch {
      audit.push(Event.run("w", "{job}"))
      audit.push(Event.effect("w", "log"))
      audit.push(Event.effect("w", "mail"))
      audit.push(Event.done("w", "{job}"))
    }
  }
}

// The worker submits each job from its last.
fn resubmitted(edit audit: Auditor, worker: Str, inheritance: Str) {
  audit.push(Event.submit("a", "0", inheritance))
  for job in 0..count {
    audit.push(Event.run(worker, "{job}"))
    audit.push(Event.effect(worker, "mail"))
    audit.push(Event.submit(worker, "{job + 1}", inheritance))
    audit.push(Event.done(worker, "{job}"))
  }
}

// One task begins every job before it finishes any, and does nothing in between.
fn all_at_once(edit audit: Auditor) {
  for job in 0..count {
    audit.push(Event.submit("a", "{job}", "pool"))
    audit.push(Event.run("w", "{job}"))
  }

  audit.push(Event.effect("w", "mail"))
  for job in 0..count { audit.push(Event.done("w", "{job}")) }
}

// One task always has this many jobs under way, and performs an effect for each.
fn overlapping(edit audit: Auditor, width: Int, jobs: Int) {
  for job in 0..jobs + width {
    if job >= width { audit.push(Event.done("w", "{job - width}")) }
    if job >= jobs { continue }
    audit.push(Event.submit("a", "{job}", "pool"))
    audit.push(Event.run("w", "{job}"))
    audit.push(Event.effect("w", "mail"))
  }
}

// Each worker stays in an entry while the next runs its job. The last of them is busy, both before
// and after the others leave.
fn recursion(edit audit: Auditor, depth: Int) {
  for task in 1..=depth {
    audit.push(Event.submit(if task == 1 { "a" } else { "{task - 1}" }, "{task}", "await"))
    audit.push(Event.start("{task}"))
    audit.push(Event.run("{task}", "{task}"))
    audit.push(Event.enter("{task}", "txn"))
    audit.push(Event.effect("{task}", "mail"))
    audit.push(Event.effect("{task}", "log"))
  }

  for _ in 0..count { audit.push(Event.effect("{depth}", "log")) }
  for task in reverse 1..=depth { audit.push(Event.exit("{task}", "txn")) }
  for _ in 0..count {
    audit.push(Event.submit("{depth}", "job", "await"))
    audit.push(Event.run("w", "job"))
    audit.push(Event.done("w", "job"))
  }

  for task in 1..=depth { audit.push(Event.done("{task}", "{task}")) }
}

fn main() {
  for batch in [1, count] {
    check("spawns, {batch} at a time", count, (edit audit) => spawned(edit audit, batch))
    check("jobs, {batch} at a time", count, (edit audit) => pooled(edit audit, batch))
  }

  for worker in ["w", "a"] {
    for inheritance in ["await", "pool"] {
      shape = "resubmitted by {worker} through {inheritance}"
      check(shape, count, (edit audit) => resubmitted(edit audit, worker, inheritance))
    }
  }

  check("all run at once", 1, all_at_once)
  check("1,000 run at once", 10_000, (edit audit) => overlapping(edit audit, 1_000, 10_000))
  check("recursion", 2_000, (edit audit) => recursion(edit audit, 2_000))
}
