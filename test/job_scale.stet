// Audits a million events or so through pools, and the like with spawns to compare the times.

import auditor { Auditor, Context, Event, Inheritance, Policy }
import ./support/benches { Bench }

const count = 250_000

fn policy() -> Policy {
  Policy {
    effects: ["mail", "log"],
    contexts: [Context { name: "txn", forbids: ["mail"], requires: ["log"] }],
    inheritances: [
      Inheritance { name: "await", while_open: ["txn"] },
      Inheritance { name: "pool", for_life: ["txn"] },
    ],
  }
}

// "a" hands out work in batches, all of which waits before any of it is done.
fn spawned(edit audit: Auditor, batch: Int) {
  for _ in 0..count / batch {
    for task in 0..batch { audit.push(Event.spawn("a", "{task}", "pool")) }
    for task in 0..batch {
      audit.push(Event.effect("{task}", "log"))
      audit.push(Event.effect("{task}", "mail"))
      audit.push(Event.end("{task}"))
    }
  }
}

fn pooled(edit audit: Auditor, batch: Int) {
  for _ in 0..count / batch {
    for job in 0..batch { audit.push(Event.submit("a", "{job}", "pool")) }
    for job in 0..batch {
      audit.push(Event.run("w", "{job}"))
      audit.push(Event.effect("w", "log"))
      audit.push(Event.effect("w", "mail"))
      audit.push(Event.done("w", "{job}"))
    }
  }
}

// The worker submits each job from its last.
fn resubmitted(edit audit: Auditor, worker: Str, inheritance: Str) {
  audit.push(Event.submit("a", "0", inheritance))
  for job in 0..count {
    audit.push(Event.run(worker, "{job}"))
    audit.push(Event.effect(worker, "mail"))
    audit.push(Event.submit(worker, "{job + 1}", inheritance))
    audit.push(Event.done(worker, "{job}"))
  }
}

// One task begins every job before it finishes any, and does nothing in between.
fn all_at_once(edit audit: Auditor) {
  for job in 0..count {
    audit.push(Event.submit("a", "{job}", "pool"))
    audit.push(Event.run("w", "{job}"))
  }

  audit.push(Event.effect("w", "mail"))
  for job in 0..count { audit.push(Event.done("w", "{job}")) }
}

// One task always has this many jobs under way, and performs an effect for each.
fn overlapping(edit audit: Auditor, width: Int, jobs: Int) {
  for job in 0..jobs + width {
    if job >= width { audit.push(Event.done("w", "{job - width}")) }
    if job >= jobs { continue }
    audit.push(Event.submit("a", "{job}", "pool"))
    audit.push(Event.run("w", "{job}"))
    audit.push(Event.effect("w", "mail"))
  }
}

// Each worker stays in an entry while the next runs its job. The last of them is busy, both before
// and after the others leave.
fn recursion(edit audit: Auditor, depth: Int) {
  for task in 1..=depth {
    audit.push(Event.submit(if task == 1 { "a" } else { "{task - 1}" }, "{task}", "await"))
    audit.push(Event.start("{task}"))
    audit.push(Event.run("{task}", "{task}"))
    audit.push(Event.enter("{task}", "txn"))
    audit.push(Event.effect("{task}", "mail"))
    audit.push(Event.effect("{task}", "log"))
  }

  for _ in 0..count { audit.push(Event.effect("{depth}", "log")) }
  for task in reverse 1..=depth { audit.push(Event.exit("{task}", "txn")) }
  for _ in 0..count {
    audit.push(Event.submit("{depth}", "job", "await"))
    audit.push(Event.run("w", "job"))
    audit.push(Event.done("w", "job"))
  }

  for task in 1..=depth { audit.push(Event.done("{task}", "{task}")) }
}

fn main() {
  // "a" is in a transaction throughout, and "w" begins idle.
  bench = Bench {
    policy: policy(),
    before: [Event.start("w"), Event.start("a"), Event.enter("a", "txn")],
    after: [Event.effect("a", "log"), Event.exit("a", "txn")],
  }

  for batch in [1, count] {
    pace = "{batch} at a time"
    bench.check("spawns, {pace}", (edit audit) => spawned(edit audit, batch), violations: count)
    bench.check("jobs, {pace}", (edit audit) => pooled(edit audit, batch), violations: count)
  }

  for worker in ["w", "a"] {
    for inheritance in ["await", "pool"] {
      bench.check(
        "resubmitted by {worker} through {inheritance}",
        (edit audit) => resubmitted(edit audit, worker, inheritance),
        violations: count,
      )
    }
  }

  bench.check("all run at once", all_at_once, violations: 1)
  bench.check(
    "1,000 run at once",
    (edit audit) => overlapping(edit audit, 1_000, 10_000),
    violations: 10_000,
  )
  bench.check("recursion", (edit audit) => recursion(edit audit, 2_000), violations: 2_000)
}
