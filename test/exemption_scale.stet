// Audits a million events or so that pass on an exemption, and the same with a context in its
// place to compare the times.

import auditor { Auditor, Context, Event, Exemption, Inheritance, Policy }

const count = 250_000

fn policy() -> Policy {
  Policy {
    effects: ["mail"],
    contexts: [Context { name: "txn", forbids: ["mail"] }, Context { name: "lock" }],
    inheritances: [
      Inheritance { name: "await", while_open: ["txn", "lock"], exemptions: ["notice"] },
    ],
    exemptions: [Exemption { name: "notice", allows: ["mail"] }],
  }
}

data WrongCounts { shape: Text, violations: Int, faults: Int }

// Audits the events that `produce` pushes while "0" is in a transaction and in the scope, and "w"
// is idle. Each of their mails is a violation, unless the scope is the exemption.
fn check(shape: Str, scope: Str, mails: Int, produce: fn(edit Auditor)) {
  started = Clock.monotonic()
  var audit = Auditor.new(policy())
  for task in ["w", "0"] { audit.push(Event.start(task)) }
  for name in ["txn", scope] { audit.push(Event.enter("0", name)) }
  produce(edit audit)
  for name in ["txn", scope] { audit.push(Event.exit("0", name)) }

  report = audit.finish()
  found = report.groups.sum(group => group.violations.size)
  if found != (if scope == "notice" { 0 } else { mails }) or not report.faults.is_empty() {
    fail WrongCounts { shape, violations: found, faults: report.faults.size }
  }

  Console.print("{shape}, passing {scope}: {Clock.monotonic() - started}")
}

fn spawned(edit audit: Auditor) {
  for task in 1..=count { audit.push(Event.spawn("0", "{task}", "await")) }
  for task in 1..=count {
    audit.push(Event.effect("{task}", "mail"))
    audit.push(Event.end("{task}"))
  }
}

fn pooled(edit audit: Auditor) {
  for job in 0..count { audit.push(Event.submit("0", "{job}", "await")) }
  for job in 0..count {
    audit.push(Event.run("w", "{job}"))
    audit.push(Event.effect("w", "mail"))
    audit.push(Event.done("w", "{job}"))
  }
}

// The worker submits each job from its last.
fn resubmitted(edit audit: Auditor) {
  audit.push(Event.submit("0", "0", "await"))
  for job in 0..count {
    audit.push(Event.run("w", "{job}"))
    audit.push(Event.effect("w", "mail"))
    audit.push(Event.submit("w", "{job + 1}", "await"))
    audit.push(Event.done("w", "{job}"))
  }
}

// Each task stays in the scope while all of its descendants run, and the last of them is busy.
fn recursion(edit audit: Auditor, scope: Str, depth: Int) {
  for task in 1..=depth {
    audit.push(Event.spawn("{task - 1}", "{task}", "await"))
    audit.push(Event.enter("{task}", scope))
  }

  audit.push(Event.spawn("{depth}", "leaf", "await"))
  for _ in 0..count { audit.push(Event.effect("leaf", "mail")) }
  for task in 1..=depth { audit.push(Event.exit("{task}", scope)) }
}

fn main() {
  for scope in ["lock", "notice"] {
    check("spawns", scope, count, spawned)
    check("jobs", scope, count, pooled)
    check("resubmitted", scope, count, resubmitted)
    check("recursion", scope, count, (edit audit) => recursion(edit audit, scope, 2_000))
  }
}
