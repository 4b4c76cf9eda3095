// Audits a million events or so that pass on an exemption, and the same with a context in its
// place to compare the times.

import auditor { Auditor, Context, Event, Exemption, Inheritance, Policy }
import ./support/benches { Bench }

const count = 250_000

fn policy() -> Policy {
  Policy {
    effects: ["mail"],
    contexts: [Context { name: "txn", forbids: ["mail"] }, Context { name: "lock" }],
    inheritances: [
      Inheritance { name: "await", while_open: ["txn", "lock"], exemptions: ["notice"] },
    ],
    exemptions: [Exemption { name: "notice", allows: ["mail"] }],
  }
}

fn spawned(edit audit: Auditor) {
  for task in 1..=count { audit.push(Event.spawn("0", "{task}", "await")) }
  for task in 1..=count {
    audit.push(Event.effect("{task}", "mail"))
    audit.push(Event.end("{task}"))
  }
}

fn pooled(edit audit: Auditor) {
  for job in 0..count { audit.push(Event.submit("0", "{job}", "await")) }
  for job in 0..count {
    audit.push(Event.run("w", "{job}"))
    audit.push(Event.effect("w", "mail"))
    audit.push(Event.done("w", "{job}"))
  }
}

// The worker submits each job from its last.
fn resubmitted(edit audit: Auditor) {
  audit.push(Event.submit("0", "0", "await"))
  for job in 0..count {
    audit.push(Event.run("w", "{job}"))
    audit.push(Event.effect("w", "mail"))
    audit.push(Event.submit("w", "{job + 1}", "await"))
    audit.push(Event.done("w", "{job}"))
  }
}

// Each task stays in the scope while all of its descendants run, and the last of them is busy.
fn recursion(edit audit: Auditor, scope: Str, depth: Int) {
  for task in 1..=depth {
    audit.push(Event.spawn("{task - 1}", "{task}", "await"))
    audit.push(Event.enter("{task}", scope))
  }

  audit.push(Event.spawn("{depth}", "leaf", "await"))
  for _ in 0..count { audit.push(Event.effect("leaf", "mail")) }
  for task in 1..=depth { audit.push(Event.exit("{task}", scope)) }
}

fn main() {
  // "0" is in a transaction and in the scope throughout, and "w" begins idle. Each mail is a
  // violation, unless the scope is the exemption.
  for (scope, violations) in [("lock", count), ("notice", 0)] {
    bench = Bench {
      policy: policy(),
      before: [
        Event.start("w"),
        Event.start("0"),
        Event.enter("0", "txn"),
        Event.enter("0", scope),
      ],
      after: [Event.exit("0", "txn"), Event.exit("0", scope)],
    }

    bench.check("spawns, passing {scope}", spawned, violations)
    bench.check("jobs, passing {scope}", pooled, violations)
    bench.check("resubmitted, passing {scope}", resubmitted, violations)
    bench.check(
      "recursion, passing {scope}",
      (edit audit) => recursion(edit audit, scope, 2_000),
      violations,
    )
  }
}
