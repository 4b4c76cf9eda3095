// Audits large traces in the shapes that could make an auditor quadratic or overflow its stack.

import auditor { Auditor, Context, Event, Inheritance, Policy }
import ./support/benches { Bench }

const count = 200_000

fn policy() -> Policy {
  Policy {
    effects: ["block", "log"],
    contexts: [Context { name: "lock", forbids: ["block"], requires: ["log"] }],
    inheritances: [
      Inheritance { name: "await", while_open: ["lock"] },
      Inheritance { name: "pool", for_life: ["lock"] },
    ],
  }
}

fn overlapping_entries(edit audit: Auditor) {
  for row in 0..count { audit.push(Event.enter("0", "lock", key: "{row}")) }
  audit.push(Event.effect("0", "log"))
  for row in 0..count {
    audit.push(Event.effect("0", "block"))
    audit.push(Event.exit("0", "lock", key: "{row}"))
  }
}

fn mismatched_exits(edit audit: Auditor) {
  for row in 0..count {
    audit.push(Event.enter("0", "lock", key: "{row}"))
    audit.push(Event.spawn("0", "child", "await"))
    audit.push(Event.effect("child", "block"))
    audit.push(Event.end("child"))
    audit.push(Event.exit("0", "lock"))
  }
}

fn running_siblings(edit audit: Auditor) {
  for task in 1..=count {
    audit.push(Event.spawn("0", "{task}", "await"))
    audit.push(Event.enter("{task}", "lock"))
  }

  for task in 1..=count {
    audit.push(Event.effect("{task}", "block"))
    audit.push(Event.effect("{task}", "log"))
    audit.push(Event.exit("{task}", "lock"))
  }
}

// Each task spawns the next from inside an entry and then ends, as an asynchronous loop does.
fn relay(edit audit: Auditor, inheritance: Str) {
  audit.push(Event.spawn("0", "1", inheritance))
  for task in 1..=count {
    audit.push(Event.enter("{task}", "lock"))
    audit.push(Event.effect("{task}", "log"))
    audit.push(Event.spawn("{task}", "{task + 1}", inheritance))
    audit.push(Event.exit("{task}", "lock"))
    audit.push(Event.end("{task}"))
  }

  audit.push(Event.effect("{count + 1}", "block"))
}

// Each task stays in an entry while all of its descendants run. The last of them is busy, both
// before and after the others leave.
fn recursion(edit audit: Auditor, depth: Int) {
  for task in 1..=depth {
    audit.push(Event.spawn("{task - 1}", "{task}", "await"))
    audit.push(Event.enter("{task}", "lock"))
    audit.push(Event.effect("{task}", "block"))
    audit.push(Event.effect("{task}", "log"))
  }

  for _ in 0..count { audit.push(Event.effect("{depth}", "log")) }
  for task in reverse 1..=depth { audit.push(Event.exit("{task}", "lock")) }
  for _ in 0..count {
    audit.push(Event.spawn("{depth}", "child", "await"))
    audit.push(Event.end("child"))
  }
}

fn main() {
  // The task "0" is in an entry of its own throughout.
  bench = Bench {
    policy: policy(),
    before: [Event.start("0"), Event.enter("0", "lock", key: "outermost")],
    after: [Event.effect("0", "log"), Event.exit("0", "lock", key: "outermost")],
  }

  bench.check("overlapping entries", overlapping_entries, violations: count)
  bench.check("mismatched exits", mismatched_exits, violations: count, faults: 2 * count)
  bench.check("running siblings", running_siblings, violations: count)
  bench.check("relay while open", (edit audit) => relay(edit audit, "await"), violations: 1)
  bench.check("relay for life", (edit audit) => relay(edit audit, "pool"), violations: 1)
  bench.check("recursion", (edit audit) => recursion(edit audit, 2_000), violations: 2_000)
}
