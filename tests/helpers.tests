import auditor { Auditor, Context, Event, Exemption, Inheritance, Policy, Problem, Report }
import runtime

pub fn policy() -> Policy {
  Policy {
    effects: ["block", "mail", "write", "authorize"],
    contexts: [
      Context { name: "drawing", forbids: ["block"] },
      Context { name: "lock", forbids: ["block"] },
      Context { name: "transaction", forbids: ["mail"], required_for: ["write"] },
      Context { name: "request", requires: ["authorize"] },
    ],
    inheritances: [
      Inheritance { name: "await", while_open: ["lock", "transaction", "request"] },
      Inheritance { name: "background", for_life: ["transaction"] },
      Inheritance { name: "detach" },
    ],
    exemptions: [
      Exemption { name: "may_block", allows: ["block"] },
      Exemption { name: "splash", allows: ["block"], only_for: ["drawing"] },
      Exemption { name: "migration", allows: ["write", "authorize"] },
    ],
  }
}

// A policy with one context, which can be passed on in either way.
pub fn txn_policy() -> Policy {
  Policy {
    effects: ["mail", "write"],
    contexts: [Context { name: "txn", forbids: ["mail"], required_for: ["write"] }],
    inheritances: [
      Inheritance { name: "bg", for_life: ["txn"] },
      Inheritance { name: "await", while_open: ["txn"] },
    ],
    exemptions: [Exemption { name: "repair", allows: ["write"] }],
  }
}

pub fn run(trace: [Event]) -> Report { auditor.audit(policy(), trace) }

// A policy for pools and event loops.
pub fn job_policy() -> Policy {
  Policy {
    effects: ["mail", "write", "block", "auth"],
    contexts: [
      Context { name: "txn", forbids: ["mail"], required_for: ["write"] },
      Context { name: "loop", forbids: ["block"] },
      Context { name: "request", requires: ["auth"] },
    ],
    inheritances: [
      Inheritance { name: "pool", for_life: ["txn"] },
      Inheritance { name: "await", while_open: ["txn", "request"] },
    ],
    exemptions: [Exemption { name: "notice", allows: ["mail"] }],
  }
}

pub fn run_jobs(trace: [Event]) -> Report { auditor.audit(job_policy(), trace) }

// Returns each fault with the number of its event.
pub fn faults(report: Report) -> List<(Int, Problem)> {
  report.faults.map(fault => (fault.at.number, fault.problem))
}

// Returns each violation's event number and context, in the order of the trace.
pub fn broken(report: Report) -> List<(Int, Text)> {
  all = report.groups.flat_map(group => group.violations)
  all.map(violation => (violation.at.number, violation.context)).sorted()
}

// Steps measure work, and are the same on any machine.
pub fn steps_to_push(edit audit: Auditor, events: [Event]) -> Int {
  before = steps_so_far()
  for event in events { audit.push(event) }
  steps_so_far() - before
}

fn steps_so_far() -> Int {
  runtime.read(:test_steps) else panic("a test counts its steps")
}
