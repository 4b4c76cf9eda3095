import auditor { Context, Event, Exemption, Inheritance, Policy, Problem, Report }

pub fn policy() -> Policy {
  Policy {
    effects: ["block", "mail"],
    contexts: [
      Context { name: "drawing", forbids: ["block"] },
      Context { name: "lock", forbids: ["block"] },
      Context { name: "transaction", forbids: ["mail"] },
    ],
    inheritances: [
      Inheritance { name: "await", while_open: ["lock", "transaction"] },
      Inheritance { name: "background", for_life: ["transaction"] },
      Inheritance { name: "detach" },
    ],
    exemptions: [
      Exemption { name: "may_block", allows: ["block"] },
      Exemption { name: "splash", allows: ["block"], only_for: ["drawing"] },
    ],
  }
}

pub fn run(trace: [Event]) -> Report { auditor.audit(policy(), trace) }

// Returns each fault with the number of its event.
pub fn faults(report: Report) -> List<(Int, Problem)> {
  report.faults.map(fault => (fault.at.number, fault.problem))
}

// Returns each violation's event number and context, in the order of the trace.
pub fn broken(report: Report) -> List<(Int, Text)> {
  all = report.groups.flat_map(group => group.violations)
  all.map(violation => (violation.at.number, violation.context)).sorted()
}
