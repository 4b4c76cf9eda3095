// The policy that the tests share, and ways to read a report.

import auditor { Context, Event, Exemption, Group, Inheritance, Policy, Problem, Report, Spawn }

// No inheritance lists an exemption.
pub fn policy() -> Policy {
  Policy {
    effects: ["block", "mail", "write", "auth"],
    contexts: [
      Context { name: "drawing", forbids: ["block"] },
      Context { name: "lock", forbids: ["block"] },
      Context { name: "txn", forbids: ["mail"], required_for: ["write"] },
      Context { name: "request", requires: ["auth"] },
    ],
    inheritances: [
      Inheritance { name: "await", while_open: ["lock", "txn", "request"] },
      Inheritance { name: "pool", for_life: ["txn"] },
      Inheritance { name: "detach" },
    ],
    exemptions: [
      Exemption { name: "may_block", allows: ["block"] },
      Exemption { name: "flush", allows: ["block"], only_for: ["lock"] },
      Exemption { name: "repair", allows: ["write", "auth"] },
      Exemption { name: "notice", allows: ["mail"] },
    ],
  }
}

// The same, except that "await" lists these exemptions. So does "trusted_pool", which is otherwise
// like "pool".
pub fn passing_policy(exemptions: [Text] = ["notice", "flush"]) -> Policy {
  var passing = policy()
  passing.inheritances[0].exemptions = exemptions
  passing.inheritances.push(Inheritance { name: "trusted_pool", for_life: ["txn"], exemptions })
  passing
}

// Returns each fault with the number of its event.
pub fn faults(report: Report) -> List<(Int, Problem)> {
  report.faults.map(fault => (fault.at.number, fault.problem))
}

// Returns each violation's event number and context, in the order of the trace.
pub fn broken(report: Report) -> List<(Int, Text)> {
  all = report.groups.flat_map(group => group.violations)
  all.map(violation => (violation.at.number, violation.context)).sorted()
}

// Returns what `broken` does, and expects the trace to have no faults.
pub fn violations(under: Policy, trace: [Event]) -> List<(Int, Text)> {
  report = auditor.audit(under, trace)
  expect report.faults == []
  broken(report)
}

// Returns the route of the group's first violation.
pub fn first_route(group: Group) -> List<Spawn> {
  origin = group.violations[0].origin else panic("a forbidden effect has an origin")
  origin.route()
}
