// Broken rules, and how they're grouped by cause.

import ./events { Place }
import ./origins { Origin }
import ./wording

pub type Rule =
  | forbidden  // The effect happened inside a context that forbids it.
  | outside    // The effect's task had no open entry into a context that's required for it.
  | omitted    // An entry was left without an effect that its context requires.

pub data Violation {
  rule: Rule,
  effect: Text,
  context: Text,
  at: Place,        // The effect, or the exit if the effect was omitted.
  origin: Origin?,  // Where the context began, and how it was inherited. It's none for `outside`.
}

// What the violations in a group have in common. It leaves out tasks and event numbers, so the same
// mistake has the same cause each time that the code runs.
pub data Cause {
  rule: Rule,
  effect: Text,
  context: Text,
  site: Text,                    // Where the context was entered, or the effect's for `outside`.
  passed_by: SpawnSite? = none,  // Where it left the task that entered it, if it was inherited.
}

// Of a spawn, or of a job's submit.
pub data SpawnSite { inheritance: Text, site: Text }

pub fn Violation.cause(self) -> Cause {
  site = @origin?.entered.site else @at.site
  first_spawn = if @origin is some(origin) { origin.first_spawn() } else { none }
  passed_by =
    first_spawn.map(spawn => SpawnSite { inheritance: spawn.inheritance, site: spawn.at.site })
  Cause { rule: @rule, effect: @effect, context: @context, site, passed_by }
}

// The rule that an event broke, which is what tells a violation from the others.
pub data Breach { number: Int, rule: Rule, effect: Text, context: Text }

pub spec fn breach_of(violation: Violation) -> Breach {
  Violation { rule, effect, context, at, .. } = violation
  Breach { number: at.number, rule, effect, context }
}

pub spec fn times_in(violations: [Violation], breach: Breach) -> Int {
  violations.count(violation => breach_of(violation) == breach)
}

// The violations are in the order of the trace.
pub data Group { cause: Cause, violations: List<Violation> } where not violations.is_empty()

Group is Shown {
  fn text(self) -> Text { wording.group_text(self) }
}

pub type Groups { by_cause: Map<Cause, List<Violation>> = Map() }
  claim every cause, violations in @by_cause {
    not violations.is_empty() and every violation in violations { violation.cause() == cause }
  }

pub fn Groups.new() -> Groups {
  claim every breach: Breach { result.times(breach) == 0 }
  claim every violation: Violation { not result.has(violation) }

  Groups {}
}

pub fn Groups.add(edit self, take violation: Violation) {
  claim every cause: Cause {
    spec before = (old self).members(cause)
    identical(
      @members(cause),
      if cause == (old violation).cause() { before + [old violation] } else { before },
    )
  }

  claim every other: Violation {
    @has(other) == ((old self).has(other) or other == old violation)
  }

  claim every breach: Breach {
    @times(breach) == (old self).times(breach) + times_in([old violation], breach)
  }

  @by_cause.get_or_insert(violation.cause(), []).push(violation)
}

pub fn Groups.add_all(edit self, take violations: List<Violation>) {
  claim @has_added(old self, old violations)

  for index, violation in take violations {
    invariant @has_added(old self, (old violations)[..index])

    @add(violation)
  }
}

// Returns the groups in the order of their first violations.
pub fn Groups.into_list(take self) -> List<Group> {
  claim result.map(group => group.cause) == (old @by_cause).keys()
  claim every group in result { identical(group.violations, (old self).members(group.cause)) }
  claim every group in result {
    every violation in group.violations {
      (old self).has(violation) and violation.cause() == group.cause
    }
  }

  claim every breach: Breach {
    result.sum(group => times_in(group.violations, breach)) == (old self).times(breach)
  }

  var groups = List<Group>()
  for (cause, violations) in take @by_cause.into_list() { groups.push(Group { cause, violations }) }
  groups
}

spec fn Groups.members(self, cause: Cause) -> [Violation] { @by_cause.get(cause) else [] }

pub spec fn Groups.has(self, violation: Violation) -> Bool {
  @members(violation.cause()).has(violation)
}

pub spec fn Groups.times(self, breach: Breach) -> Int {
  @by_cause.values().sum(violations => times_in(violations, breach))
}

pub spec fn Groups.has_added(self, before: Groups, added: [Violation]) -> Bool {
  (every violation: Violation {
    @has(violation) == (before.has(violation) or added.has(violation))
  })
    and every breach: Breach {
      @times(breach) == before.times(breach) + times_in(added, breach)
    }
}
