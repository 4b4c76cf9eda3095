// Broken rules, and how they're grouped by cause.

import ./events { Place }
import ./origins { Origin }
import ./wording

pub type Rule =
  | forbidden  // The effect happened inside a context that forbids it.
  | outside    // The effect happened outside a context that's required for it.
  | omitted    // An entry was left without an effect that its context requires.

pub data Violation {
  rule: Rule,
  effect: Text,
  context: Text,
  at: Place,        // The effect, or the exit if the effect was omitted.
  origin: Origin?,  // Where the context began, and how it was inherited. It's none for `outside`.
}

// What the violations in a group have in common. It leaves out tasks and event numbers, so the same
// mistake has the same cause each time that the code runs.
pub data Cause {
  rule: Rule,
  effect: Text,
  context: Text,
  site: Text,                    // Where the context was entered, or the effect's for `outside`.
  passed_by: SpawnSite? = none,  // Where it left the task that entered it, if it was inherited.
}

pub data SpawnSite { inheritance: Text, site: Text }

pub fn Violation.cause(self) -> Cause {
  site = @origin?.entered.site else @at.site
  first_spawn = if @origin is some(origin) { origin.first_spawn() } else { none }
  passed_by =
    first_spawn.map(spawn => SpawnSite { inheritance: spawn.inheritance, site: spawn.at.site })
  Cause { rule: @rule, effect: @effect, context: @context, site, passed_by }
}

// The violations are in the order of the trace.
pub data Group { cause: Cause, violations: List<Violation> } where not violations.is_empty()

Group is Shown {
  fn text(self) -> Text { wording.group_text(self) }
}

pub type Groups { by_cause: Map<Cause, List<Violation>> = Map() }
  claim every cause, violations in @by_cause {
    not violations.is_empty() and every violation in violations { violation.cause() == cause }
  }

pub fn Groups.new() -> Groups { Groups {} }

pub fn Groups.add(edit self, take violation: Violation) {
  claim every cause: Cause {
    spec before = (old self).members(cause)
    identical(
      @members(cause),
      if cause == (old violation).cause() { before + [old violation] } else { before },
    )
  }

  @by_cause.get_or_insert(violation.cause(), []).push(violation)
}

pub fn Groups.add_all(edit self, take violations: List<Violation>) {
  for violation in take violations { @add(violation) }
}

// Returns the groups in the order of their first violations.
pub fn Groups.into_list(take self) -> List<Group> {
  claim result.map(group => group.cause) == (old @by_cause).keys()
  claim every group in result { identical(group.violations, (old self).members(group.cause)) }

  var groups = List<Group>()
  for (cause, violations) in take @by_cause.into_list() { groups.push(Group { cause, violations }) }
  groups
}

spec fn Groups.members(self, cause: Cause) -> [Violation] { @by_cause.get(cause) else [] }
