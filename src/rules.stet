// A policy's rules, looked up by effect, so that judging one needn't search the policy's lists.

import ./policies { Context, Exemption, Policy }

// What a context says of an effect. The position is the context's, in the policy.
pub data Clause { position: Int, forbids: Bool, required_for: Bool, requires: Bool }

// What an exemption that allows an effect says of it. Only one that's listed can be inherited.
pub data Permit { only_for: Frozen<Set<Text>>?, is_listed: Bool }

pub fn Permit.lifts(self, context: Str) -> Bool {
  if @only_for is some(contexts) { contexts.has(context) } else { true }
}

// The contexts and exemptions that name one effect.
pub type Rules {
  pub readonly clauses: Map<Text, Clause>,  // By context, in the policy's order.
  pub readonly permits: Map<Text, Permit>,  // By exemption.
  pub readonly requiring: List<Text>,       // The contexts that have it in `requires`.
  required_for: List<Text>,                 // The contexts that have it in `required_for`.
}
  claim every name, clause in @clauses {
    if clause.requires { @requiring.has(name) }
  }

  claim every name, clause in @clauses {
    if clause.required_for { @required_for.has(name) }
  }

fn Rules.new(take clauses: Map<Text, Clause>, take permits: Map<Text, Permit>) -> Rules {
  claim identical(result.clauses, old clauses), identical(result.permits, old permits)

  required_for = clauses.keys().filter(name => clauses[name].required_for)
  requiring = clauses.keys().filter(name => clauses[name].requires)
  Rules { clauses, permits, requiring, required_for }
}

pub fn Rules.name_a_context(self) -> Bool { not @clauses.is_empty() }

// How many of the contexts only matter to a task that's inside them.
pub fn Rules.local_contexts(self) -> Int { @clauses.size - @required_for.size }

// Returns the rules that can matter to a task that's in no scopes but these.
pub fn Rules.within(self, scopes: [Text]) -> Rules {
  claim result.is_part_of(self, scopes)

  var permits = Map<Text, Permit>()
  for index, name in scopes {
    invariant every other: Text {
      identical(
        permits.get(other),
        if scopes[..index].has(other) { @permits.get(other) } else { none },
      )
    }

    if @permits.get(name) is some(permit) { permits[name] = permit }
  }

  var names = (@required_for + scopes).filter(name => @clauses.has(name))
  names.sort_by_int(name => @clauses[name].position)
  var clauses = Map<Text, Clause>()
  for index, name in names {
    invariant every other: Text {
      clauses.get(other) == if names[..index].has(other) { @clauses.get(other) } else { none }
    }

    clauses[name] = @clauses[name]
  }

  Rules.new(clauses, permits)
}

// The rules of each declared effect.
pub type Rulebook = Map<Text, Frozen<Rules>>

pub fn rulebook(policy: Policy) -> Rulebook {
  proved require policy.is_valid()
  claim is_rulebook(result, policy)

  clauses = clauses_by_effect(policy)
  permits = permits_by_effect(policy)
  var book = Rulebook()
  for index, effect in policy.effects {
    invariant every name: Text {
      if book.get(name) is some(rules) {
        policy.effects[..index].has(name) and rules.are_of(policy, name)
      } else {
        not policy.effects[..index].has(name)
      }
    }

    book[effect] =
      Frozen.of(Rules.new(clauses.get(effect) else Map(), permits.get(effect) else Map()))
  }

  book
}

fn clauses_by_effect(policy: Policy) -> Map<Text, Map<Text, Clause>> {
  proved require policy.is_valid()
  claim has_clauses(result, policy.contexts)

  var clauses = Map<Text, Map<Text, Clause>>()
  for position, context in policy.contexts {
    invariant has_clauses(clauses, policy.contexts[..position])

    forbids = Set.of(context.forbids)
    required_for = Set.of(context.required_for)
    requires = Set.of(context.requires)
    named = context.forbids + context.required_for + context.requires
    spec before = clauses
    for index, effect in named {
      invariant every each: Text {
        every name: Text {
          if name == context.name and named[..index].has(each) {
            is_clause(lookup(clauses, each, name), context, each)
          } else {
            lookup(clauses, each, name) == lookup(before, each, name)
          }
        }
      }

      clauses.get_or_insert_by(effect, () => Map())[context.name] = Clause {
        position,
        forbids: forbids.has(effect),
        required_for: required_for.has(effect),
        requires: requires.has(effect),
      }
    }
  }

  clauses
}

fn permits_by_effect(policy: Policy) -> Map<Text, Map<Text, Permit>> {
  proved require policy.is_valid()
  claim has_permits(result, policy, policy.exemptions)

  listed = policies.listed_exemptions(policy)
  var permits = Map<Text, Map<Text, Permit>>()
  for position, exemption in policy.exemptions {
    invariant has_permits(permits, policy, policy.exemptions[..position])

    permit = Permit {
      only_for: exemption.only_for.map(contexts => Frozen.of(Set.of(contexts))),
      is_listed: listed.has(exemption.name),
    }

    spec before = permits
    for index, effect in exemption.allows {
      invariant every each: Text {
        every name: Text {
          is_new = name == exemption.name and exemption.allows[..index].has(each)
          identical(
            lookup(permits, each, name),
            if is_new { some(permit) } else { lookup(before, each, name) },
          )
        }
      }

      permits.get_or_insert_by(effect, () => Map())[exemption.name] = permit
    }
  }

  permits
}

// The claims above are written in these terms.

pub spec fn is_rulebook(book: Rulebook, policy: Policy) -> Bool {
  opaque

  every effect: Text {
    if book.get(effect) is some(rules) {
      policy.effects.has(effect) and rules.are_of(policy, effect)
    } else {
      not policy.effects.has(effect)
    }
  }
}

// Whether these say all that the policy does of the effect, and nothing else.
pub spec fn Rules.are_of(self, policy: Policy, effect: Str) -> Bool {
  (every context in policy.contexts { is_clause(@clauses.get(context.name), context, effect) })
    and (every exemption in policy.exemptions {
      is_permit(@permits.get(exemption.name), policy, exemption, effect)
    })
    and @are_declared_by(policy)
}

pub spec fn Rules.are_declared_by(self, policy: Policy) -> Bool {
  (every name, _ in @clauses {
    any context in policy.contexts { context.name == name }
  }) and every name, _ in @permits { policy.declares_exemption(name) }
}

// It lacks only rules that can't matter to a task that's in no scopes but these.
pub spec fn Rules.is_part_of(self, whole: Rules, scopes: [Text]) -> Bool {
  every name: Text {
    is_needed = scopes.has(name) or (whole.clauses.get(name)?.required_for else false)
    (@clauses.get(name) == whole.clauses.get(name) or (not @clauses.has(name) and not is_needed))
      and identical(
        @permits.get(name),
        if scopes.has(name) { whole.permits.get(name) } else { none },
      )
  }
}

// A missing clause stands for a context that doesn't name the effect.
pub spec fn is_clause(clause: Clause?, context: Context, effect: Str) -> Bool {
  (clause?.forbids else false) == context.forbids.has(effect)
    and (clause?.required_for else false) == context.required_for.has(effect)
    and (clause?.requires else false) == context.requires.has(effect)
}

pub spec fn is_permit(permit: Permit?, policy: Policy, exemption: Exemption, effect: Str) -> Bool {
  found = permit else return not exemption.allows.has(effect)
  exemption.allows.has(effect)
    and found.is_listed == policy.lists(exemption.name)
    and every context: Text {
      found.lifts(context)
        == if exemption.only_for is some(contexts) { contexts.has(context) } else { true }
    }
}

spec fn lookup<T: Copy + Owned>(by_effect: Map<Text, Map<Text, T>>, effect: Str, scope: Str) -> T? {
  (try by_effect.get(effect)).get(scope)
}

spec fn has_clauses(clauses: Map<Text, Map<Text, Clause>>, contexts: [Context]) -> Bool {
  every effect: Text {
    (every context in contexts {
      is_clause(lookup(clauses, effect, context.name), context, effect)
    })
      and every name: Text {
        lookup(clauses, effect, name) is none or any context in contexts { context.name == name }
      }
  }
}

spec fn has_permits(
  permits: Map<Text, Map<Text, Permit>>,
  policy: Policy,
  exemptions: [Exemption],
) -> Bool {
  every effect: Text {
    (every exemption in exemptions {
      is_permit(lookup(permits, effect, exemption.name), policy, exemption, effect)
    })
      and every name: Text {
        lookup(permits, effect, name) is none or any each in exemptions { each.name == name }
      }
  }
}
