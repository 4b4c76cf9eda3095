// What the user declares, and the check that those declarations fit together.

import json { Json }

pub data Policy {
  effects: List<Text>,  // Every kind of effect that a trace may have.
  contexts: List<Context>,
  inheritances: List<Inheritance> = [],
  exemptions: List<Exemption> = [],
}

Policy is Json

// A state that a task enters and leaves, such as holding a lock or drawing a frame.
pub data Context {
  name: Text,
  forbids: List<Text> = [],       // The effects that mustn't happen inside it.
  required_for: List<Text> = [],  // The effects that need an open entry into it.
  requires: List<Text> = [],      // The effects that have to happen before each entry is left.
}

// A way of spawning a task. Of the contexts and exemptions that the parent is in at that moment,
// the child gets only those that are listed here.
pub data Inheritance {
  name: Text,
  while_open: List<Text> = [],  // The child is out of these once their entries have been left.
  for_life: List<Text> = [],    // The child stays in these until it ends.
  exemptions: List<Text> = [],  // The child has these until their entries have been left.
}

// Returns every context and exemption that it passes. A name may be repeated.
internal fn Inheritance.scopes(self) -> List<Text> { @while_open + @for_life + @exemptions }

internal fn Inheritance.has_scope(self, name: Str) -> Bool {
  @while_open.has(name) or @for_life.has(name) or @exemptions.has(name)
}

pub spec fn Inheritance.passes(self, scope: Str) -> Bool {
  @while_open.has(scope) or @for_life.has(scope) or @exemptions.has(scope)
}

// A scope that a task enters and leaves as it does a context, and in which it may perform effects
// that would otherwise be violations. It's inherited as a context is while open, except that a task
// has it through its jobs only while all of them do.
pub data Exemption {
  name: Text,
  allows: List<Text>,
  only_for: List<Text>? = none,  // The contexts whose rules it lifts, or none for all of them.
}

pub fn Exemption.covers(self, effect: Str, context: Str) -> Bool {
  if @only_for is some(contexts) and not contexts.has(context) { return false }
  @allows.has(effect)
}

// `user` is the name of the declaration that has the mistake.
pub type PolicyError =
  | declared_twice(name: Text)
  | unknown_effect(name: Text, user: Text)
  | unknown_context(name: Text, user: Text)
  | passed_both_ways(name: Text, user: Text)
  | unknown_exemption(name: Text, user: Text)

PolicyError is Shown {
  fn text(self) -> Text {
    match self {
      :declared_twice(name) => "\"{name}\" is declared twice"
      :unknown_effect(name, user) => "\"{user}\" names the effect \"{name}\", which isn't declared"
      :unknown_context(name, user) =>
        "\"{user}\" names the context \"{name}\", which isn't declared"
      :passed_both_ways(name, user) => "\"{user}\" passes \"{name}\" both while open and for life"
      :unknown_exemption(name, user) =>
        "\"{user}\" names the exemption \"{name}\", which isn't declared"
    }
  }
}

// Fails at the policy's first mistake. A misspelled name would turn a rule off without a word, and
// a repeated one would leave it unclear which declaration counts.
pub fn Policy.check(self) fails PolicyError {
  claim succeeds == @is_valid()

  check_distinct(@effects)
  check_distinct(@inheritances.map(each => each.name))

  // A trace enters contexts and exemptions alike, so they can't share a name.
  check_distinct(@contexts.map(each => each.name) + @exemptions.map(each => each.name))

  effects = Set.of(@effects)
  for context in @contexts {
    check_effects(context.forbids + context.required_for + context.requires, effects, context.name)
  }

  for inheritance in @inheritances {
    @check_contexts(inheritance.while_open + inheritance.for_life, inheritance.name)
    if inheritance.while_open.first_where(name => inheritance.for_life.has(name)) is some(name) {
      fail PolicyError.passed_both_ways(name, inheritance.name)
    }

    @check_exemptions(inheritance.exemptions, inheritance.name)
  }

  for exemption in @exemptions {
    check_effects(exemption.allows, effects, exemption.name)
    if exemption.only_for is some(contexts) { @check_contexts(contexts, exemption.name) }
  }
}

fn check_distinct(names: [Text]) {
  claim succeeds == are_distinct(names)

  var seen = Set<Text>()
  for name in names {
    if not seen.add(name) { fail PolicyError.declared_twice(name) }
  }
}

fn check_effects(names: [Text], effects: Set<Text>, user: Str) {
  claim succeeds == every name in names { effects.has(name) }

  for name in names {
    if not effects.has(name) { fail PolicyError.unknown_effect(name, user) }
  }
}

fn Policy.check_contexts(self, names: [Text], user: Str) {
  claim succeeds == are_among(names, @contexts.map(each => each.name))

  for name in names {
    if @context(name) is none { fail PolicyError.unknown_context(name, user) }
  }
}

fn Policy.check_exemptions(self, names: [Text], user: Str) {
  claim succeeds == are_among(names, @exemptions.map(each => each.name))

  for name in names {
    if not @exemptions.any(each => each.name == name) {
      fail PolicyError.unknown_exemption(name, user)
    }
  }
}

pub fn Policy.has_scope(self, name: Str) -> Bool {
  claim result == @declares_scope(name)

  @context(name) is not none or @exemptions.any(each => each.name == name)
}

// Returns the exemptions that some inheritance lists.
pub fn listed_exemptions(policy: Policy) -> Set<Text> {
  claim policy.lists_just(result)

  Set.of(policy.inheritances.flat_map(each => each.exemptions))
}

pub fn Policy.context(self, name: Str) -> read Context? {
  @contexts.first_where(each => each.name == name)
}

pub fn Policy.inheritance(self, name: Str) -> read Inheritance? {
  claim if result is some(found) and @is_valid() { found.name == name and @defines(found) }

  @inheritances.first_where(each => each.name == name)
}

// The claims above are written in these terms.

pub spec fn Policy.is_valid(self) -> Bool {
  opaque

  claim if result {
    every context in @contexts {
      are_among(context.requires, @effects)
        and are_among(context.forbids, @effects)
        and are_among(context.required_for, @effects)
    }
  }

  claim if result {
    every j in 0..@contexts.size {
      every i in 0..j { @contexts[i].name != @contexts[j].name }
    }
  }

  claim if result {
    every context in @contexts { not @declares_exemption(context.name) }
  }

  claim if result {
    every j in 0..@exemptions.size {
      every i in 0..j { @exemptions[i].name != @exemptions[j].name }
    }
  }

  contexts = @contexts.map(each => each.name)
  are_distinct(@effects)
    and are_distinct(@inheritances.map(each => each.name))
    and are_distinct(contexts + @exemptions.map(each => each.name))
    and (every context in @contexts {
      are_among(context.forbids + context.required_for + context.requires, @effects)
    })
    and (every inheritance in @inheritances {
      are_among(inheritance.while_open + inheritance.for_life, contexts)
        and are_among(inheritance.exemptions, @exemptions.map(each => each.name))
        and every name in inheritance.while_open { not inheritance.for_life.has(name) }
    })
    and every exemption in @exemptions {
      are_among(exemption.allows, @effects)
        and if exemption.only_for is some(names) { are_among(names, contexts) } else { true }
    }
}

pub spec fn Policy.declares_scope(self, name: Str) -> Bool {
  (any each in @contexts { each.name == name }) or any each in @exemptions { each.name == name }
}

pub spec fn Policy.declares_exemption(self, name: Str) -> Bool {
  any each in @exemptions { each.name == name }
}

pub spec fn Policy.declares_inheritance(self, name: Str) -> Bool {
  any each in @inheritances { each.name == name }
}

pub spec fn Policy.passes(self, inheritance: Str, scope: Str) -> Bool {
  any each in @inheritances { each.name == inheritance and each.passes(scope) }
}

pub spec fn Policy.passes_for_life(self, inheritance: Str, context: Str) -> Bool {
  any each in @inheritances { each.name == inheritance and each.for_life.has(context) }
}

// Whether any inheritance has the name in its `exemptions`.
pub spec fn Policy.lists(self, exemption: Str) -> Bool {
  any each in @inheritances { each.exemptions.has(exemption) }
}

pub spec fn Policy.lists_just(self, exemptions: Set<Text>) -> Bool {
  every name: Text { exemptions.has(name) == @lists(name) }
}

// An exemption can't be passed as a context.
pub proof fn passed_only_if_listed(policy: Policy, exemption: Exemption) {
  require policy.is_valid(), policy.exemptions.has(exemption)
  claim every each in policy.inheritances {
    each.passes(exemption.name) == each.exemptions.has(exemption.name)
  }
}

// Whether this is all that the policy says of the inheritance with its name.
pub spec fn Policy.defines(self, inheritance: Inheritance) -> Bool {
  every scope: Text {
    @passes(inheritance.name, scope) == inheritance.passes(scope)
      and @passes_for_life(inheritance.name, scope) == inheritance.for_life.has(scope)
      and (inheritance.passes(scope) and @declares_exemption(scope))
        == inheritance.exemptions.has(scope)
  }
}

pub spec fn Policy.forbids(self, context: Str, effect: Str) -> Bool {
  any each in @contexts { each.name == context and each.forbids.has(effect) }
}

// Whether the context is `required_for` the effect.
pub spec fn Policy.confines(self, context: Str, effect: Str) -> Bool {
  any each in @contexts { each.name == context and each.required_for.has(effect) }
}

// Whether the effect has to happen in each entry into the context.
pub spec fn is_required(contexts: [Context], context: Str, effect: Str) -> Bool {
  any each in contexts { each.name == context and each.requires.has(effect) }
}

spec fn are_distinct(names: [Text]) -> Bool {
  every j in 0..names.size {
    every i in 0..j { names[i] != names[j] }
  }
}

spec fn are_among(names: [Text], declared: [Text]) -> Bool {
  every name in names { declared.has(name) }
}
