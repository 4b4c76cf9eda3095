// What the user declares, and the check that those declarations fit together.

pub data Policy {
  effects: List<Text>,  // Every kind of effect that a trace may have.
  contexts: List<Context>,
}

// A state that a task enters and leaves, such as holding a lock or drawing a frame.
pub data Context {
  name: Text,
  forbids: List<Text> = [],  // The effects that mustn't happen inside it.
}

// `user` is the name of the declaration that has the mistake.
pub type PolicyError = declared_twice(name: Text) | unknown_effect(name: Text, user: Text)

PolicyError is Shown {
  fn text(self) -> Text {
    match self {
      :declared_twice(name) => "\"{name}\" is declared twice"
      :unknown_effect(name, user) => "\"{user}\" names the effect \"{name}\", which isn't declared"
    }
  }
}

// Fails at the policy's first mistake. A misspelled name would turn a rule off without a word, and
// a repeated one would leave it unclear which declaration counts.
pub fn Policy.check(self) fails PolicyError {
  check_distinct(@effects)
  check_distinct(@contexts.map(context => context.name))

  for context in @contexts { @check_effects(context.forbids, context.name) }
}

fn check_distinct(names: [Text]) {
  var seen = Set<Text>()
  for name in names {
    if not seen.add(name) { fail PolicyError.declared_twice(name) }
  }
}

fn Policy.check_effects(self, names: [Text], user: Str) {
  for name in names {
    if not @effects.has(name) { fail PolicyError.unknown_effect(name, user) }
  }
}

pub fn Policy.has_context(self, name: Str) -> Bool { @contexts.any(each => each.name == name) }
