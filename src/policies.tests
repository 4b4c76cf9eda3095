fn sound_policy() -> Policy {
  Policy { effects: ["block", "mail"], contexts: [Context { name: "drawing", forbids: ["block"] }] }
}

test "a policy whose names are all declared once is accepted" {
  sound_policy().check()
  Policy { effects: [], contexts: [] }.check()
}

test "a name can't be declared twice" {
  var policy = sound_policy()
  policy.contexts.push(Context { name: "drawing" })
  expect policy.check() fails :declared_twice("drawing")

  policy.effects.push("mail")
  expect policy.check() fails :declared_twice("mail")
}

test "a misspelled effect is refused" {
  var policy = sound_policy()
  policy.contexts.push(
    each(
      Context { name: "lock", forbids: ["blok"] },
      Context { name: "lock", required_for: ["blok"] },
      Context { name: "lock", requires: ["blok"] },
    )
  )
  expect policy.check() fails :unknown_effect("blok", "lock")
}

test "an inheritance passes declared contexts, each in one way" {
  var policy = sound_policy()
  policy.inheritances = [Inheritance { name: "fork", for_life: ["drawin"] }]
  expect policy.check() fails :unknown_context("drawin", "fork")

  policy.inheritances = [
    Inheritance { name: "fork", while_open: ["drawing"], for_life: ["drawing"] },
  ]
  expect policy.check() fails :passed_both_ways("drawing", "fork")

  policy.inheritances = [Inheritance { name: "fork" }, Inheritance { name: "fork" }]
  expect policy.check() fails :declared_twice("fork")
}

test "an exemption names declared effects and contexts, and can't be passed as a context" {
  var policy = sound_policy()
  policy.exemptions = [Exemption { name: "splash", allows: ["blok"] }]
  expect policy.check() fails :unknown_effect("blok", "splash")

  policy.exemptions = [Exemption { name: "splash", allows: ["block"], only_for: ["lock"] }]
  expect policy.check() fails :unknown_context("lock", "splash")

  policy.exemptions = [Exemption { name: "drawing", allows: ["block"] }]
  expect policy.check() fails :declared_twice("drawing")

  policy.exemptions = [Exemption { name: "splash", allows: ["block"] }]
  policy.inheritances = [Inheritance { name: "fork", while_open: ["splash"] }]
  expect policy.check() fails :unknown_context("splash", "fork")

  policy.inheritances = [Inheritance { name: "fork", for_life: ["splash"] }]
  expect policy.check() fails :unknown_context("splash", "fork")
}

test "an inheritance lists declared exemptions, and may repeat them" {
  var policy = sound_policy()
  policy.exemptions = [Exemption { name: "splash", allows: ["block"] }]
  policy.inheritances = [Inheritance { name: "fork", exemptions: ["splash", "splash"] }]
  policy.check()

  name = each("splsh", "", "drawing", "block", "fork")
  policy.inheritances[0].exemptions.push(name)
  expect policy.check() fails :unknown_exemption(unknown, "fork") and unknown == name
}

expect "{PolicyError.unknown_effect("blok", "lock")}"
  == `"lock" names the effect "blok", which isn't declared`

expect "{PolicyError.unknown_context("lok", "fork")}"
  == `"fork" names the context "lok", which isn't declared`

expect "{PolicyError.unknown_exemption("nope", "pool")}"
  == `"pool" names the exemption "nope", which isn't declared`

expect "{PolicyError.passed_both_ways("lock", "fork")}"
  == `"fork" passes "lock" both while open and for life`

expect "{PolicyError.declared_twice("lock")}" == `"lock" is declared twice`
