import auditor { BadLine, Context, Event, Exemption, Inheritance, Policy }
import json

test "a policy's JSON has the fields of its records" {
  source = `
    {
      "effects": ["block", "write"],
      "contexts": [{"name": "lock", "forbids": ["block"], "required_for": ["write"]}],
      "inheritances": [{"name": "await", "while_open": ["lock"]}],
      "exemptions": [{"name": "may_block", "allows": ["block"], "only_for": ["lock"]}]
    }
    `

  expect auditor.read_policy(source) == Policy {
    effects: ["block", "write"],
    contexts: [Context { name: "lock", forbids: ["block"], required_for: ["write"] }],
    inheritances: [Inheritance { name: "await", while_open: ["lock"] }],
    exemptions: [Exemption { name: "may_block", allows: ["block"], only_for: ["lock"] }],
  }
}

test "a misspelled or repeated field in a policy is refused" {
  fields = each(`"forbid": ["block"]`, `"forbids": ["block"], "forbids": []`)
  source = `{"effects": ["block"], "contexts": [{"name": "lock", ` + fields + `}]}`
  expect auditor.read_policy(source) fails json.Error { .. }
}

test "every kind of event is read, past blank lines and extra fields" {
  lines = [
    `{"task": "a", "type": "start", "time": 1.5}`,
    `{"task": "a", "type": "enter", "scope": "lock", "key": "cart", "site": "cart:3"}`,
    "",
    `{"type": "spawn", "task": "a", "child": "b", "inheritance": "await"}`,
    `{"task": "b", "type": "effect", "effect": "block"}`,
    `{"task": "a", "type": "exit", "scope": "lock"}`,
    `{"task": "a", "type": "end"}`,
    "",
  ]

  expect auditor.read_trace(lines.join(each("\n", "\r\n"))) == [
    Event.start("a"),
    Event.enter("a", "lock", site: "cart:3", key: "cart"),
    Event.spawn("a", "b", "await"),
    Event.effect("b", "block"),
    Event.exit("a", "lock"),
    Event.end("a"),
  ]
}

test "a task or a key can be a number, even a 64-bit address" {
  expect auditor.read_event(
    `{"task": -7, "type": "exit", "scope": "lock", "key": 18446744073709551615}`
  ) == Event.exit("-7", "lock", key: "18446744073709551615")
}

test "a line that isn't an event is refused with its number" {
  bad = each(
    `{"task": "a", "type": "begin"}`,
    `{"task": "a", "type": "enter"}`,
    `{"task": true, "type": "start"}`,
    `{"task": null, "type": "start"}`,
    `{"type": "start"}`,
    `{"task": "a", "ty`,
  )

  source = `{"task": "a", "type": "start"}` + "\n\n" + bad
  expect auditor.read_trace(source) fails BadLine { line_number: 3, .. }
}
