import auditor { BadLine, Context, Event, Exemption, Inheritance, Policy }
import json

test "a policy's JSON has the fields of its records" {
  source = `
    {
      "effects": ["block", "write"],
      "contexts": [{"name": "lock", "forbids": ["block"], "required_for": ["write"]}],
      "inheritances": [
        {"name": "await", "while_open": ["lock"]},
        {"name": "pool", "exemptions": ["may_block"]}
      ],
      "exemptions": [{"name": "may_block", "allows": ["block"], "only_for": ["lock"]}]
    }
    `

  expect auditor.read_policy(source) == Policy {
    effects: ["block", "write"],
    contexts: [Context { name: "lock", forbids: ["block"], required_for: ["write"] }],
    inheritances: [
      Inheritance { name: "await", while_open: ["lock"], exemptions: [] },
      Inheritance { name: "pool", exemptions: ["may_block"] },
    ],
    exemptions: [Exemption { name: "may_block", allows: ["block"], only_for: ["lock"] }],
  }
}

test "a misspelled or repeated field in a policy is refused" {
  fields = each(`"forbid": ["block"]`, `"forbids": ["block"], "forbids": []`)
  source = `{"effects": ["block"], "contexts": [{"name": "lock", ` + fields + `}]}`
  expect auditor.read_policy(source) fails json.Error { .. }
}

test "every kind of event is read, past blank lines and extra fields" {
  lines = [
    `{"task": "a", "type": "start", "time": 1.5}`,
    `{"task": "a", "type": "enter", "scope": "lock", "key": "cart", "site": "cart:3"}`,
    "",
    `{"type": "spawn", "task": "a", "child": "b", "inheritance": "await"}`,
    `{"task": "b", "type": "effect", "effect": "block"}`,
    `{"task": "a", "type": "exit", "scope": "lock"}`,
    `{"task": "a", "type": "end"}`,
    `{"task": "b", "type": "submit", "job": "j", "inheritance": "pool", "site": "cart:5"}`,
    `{"task": "b", "type": "run", "job": "j", "site": "pool:9"}`,
    `{"task": "b", "type": "done", "job": "j", "site": "pool:11"}`,
    "",
  ]

  expect auditor.read_trace(lines.join(each("\n", "\r\n"))) == [
    Event.start("a"),
    Event.enter("a", "lock", site: "cart:3", key: "cart"),
    Event.spawn("a", "b", "await"),
    Event.effect("b", "block"),
    Event.exit("a", "lock"),
    Event.end("a"),
    Event.submit("b", "j", "pool", site: "cart:5"),
    Event.run("b", "j", site: "pool:9"),
    Event.done("b", "j", site: "pool:11"),
  ]
}

const mark = "\u{feff}"

test "a first line that has only a byte-order mark is blank" {
  first = mark + each("\n", "\r\n")
  expect auditor.read_trace(first + `{"task":"a","type":"start"}`) == [Event.start("a")]
  expect auditor.read_trace(mark) == []
  expect auditor.read_trace(first + "[1]") fails BadLine { line_number: 2, .. }
}

test "a later line may have a byte-order mark before its event, but not alone" {
  first = `{"task":"a","type":"start"}` + "\n"
  expect auditor.read_trace(first + mark + `{"task":"a","type":"end"}`)
    == [Event.start("a"), Event.end("a")]
  expect auditor.read_trace(first + mark) fails BadLine {
    line_number: 2,
    reason: "must be JSON, but is empty",
  }
}

table Line | source: Str {
  empty    | ""
  spaces   | " \t"
  event    | `{"task": "a", "type": "start"}`
  indented | `  {"task": "a", "type": "end"}`
  list     | "[1]"
  cut_off  | `{"task": "a", "ty`
}

type Reading = events(List<Event>) | refused(line_number: Int)

fn reading_of(source: Str) -> Reading {
  :events(auditor.read_trace(source) catch e { return :refused(e.line_number) })
}

test "a byte-order mark doesn't change how any trace is read" (lines: List<Line>) {
  source = lines.map(line => line.source).join(each("\n", "\r\n"))
  expect reading_of(mark + source) == reading_of(source)
}

test "a task or a key can be a number, even a 64-bit address" {
  expect auditor.read_event(
    `{"task": -7, "type": "exit", "scope": "lock", "key": 18446744073709551615}`
  ) == Event.exit("-7", "lock", key: "18446744073709551615")
}

test "7.0 is another task than 7, and a blank line takes no event's number" {
  lines = [
    `{"task":7,"type":"start"}`,
    "",
    `{"task":7.0,"type":"end"}`,
    `{"task":"7","type":"end"}`,
  ]

  report = auditor.audit(Policy { effects: [], contexts: [] }, auditor.read_trace(lines.join("\n")))
  expect report.groups.is_empty()
  expect report.faults.map(fault => "{fault}")
    == ["an event from a task that isn't running, by 7.0 (event 2)"]
}

test "a line that isn't an event is refused with its number" {
  bad = each(
    `{"task": "a", "type": "begin"}`,
    `{"task": "a", "type": "enter"}`,
    `{"task": true, "type": "start"}`,
    `{"task": null, "type": "start"}`,
    `{"type": "start"}`,
    `{"task": "a", "ty`,
  )

  source = `{"task": "a", "type": "start"}` + "\n\n" + bad
  expect auditor.read_trace(source) fails BadLine { line_number: 3, .. }
}

test "a repeated name or a NaN refuses a line, even in a field that's skipped" {
  expect auditor.read_event(line_with("end", "extra", `{"a": 1, "b": [1.5]}`)) succeeds
  value = each("NaN", `[NaN]`, `{"a": 1, "a": 2}`, `1, "extra": 2`)
  expect auditor.read_event(line_with("end", "extra", value)) fails json.Error { .. }
}

fn line_with_nested(value: Str, arrays: Int) -> Text {
  line_with("end", "extra", "[".repeat(arrays) + value + "]".repeat(arrays))
}

test "a repeated name goes unnoticed 100 levels deep in a skipped field, and a NaN doesn't" {
  repeated = `{"a": 1, "a": 2}`
  expect auditor.read_event(line_with_nested(repeated, 98)) fails json.Error { .. }
  expect auditor.read_event(line_with_nested(repeated, 99)) succeeds
  expect auditor.read_event(line_with_nested("NaN", 200)) fails json.Error { .. }
}

// Python writes such halves for the bytes of a file's name that aren't UTF-8.
test "two keys that differ in half a surrogate pair can't make a trace look balanced" {
  lines = [
    `{"task": "a", "type": "start"}`,
    `{"task": "a", "type": "enter", "scope": "lock", "key": "caf\udce9"}`,
    `{"task": "a", "type": "exit", "scope": "lock", "key": "caf\udce8"}`,
    `{"task": "a", "type": "effect", "effect": "block"}`,
  ]

  expect auditor.read_trace(lines.join("\n")) fails BadLine { line_number: 2, .. }
}

test "a site is kept as its JSON only if it has half a surrogate pair" {
  expect auditor.read_event(line_with("end", "site", `"caf\udce9:3"`)).site == `"caf\udce9:3"`
  expect auditor.read_event(line_with("end", "site", `"caf\ufffd:3"`)).site == "caf\u{fffd}:3"
}

// Writes an event of this type that has every field, with `value` as the JSON of one of them. That
// field is left out if `value` is empty.
fn line_with(kind: Str, field: Str, value: Str) -> Text {
  var members: List<Text> = [`"type": "` + kind + `"`]
  for name in ["task", "site", "child", "inheritance", "scope", "key", "effect", "job"] {
    if name != field { members.push("\"{name}\": \"the {name}\"") }
  }

  if not value.is_empty() { members.push("\"{field}\": {value}") }
  `{` + members.join(", ") + `}`
}

test "a number names the same task, child, job or key as its digits do" {
  (kind, field) = each(
    ("start", "task"),
    ("spawn", "child"),
    ("enter", "key"),
    ("exit", "key"),
    ("submit", "job"),
    ("run", "job"),
    ("done", "job"),
  )
  digits = each("0", "7", "-7", "18446744073709551615")
  expect auditor.read_event(line_with(kind, field, digits))
    == auditor.read_event(line_with(kind, field, "\"{digits}\""))
}

test "a field that an event needs is refused if it's missing or of the wrong type" {
  (kind, field) = each(
    ("end", "task"),
    ("spawn", "child"),
    ("spawn", "inheritance"),
    ("enter", "scope"),
    ("exit", "scope"),
    ("effect", "effect"),
    ("submit", "job"),
    ("submit", "inheritance"),
    ("run", "job"),
    ("done", "job"),
  )

  expect auditor.read_event(line_with(kind, field, `"a"`)) succeeds
  value = each("", "null", "true", `["a"]`, `{}`)
  expect auditor.read_event(line_with(kind, field, value)) fails json.Error { .. }
}

test "a key or a site may be missing or null, but not of the wrong type" {
  kind = each("enter", "exit")
  field = each("key", "site")
  blank = auditor.read_event(line_with(kind, field, `""`))
  for value in ["", "null"] {
    expect auditor.read_event(line_with(kind, field, value)) == blank
  }

  for value in ["true", "false", `["a"]`, `{}`] {
    expect auditor.read_event(line_with(kind, field, value)) fails json.Error { .. }
  }
}

test "a declared name or a site can't be a number" {
  (kind, field) = each(
    ("spawn", "inheritance"),
    ("enter", "scope"),
    ("exit", "scope"),
    ("effect", "effect"),
    ("submit", "inheritance"),
    ("start", "site"),
  )

  expect auditor.read_event(line_with(kind, field, "7")) fails json.Error { .. }
}

// A JSON string is any sequence of UTF-16 units, so it can hold more than a Text can.
table Unit     | escape: Str {
  letter       | `\u0061`
  capital      | `\u0041`
  space        | `\u0020`
  nul          | `\u0000`
  backslash    | `\u005c`
  replacement  | `\ufffd`
  high_half    | `\ud83d`
  low_half     | `\ude00`
  low_half_too | `\udce9`
}

// Returns every string of up to three units.
fn short_strings() -> List<List<Unit>> {
  var strings: List<List<Unit>> = [[]]
  for _ in 0..3 {
    strings = [[]] + strings.flat_map(start => Unit.all.map(unit => start + [unit]))
  }

  strings
}

fn has_lone_half(units: [Unit]) -> Bool {
  var needs_low_half = false
  for unit in units {
    if (unit is :low_half | :low_half_too) != needs_low_half { return true }
    needs_low_half = unit is :high_half
  }

  needs_low_half
}

test "different strings are never read as one, and only a name with a lone half is refused" {
  (kind, field) = each(
    ("start", "task"),
    ("start", "site"),
    ("spawn", "child"),
    ("spawn", "inheritance"),
    ("enter", "scope"),
    ("enter", "key"),
    ("exit", "scope"),
    ("exit", "key"),
    ("effect", "effect"),
    ("submit", "job"),
    ("submit", "inheritance"),
    ("run", "job"),
    ("done", "job"),
  )

  var seen = Set<Event>()
  for units in short_strings() {
    line = line_with(kind, field, `"` + units.map(unit => unit.escape).join("") + `"`)
    if has_lone_half(units) and field != "site" {
      expect auditor.read_event(line) fails json.Error { .. }
    } else {
      expect seen.add(auditor.read_event(line))
    }
  }
}

fn line_of(event: Event) -> Text {
  fields: List<(Text, Text)> = match event.action {
    :start => [("type", "start")]
    :spawn(child, kind) => [("type", "spawn"), ("child", child), ("inheritance", kind)]
    :enter(scope, key) => [("type", "enter"), ("scope", scope), ("key", key)]
    :exit(scope, key) => [("type", "exit"), ("scope", scope), ("key", key)]
    :effect(name) => [("type", "effect"), ("effect", name)]
    :end => [("type", "end")]
    :submit(job, kind) => [("type", "submit"), ("job", job), ("inheritance", kind)]
    :run(job) => [("type", "run"), ("job", job)]
    :done(job) => [("type", "done"), ("job", job)]
  }

  json.encode(Map.of_pairs(fields + [("task", event.task), ("site", event.site)]))
}

test "any trace reads back as it was written" (trace: List<Event>) {
  expect auditor.read_trace(trace.map(line_of).join("\n")) == trace
}

expect "{BadLine { line_number: 3, reason: "it's cut off" }}" == "line 3: it's cut off"
