// Reads policies from JSON, and traces from JSON Lines.

import json { Json }
import ./events { Action, Event }
import ./policies { Policy }

// Unknown fields are refused, since a misspelled "forbids" would turn a rule off.
pub fn read_policy(source: [u8]) -> Policy fails json.Error { json.decode_strict<Policy>(source) }

type EventType = start | spawn | enter | exit | effect | end
EventType is Json

// Unknown fields are skipped, since tracers add their own, such as a timestamp.
pub fn read_event(source: [u8]) -> Event fails json.Error {
  line = json.parse(source)
  action: Action = match line.at("type").decode<EventType>() {
    :start => :start
    :spawn => :spawn(read_id(line.at("child")), line.at("inheritance").text())
    :enter => :enter(line.at("scope").text(), read_key(line))
    :exit => :exit(line.at("scope").text(), read_key(line))
    :effect => :effect(line.at("effect").text())
    :end => :end
  }

  Event { task: read_id(line.at("task")), action, site: line.at("site").opt_text() else "" }
}

// Tracers often know a task or a lock only by a number. That may be an address too large for an
// Int, so its digits are kept as text.
fn read_id(node: json.Node) -> Text {
  if node.value() is :number(digits) { digits } else { node.text() }
}

fn read_key(line: json.Doc) -> Text {
  key = line.at("key")
  if key.value() is :number(digits) { digits } else { key.opt_text() else "" }
}

pub data BadLine { line_number: Int, reason: Text }

BadLine is Shown {
  fn text(self) -> Text { "line {@line_number}: {@reason}" }
}

pub fn read_trace(source: [u8]) -> List<Event> fails BadLine {
  var trace = List<Event>(), line_number = 0
  for line in source.split('\n') {
    line_number += 1
    if line.trim().is_empty() { continue }
    trace.push(read_event(line) catch e { fail BadLine { line_number, reason: "{e}" } })
  }

  trace
}
