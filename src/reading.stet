// Reads policies from JSON, and traces from JSON Lines.

import json { Json }
import ./events { Action, Event }
import ./policies { Policy }

// Unknown fields are refused, since a misspelled "forbids" would turn a rule off.
pub fn read_policy(source: [u8]) -> Policy fails json.Error { json.decode_strict<Policy>(source) }

type EventType = start | spawn | enter | exit | effect | end | submit | run | done
EventType is Json

// Unknown fields are skipped, since tracers add their own, such as a timestamp.
pub fn read_event(source: [u8]) -> Event fails json.Error {
  line = json.parse(source)
  action: Action = match line.at("type").decode<EventType>() {
    :start => :start
    :spawn => :spawn(read_id(line.at("child")), read_name(line.at("inheritance")))
    :enter => :enter(read_name(line.at("scope")), read_key(line.at("key")))
    :exit => :exit(read_name(line.at("scope")), read_key(line.at("key")))
    :effect => :effect(read_name(line.at("effect")))
    :end => :end
    :submit => :submit(read_id(line.at("job")), read_name(line.at("inheritance")))
    :run => :run(read_id(line.at("job")))
    :done => :done(read_id(line.at("job")))
  }

  Event { task: read_id(line.at("task")), action, site: read_site(line.at("site")) }
}

// This refuses half a surrogate pair. `text()` would read any such half as U+FFFD, and so take two
// different names for one.
fn read_name(node: json.Node) -> Text { node.decode_strict<Text>() }

// Tracers often know a task, a job or a lock only by a number. That may be an address too large for
// an Int, so its digits are kept as text.
fn read_id(node: json.Node) -> Text {
  if node.value() is :number(digits) { digits } else { read_name(node) }
}

fn read_key(node: json.Node) -> Text {
  if node.has_value() { read_id(node) } else { "" }
}

// A site can't change what's a violation, so one with half a surrogate pair isn't refused. It's
// kept as its JSON, which still tells it from other sites.
fn read_site(node: json.Node) -> Text {
  site = node.opt_text() else return ""
  if site.contains("\u{fffd}") and json.has_lone_surrogate(node.json()) {
    node.json()
  } else {
    site
  }
}

pub data BadLine { line_number: Int, reason: Text }

BadLine is Shown {
  fn text(self) -> Text { "line {@line_number}: {@reason}" }
}

pub fn read_trace(source: [u8]) -> List<Event> fails BadLine {
  var trace = List<Event>(), line_number = 0
  for line in source.split('\n') {
    line_number += 1
    if is_blank(line, line_number) { continue }
    trace.push(read_event(line) catch e { fail BadLine { line_number, reason: "{e}" } })
  }

  trace
}

// A byte-order mark isn't part of the first line. The JSON parser skips one that's before an event.
fn is_blank(line: [u8], line_number: Int) -> Bool {
  content = if line_number == 1 { line.strip_prefix("\u{feff}") else line } else { line }
  content.trim().is_empty()
}
