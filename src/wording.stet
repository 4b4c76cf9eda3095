// Puts what an audit finds into words.

import printf
import ./events { Place }
import ./origins { Spawn }
import ./reports { Fault, Report }
import ./violations { Cause, Group }

// Names and sites come from the trace, so one could otherwise forge a line or steer a terminal.
fn joined(lines: [Text]) -> Text {
  lines.map(line => printf.replace_control_chars(line)).join("\n")
}

pub fn report_text(report: Report) -> Text {
  if report.is_clean() { return "No violations, and no faults in the trace." }

  var sections = report.groups.map(group_text)
  if not report.faults.is_empty() {
    heading = "The trace has {report.faults.size.with_noun("fault", "faults")}:"
    sections.push(joined([heading] + report.faults.map(fault => "  {fault_text(fault)}")))
  }

  sections.join("\n\n")
}

// Tells the story of the group's first violation, and counts the rest by site.
pub fn group_text(group: Group) -> Text {
  count = group.violations.size.with_noun("violation", "violations")
  var lines: List<Text> = ["{cause_text(group.cause)} ({count})"]

  first = group.violations[0]
  if first.origin is some(origin) {
    lines.push("  entered by {origin.entered}")
    lines.append(route_lines(origin.route()))
  }

  verb = if first.rule is :omitted { "left" } else { "performed" }
  lines.push("  {verb} by {first.at}")

  var repeats = Map<Text, Int>()
  for violation in group.violations[1..] { repeats.increment(violation.at.site) }
  for site, times in repeats {
    lines.push("  {verb} {times.with_noun("more time", "more times")}{site_text(site)}")
  }

  joined(lines)
}

const spawns_at_each_end = 5

// A long route shows where the context began and where it ended up, and counts the steps between.
fn route_lines(route: [Spawn]) -> List<Text> {
  claim result.size == min(route.size, 11)

  // Counting a single step would take as many lines as showing it.
  left_out = route.size - 2 * spawns_at_each_end
  if left_out <= 1 { return route.map(spawn_line) }

  var lines = route.first_items(spawns_at_each_end).map(spawn_line)
  lines.push("  passed on {left_out} more times")
  lines + route.last_items(spawns_at_each_end).map(spawn_line)
}

fn spawn_line(spawn: Spawn) -> Text {
  how = "{spawn.child} through {spawn.inheritance} by {spawn.at}"
  if spawn.run is some(run) {
    "  passed to job {how}, run by {run.value}"
  } else {
    "  passed to {how}"
  }
}

fn cause_text(cause: Cause) -> Text {
  match cause.rule {
    :forbidden => "{cause.effect} inside {cause.context}"
    :outside => "{cause.effect} outside {cause.context}"
    :omitted => "{cause.context} without {cause.effect}"
  }
}

pub fn fault_text(fault: Fault) -> Text {
  problem: Text = match fault.problem {
    :not_running => "an event from a task that isn't running"
    :already_running(task) => "a new task named {task} while one is still running"
    :unmatched_exit(scope, key) => "an exit from {scope_text(scope, key)} with no open entry"
    :open_at_task_end(scope, key) => "an entry into {scope_text(scope, key)} that outlasts its task"
    :open_at_trace_end(scope, key) =>
      "an entry into {scope_text(scope, key)} that outlasts the trace"
    :unknown_scope(name) => "the undeclared context or exemption {name}"
    :unknown_effect(name) => "the undeclared effect {name}"
    :unknown_inheritance(name) => "the undeclared inheritance {name}"
    :already_submitted(job) => "a new job named {job} while one is unfinished"
    :not_waiting(job) => "a run of job {job} that isn't waiting"
    :unmatched_done(job) => "an end of job {job} that its task isn't running"
    :run_at_task_end(job) => "a run of job {job} that outlasts its task"
    :run_at_trace_end(job) => "a run of job {job} that outlasts the trace"
  }

  printf.replace_control_chars("{problem}, by {fault.at}")
}

fn scope_text(scope: Str, key: Str) -> Text {
  if key.is_empty() { scope } else { "{scope} ({key})" }
}

pub fn place_text(place: Place) -> Text {
  printf.replace_control_chars("{place.task}{site_text(place.site)} (event {place.number})")
}

fn site_text(site: Str) -> Text {
  if site.is_empty() { "" } else { " at {site}" }
}
