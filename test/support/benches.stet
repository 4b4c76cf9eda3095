// Audits a large trace, checks its report, and prints how long that took.

import auditor { Auditor, Event, Policy }

// What a script's traces have in common.
pub data Bench {
  policy: Policy,
  before: List<Event> = [],  // Each trace begins with these events,
  after: List<Event> = [],   // and ends with these.
  time_limit: Duration? = none,
}

pub data WrongCounts { shape: Text, violations: Int, faults: Int }
pub data LongGroup { shape: Text, lines: Int }
pub data TooSlow { shape: Text, took: Duration }

// These traces have no sites, so a group has 11 lines about its route at most, and 4 others.
const max_group_lines = 15

// Fails unless the events that `produce` pushes have this many violations and faults.
pub fn Bench.check(
  self,
  shape: Str,
  produce: fn(edit Auditor),
  violations: Int = 0,
  faults: Int = 0,
) {
  started = Clock.monotonic()
  var audit = Auditor.new(@policy)
  for event in @before { audit.push(event) }
  produce(edit audit)
  for event in @after { audit.push(event) }

  report = audit.finish()
  lines = "{report}".lines().size
  took = Clock.monotonic() - started
  Console.print("{shape}: {lines.with_noun("line", "lines")} of report in {took}")

  found = report.groups.sum(group => group.violations.size)
  if found != violations or report.faults.size != faults {
    fail WrongCounts { shape, violations: found, faults: report.faults.size }
  }

  for group in report.groups {
    size = "{group}".lines().size
    if size > max_group_lines { fail LongGroup { shape, lines: size } }
  }

  if @time_limit is some(limit) and took > limit { fail TooSlow { shape, took } }
}
