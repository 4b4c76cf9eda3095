// How the text of a report shows a long route.

import auditor { Event, Report, audit }
import ./helpers { first_route, policy }

// t0 enters the transaction, a line of tasks passes it on, and the last of them sends mail.
fn audit_line(spawns: Int) -> Report {
  var trace: List<Event> = [Event.start("t0"), Event.enter("t0", "txn")]
  for task in 0..spawns { trace.push(Event.spawn("t{task}", "t{task + 1}", "pool")) }
  trace.append([Event.exit("t0", "txn"), Event.effect("t{spawns}", "mail")])
  audit(policy(), trace)
}

test "a route of 11 spawns is printed whole" {
  expect "{audit_line(11)}" == """
    mail inside txn (1 violation)
      entered by t0 (event 2)
      passed to t1 through pool by t0 (event 3)
      passed to t2 through pool by t1 (event 4)
      passed to t3 through pool by t2 (event 5)
      passed to t4 through pool by t3 (event 6)
      passed to t5 through pool by t4 (event 7)
      passed to t6 through pool by t5 (event 8)
      passed to t7 through pool by t6 (event 9)
      passed to t8 through pool by t7 (event 10)
      passed to t9 through pool by t8 (event 11)
      passed to t10 through pool by t9 (event 12)
      passed to t11 through pool by t10 (event 13)
      performed by t11 (event 15)
    """
}

test "a route of 12 spawns shows its first five and its last five" {
  report = audit_line(12)
  expect first_route(report.groups[0]).size == 12
  expect "{report}" == """
    mail inside txn (1 violation)
      entered by t0 (event 2)
      passed to t1 through pool by t0 (event 3)
      passed to t2 through pool by t1 (event 4)
      passed to t3 through pool by t2 (event 5)
      passed to t4 through pool by t3 (event 6)
      passed to t5 through pool by t4 (event 7)
      passed on 2 more times
      passed to t8 through pool by t7 (event 10)
      passed to t9 through pool by t8 (event 11)
      passed to t10 through pool by t9 (event 12)
      passed to t11 through pool by t10 (event 13)
      passed to t12 through pool by t11 (event 14)
      performed by t12 (event 16)
    """
}

test "a route of 100,000 spawns takes no more lines, and is still there in full" {
  set_time_limit(120s)
  report = audit_line(100_000)
  expect first_route(report.groups[0]).size == 100_000

  text = "{report}"
  lines = text.lines()
  expect lines.size == 14
  expect lines[7] == "  passed on 99990 more times"
}

// What a task does with the transaction before it spawns the next, which may reuse its name.
type Turn { enters: Bool, mails: Bool, leaves: Bool, awaits: Bool, child: Text, site: Text }
type Turns = List<Turn> where 1 <= it.size <= 6
type Length = Int where 0 <= it <= 60

// A line of tasks repeats some turns, so its groups have routes that begin and end anywhere on it.
fn line_of(turns: Turns, length: Length) -> List<Event> {
  var task: Text = "root", trace: List<Event> = [Event.start("root"), Event.enter("root", "txn")]
  for index in 0..length {
    turn = turns[index % turns.size]
    if turn.enters { trace.push(Event.enter(task, "txn", turn.site)) }
    if turn.mails and index > length / 2 { trace.push(Event.effect(task, "mail", turn.site)) }
    trace.push(Event.spawn(task, turn.child, if turn.awaits { "await" } else { "pool" }, turn.site))
    if turn.leaves { trace.push(Event.exit(task, "txn")) }
    task = turn.child
  }

  trace + [Event.effect(task, "mail")]
}

test "a group has at most 11 lines about its route, which account for every spawn in order" (
  turns: Turns,
  length: Length,
) {
  report = audit(policy(), line_of(turns, length))
  for group in report.groups {
    text = "{group}"
    expect "{report}".contains(text)

    route = first_route(group)
    lines = text.lines().filter(line => line.starts_with("  passed "))
    expect lines.size == min(route.size, 11)

    var passed = 0
    for index, line in lines {
      if line.strip_prefix("  passed on ") is some(rest) {
        expect index == 5 and route.size > 11
        passed += rest.trim_suffix(" more times").to_int() else panic("a count is plain digits")
      } else {
        expect line.ends_with(" by {route[passed].at}")
        passed += 1
      }
    }

    expect passed == route.size
  }
}
