import auditor { Event, Place, audit }
import ./helpers { policy }

expect "{audit(policy(), [])}" == "No violations, and no faults in the trace."
expect "{Place { number: 4, task: "ui", site: "view:3" }}" == "ui at view:3 (event 4)"

test "a group tells its first violation in full, and counts the others by site" {
  report = audit(policy(), [
    Event.start("shop"),
    Event.enter("shop", "request", site: "routes:2"),
    Event.enter("shop", "txn", site: "orders:12"),
    Event.spawn("shop", "receipt", "pool", site: "orders:15"),
    Event.spawn("receipt", "mailer", "await"),
    Event.exit("shop", "txn"),
    Event.effect("mailer", "mail", site: "mail:8"),
    Event.effect("mailer", "mail", site: "mail:8"),
    Event.effect("receipt", "mail", site: "receipts:4"),
    Event.effect("receipt", "mail", site: "receipts:4"),
    Event.effect("shop", "write", site: "stock:7"),
    Event.exit("shop", "request", site: "routes:9"),
  ])

  expect "{report}" == """
    mail inside txn (4 violations)
      entered by shop at orders:12 (event 3)
      passed to receipt through pool by shop at orders:15 (event 4)
      passed to mailer through await by receipt (event 5)
      performed by mailer at mail:8 (event 7)
      performed 1 more time at mail:8
      performed 2 more times at receipts:4

    write outside txn (1 violation)
      performed by shop at stock:7 (event 11)

    request without auth (1 violation)
      entered by shop at routes:2 (event 2)
      left by shop at routes:9 (event 12)
    """
}

test "each kind of fault has a line" {
  report = audit(policy(), [
    Event.enter("a", "lock", site: "cart:1", key: "cart"),
    Event.start("a"),
    Event.exit("a", "lock"),
    Event.enter("a", "drawing"),
    Event.enter("a", "lok"),
    Event.effect("a", "blok"),
    Event.spawn("a", "b", "awayt"),
  ])

  expect "{report}" == """
    The trace has 8 faults:
      an event from a task that isn't running, by a at cart:1 (event 1)
      an entry into lock (cart) that outlasts its task, by a at cart:1 (event 1)
      a new task named a while one is still running, by a (event 2)
      an exit from lock with no open entry, by a (event 3)
      an entry into drawing that outlasts the trace, by a (event 4)
      the undeclared context or exemption lok, by a (event 5)
      the undeclared effect blok, by a (event 6)
      the undeclared inheritance awayt, by a (event 7)
    """
}

test "a trace can't add lines or control characters to a report" {
  report = audit(policy(), [Event.effect("a\nb", "write", site: "\u{1b}[2J")])
  for text in ["{report}", "{report.groups[0]}", "{report.faults[0]}", "{report.faults[0].at}"] {
    expect not text.contains("a\nb") and not text.contains("\u{1b}")
  }
}
