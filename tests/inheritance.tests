import auditor { Event, SpawnSite, audit }
import ./helpers { broken, faults, policy }

test "a child gets only the contexts that its inheritance names, for as long as it says" {
  inheritance = each("await", "pool", "detach")
  report = audit(policy(), [
    Event.start("parent"),
    Event.enter("parent", "drawing"),
    Event.enter("parent", "lock"),
    Event.enter("parent", "txn"),
    Event.spawn("parent", "child", inheritance),
    Event.effect("child", "block"),
    Event.effect("child", "mail"),
    Event.exit("parent", "txn"),
    Event.effect("child", "mail"),
  ])

  match inheritance {
    "await" => expect broken(report) == [(6, "lock"), (7, "txn")]
    "pool" => expect broken(report) == [(7, "txn"), (9, "txn")]
    else => expect broken(report) == []
  }
}

test "a child isn't in an entry that its parent makes later, nor a parent in its child's" {
  report = audit(policy(), [
    Event.start("parent"),
    Event.enter("parent", "lock"),
    Event.spawn("parent", "child", "await"),
    Event.exit("parent", "lock"),
    Event.enter("parent", "lock"),
    Event.effect("child", "block"),
    Event.exit("parent", "lock"),
    Event.enter("child", "lock"),
    Event.effect("parent", "block"),
    Event.exit("child", "lock"),
  ])

  expect report.is_clean()
}

test "a violation shows each spawn from the entry on, even if a task between has ended" {
  report = audit(policy(), [
    Event.start("main"),
    Event.enter("main", "lock"),
    Event.spawn("main", "a", "await", site: "too early"),
    Event.exit("main", "lock"),
    Event.enter("a", "lock", site: "cart"),
    Event.spawn("a", "b", "await", site: "first"),
    Event.spawn("b", "c", "await", site: "second"),
    Event.end("b"),
    Event.effect("c", "block"),
    Event.exit("a", "lock"),
  ])

  [group] = report.groups else panic("there's one group")
  expect group.cause.site == "cart"
  expect group.cause.passed_by == SpawnSite { inheritance: "await", site: "first" }
  origin = group.violations[0].origin else panic("a forbidden effect has an origin")
  expect origin.entered.number == 5
  expect origin.route().map(spawn => "{spawn.at.task}>{spawn.child}") == ["a>b", "b>c"]
}

test "every spawn on the way has to pass the context, and one for life makes it last" {
  (first, second, count) = each(
    ("await", "await", 1),
    ("await", "pool", 2),
    ("pool", "await", 2),
    ("pool", "detach", 0),
    ("detach", "pool", 0),
  )

  report = audit(policy(), [
    Event.start("a"),
    Event.enter("a", "txn"),
    Event.spawn("a", "b", first),
    Event.spawn("b", "c", second),
    Event.effect("c", "mail"),
    Event.exit("a", "txn"),
    Event.effect("c", "mail"),
  ])

  expect broken(report).size == count
}

test "a child can't leave its parent's entry" {
  report = audit(policy(), [
    Event.start("parent"),
    Event.enter("parent", "lock"),
    Event.spawn("parent", "child", "await"),
    Event.enter("child", "lock"),
    Event.exit("child", "lock"),
    Event.exit("child", "lock"),
    Event.effect("child", "block"),
    Event.exit("parent", "lock"),
  ])

  expect broken(report) == [(7, "lock")] and faults(report) == [(6, :unmatched_exit("lock", ""))]
}

test "a new task with an old parent's name passes nothing to that parent's child" {
  report = audit(policy(), [
    Event.start("thread"),
    Event.enter("thread", "lock"),
    Event.spawn("thread", "child", "await"),
    Event.exit("thread", "lock"),
    Event.end("thread"),
    Event.start("thread"),
    Event.enter("thread", "lock"),
    Event.effect("child", "block"),
    Event.exit("thread", "lock"),
  ])

  expect report.is_clean()
}

test "a spawn needs a declared inheritance and a free name" {
  report = audit(policy(), [
    Event.start("a"),
    Event.enter("a", "lock"),
    Event.spawn("a", "b", "awayt"),
    Event.effect("b", "block"),
    Event.spawn("a", "b", "await"),
    Event.exit("a", "lock"),
  ])

  expect report.groups.is_empty()
  expect faults(report) == [(3, :unknown_inheritance("awayt")), (5, :already_running("b"))]
}

test "a spawn with an undeclared inheritance still ends the task that had the child's name" {
  report = audit(policy(), [
    Event.start("a"),
    Event.start("b"),
    Event.enter("b", "lock"),
    Event.spawn("a", "b", "awayt"),
    Event.effect("b", "block"),
    Event.exit("b", "lock"),
  ])

  expect report.groups.is_empty()
  expect faults(report) == [
    (3, :open_at_task_end("lock", "")),
    (4, :already_running("b")),
    (4, :unknown_inheritance("awayt")),
    (6, :unmatched_exit("lock", "")),
  ]
}
