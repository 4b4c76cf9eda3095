// A task can be in a context for life after its entries have closed. That forbids, and no longer
// permits.

import auditor { Event, audit }
import ./helpers { policy }

test "a write after the commit is outside the transaction" {
  report = audit(policy(), [
    Event.start("a"),
    Event.enter("a", "txn"),
    Event.spawn("a", "b", "pool"),
    Event.effect("b", "write"),
    Event.exit("a", "txn"),
    Event.effect("b", "write", site: "db.py:7"),
  ])

  expect "{report}" == """
    write outside txn (1 violation)
      performed by b at db.py:7 (event 6)
    """
}

test "a closed entry that's passed on still forbids mail, and doesn't permit a write" {
  report = audit(policy(), [
    Event.start("a"),
    Event.enter("a", "txn"),
    Event.spawn("a", "b", "pool"),
    Event.exit("a", "txn"),
    Event.spawn("b", "c", "await"),
    Event.effect("c", "mail"),
    Event.effect("c", "write"),
  ])

  expect "{report}" == """
    mail inside txn (1 violation)
      entered by a (event 2)
      passed to b through pool by a (event 3)
      passed to c through await by b (event 5)
      performed by c (event 6)

    write outside txn (1 violation)
      performed by c (event 7)
    """
  expect report.groups[1].violations[0].origin is none
}

test "an open entry is enough, though the task holds an older one that's closed" {
  report = audit(policy(), [
    Event.start("a"),
    Event.enter("a", "txn"),
    Event.spawn("a", "b", "pool"),
    Event.exit("a", "txn"),
    Event.enter("b", "txn"),
    Event.spawn("b", "c", "pool"),
    Event.effect("c", "write"),
    Event.exit("b", "txn"),
    Event.effect("c", "write"),
  ])

  expect "{report}" == """
    write outside txn (1 violation)
      performed by c (event 9)
    """
}

test "any inherited entry that's open is enough, but not one that the parent made later" {
  report = audit(policy(), [
    Event.start("a"),
    Event.enter("a", "txn", key: "k1"),
    Event.enter("a", "txn", key: "k2"),
    Event.spawn("a", "b", "pool"),
    Event.exit("a", "txn", key: "k2"),
    Event.effect("b", "write"),
    Event.enter("a", "txn", key: "k3"),
    Event.exit("a", "txn", key: "k1"),
    Event.effect("b", "write"),
    Event.exit("a", "txn", key: "k3"),
  ])

  expect "{report}" == """
    write outside txn (1 violation)
      performed by b (event 9)
    """
}

test "an entry closes when its maker ends, and an exemption covers a write after that" {
  report = audit(policy(), [
    Event.start("a"),
    Event.enter("a", "txn"),
    Event.spawn("a", "b", "pool"),
    Event.end("a"),
    Event.enter("b", "repair"),
    Event.effect("b", "write"),
    Event.exit("b", "repair"),
    Event.effect("b", "write"),
  ])

  expect "{report}" == """
    write outside txn (1 violation)
      performed by b (event 8)

    The trace has 1 fault:
      an entry into txn that outlasts its task, by a (event 2)
    """
}

test "an effect that a closed entry also forbids is only the forbidden violation" {
  var strict = policy()
  strict.contexts[2].forbids.push("write")
  report = audit(strict, [
    Event.start("a"),
    Event.enter("a", "txn"),
    Event.spawn("a", "b", "pool"),
    Event.exit("a", "txn"),
    Event.effect("b", "write"),
  ])

  expect "{report}" == """
    write inside txn (1 violation)
      entered by a (event 2)
      passed to b through pool by a (event 3)
      performed by b (event 5)
    """
}

test "a child that enters the context itself may write after its parent's commit" {
  report = audit(policy(), [
    Event.start("a"),
    Event.enter("a", "txn"),
    Event.spawn("a", "b", "pool"),
    Event.enter("b", "txn"),
    Event.exit("a", "txn"),
    Event.effect("b", "write"),
    Event.exit("b", "txn"),
  ])

  expect report.is_clean()
}
