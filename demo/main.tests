import system { FakeLog, FakeStdout }

test "the demo finds the shop's three mistakes" {
  var stdout = FakeStdout.new()
  code = with Console = edit stdout, Log = FakeLog.new() { main() }
  expect code == 1
  expect stdout.out.utf8_lossy() == """
    block inside drawing (2 violations)
      entered by ui at view.py:20 (event 3)
      performed by ui at icons.py:31 (event 11)
      performed 1 more time at icons.py:31

    mail inside transaction (1 violation)
      entered by shop at orders.py:12 (event 9)
      passed to receipt through background by shop at orders.py:15 (event 12)
      passed to smtp through await by receipt at receipts.py:9 (event 15)
      performed by smtp at mail.py:8 (event 16)

    The trace has 1 fault:
      an entry into request that outlasts its task, by shop at routes.py:5 (event 4)

    """
}
