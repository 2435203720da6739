import system { FakeLog, FakeStdout }

test "the order follows its customer until the last account is closed" {
  var stdout = FakeStdout.new()
  code = with Console = edit stdout, Log = FakeLog.new() { main() }
  expect code == 0
  expect stdout.out.utf8_lossy().lines() == [
    "Ordered: ann@work (1 in all, first seen as ann@work)",
    "Merged: ann@home, ann@work, a.lee@post, al@home (4 in all, first seen as ann@home)",
    "Corrected: ann@home, ann@work (2 in all, first seen as ann@home)",
    "Closed one account: ann@home (1 in all, first seen as ann@home)",
    "Closed the other: this customer is gone",
  ]
}
