import system { FakeLog, FakeStdout }

test "the demo uploads each line once" {
  var stdout = FakeStdout.new()
  with Console = edit stdout, Log = FakeLog.new() { main() }
  expect stdout.out.utf8_lossy().lines() == [
    "3s web (count): GET / | GET /cart | POST /pay",
    "6s audit (age): ann signed in",
    "9s errors (weight): slow query",
    "9s errors (oversized): a stack trace that is too long for one upload",
    "12s web (weight_budget): GET /orders/1042/receipt.pdf",
    "12s audit (flush): ann signed out",
    "12s errors (flush): disk is full",
  ]
}
