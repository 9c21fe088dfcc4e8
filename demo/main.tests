import system { FakeLog, FakeStdout }

test "the demo finds the foreign refunds and the empty cart with an expired coupon" {
  var stdout = FakeStdout.new()
  code = with Console = edit stdout, Log = FakeLog.new() { main() }
  expect code == 0
  expect stdout.out.utf8_lossy().lines().filter(line => line.contains("never tried")) == [
    "  never tried: action is refund, and currency is any foreign (3 goals)",
    "  never tried: cart is empty, and coupon is expired (1 goal)",
    "  never tried: action is pay or cancel, then pay (2 goals)",
    "  never tried: action is cancel, then pay or cancel (2 goals)",
  ]
}
