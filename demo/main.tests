import system { FakeLog, FakeStdout }

test "the demo compiles its literals and exports its measurements" {
  var stdout = FakeStdout.new()
  code = with Console = edit stdout, Log = FakeLog.new() { main() }
  expect code == 0
  expect stdout.out.utf8_lossy() == """
    0.1: 104858 * 2^-20, rounded
    -2.5: -81920 * 2^-15
    0x1.8p-70: 384 * 2^-78
    1e19: 71054 * 2^47, rounded
    1e20: error: the largest float is 1.84466e19
    1.2.3: error: unexpected character at byte 3
    21.38,0.3,-1.234e-5,missing
    1:1:1.30

    """
}
