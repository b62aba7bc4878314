import system { FakeLog, FakeStdout }

test "the demo prints the rows that README.md shows" {
  set_time_limit(120s)
  var stdout = FakeStdout.new()
  code = with Console = edit stdout, Log = FakeLog.new() { main() }
  expect code == 0
  expect stdout.out.utf8_lossy().ends_with("""
    4 disks              buffers    stalls   stalled   elapsed
      forecasting            200      1123  396.7 ms  815.7 ms
      forecasting            220        93   18.8 ms  437.8 ms
      forecasting            250        45    7.9 ms  426.9 ms
      forecasting            300         7    1.4 ms  420.4 ms
      forecasting            400         0    0.0 ms  419.0 ms
      double buffering       400         4   14.5 ms  433.5 ms

    """)
}
