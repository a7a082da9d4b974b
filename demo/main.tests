import system { FakeLog, FakeStdout }

test "the demo replaces the two wild readings and no others" {
  var stdout = FakeStdout.new()
  code = with Console = edit stdout, Log = FakeLog.new() { main() }
  expect code == 0
  expect stdout.out.utf8_lossy().trim_end() == """
    minute  reading   median  cleaned
         0     18.2     18.3     18.2
         5     18.4     18.4     18.4
        10     18.3     18.4     18.3
        15     85.0     18.4     18.4  too high
        20     18.9     18.9     18.9
        25        -     18.9        -
        30     19.4     19.4     19.4
        35     19.6     19.4     19.6
        40    -40.0     19.6     20.1  too low
        45     20.1     19.6     20.1
        50     20.3     20.1     20.3
        55     20.2     20.1     20.2
       120     23.5        -     23.5
       125     23.4        -     23.4
       130     23.8        -     23.8
    """
}
