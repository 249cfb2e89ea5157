import system { FakeLog, FakeStdout }

test "the night loses only the mosaic that outgrew the log" {
  set_time_limit(120s)
  var stdout = FakeStdout.new()
  code = with Console = edit stdout, Log = FakeLog.new() { main() }
  printed = stdout.out.utf8_lossy()
  expect code == 0
  expect printed.count("aborted") == 1 and printed.contains("aborted pacific")
  expect printed.contains("resumed alps after tile 400.\nIt resumed sahara after tile 400.\n")
  expect printed.count("resumed") == 2
  expect printed.ends_with("has: catalog 24000, alps 480, sahara 480, pacific 0.\n")
}
