import system { FakeLog, FakeStdout }

test "the demo finds its shipments, before and after combining" {
  var stdout = FakeStdout.new()
  with Console = edit stdout, Log = FakeLog.new() { main() }
  printed = stdout.out.utf8_lossy()
  expect printed.count("  box=31337 to=Hamburg cargo=grain\n") == 2
  expect printed.count("cargo=pianos\n") == 3
  expect printed.contains("read 400 of 146000 records, in 1 span\n")
  expect printed.contains("saved 287 of 365 signatures")
}
