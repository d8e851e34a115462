import system { FakeLog, FakeStdout }

test "threads only wait for a group when they have to share one" {
  var stdout = FakeStdout.new()
  code = with Console = edit stdout, Log = FakeLog.new() { main() }
  expect code == 0
  (shared, separate) = stdout.out.utf8_lossy().cut_text("With 4 groups: 12 files")
  expect shared.starts_with("With 1 group: 12 files") and shared.count("group 0") == 4
  expect separate is some(report) and not report.contains("group")
}
