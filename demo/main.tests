import system { FakeLog, FakeStdout }

test "the demo shares the power chapter, follows the rules, and groups the editions" {
  var stdout = FakeStdout.new()
  code = with Console = edit stdout, Log = FakeLog.new() { main() }
  printed = stdout.out.utf8_lossy()
  expect code == 0
  expect printed.starts_with("Pushing the choices down leaves 11 of 14 nodes:\n")
  expect printed.contains("  no edition is left by these rules: uncertified\n")
  expect printed.contains("  25 columns: region=eu|uk, plan=pro\n")
  expect printed.ends_with("  Kettle (Power): plan=free\n  Kettle (Power, App): plan=pro\n")
}
