import system { FakeLog, FakeStdout }

test "the hasty search is caught, and the mended one passes" {
  var stdout = FakeStdout.new()
  with Console = edit stdout, Log = FakeLog.new() { main() }
  (hasty, mended) = stdout.out.utf8_lossy().cut_text("== The mended search\n")
  expect hasty.contains("FAILED") and hasty.contains("step: build a road (lowers)")
  expect hasty.contains("Never applied:\n  drop roads that loop")
  expect (try mended).starts_with("PASSED")
}
