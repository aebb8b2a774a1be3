import system { FakeStdout }

test "following the hints clears the level" {
  var stdout = FakeStdout.new()
  code = with Console = edit stdout { main() }
  expect code == 0
  expect stdout.out.utf8_lossy().trim().ends_with(" 0 left")
}
