import system { FakeStdout }

test "following the hints clears the level" {
  var stdout = FakeStdout.new()
  code = with Console = edit stdout { main() }
  expect code == 0
  expect stdout.out.utf8_lossy().trim().ends_with(" 0 left")
}

test "the new row is drawn half a cell in from the wall, and the old ones stay against it" {
  var stdout = FakeStdout.new()
  _ = with Console = edit stdout { main() }
  shown = stdout.out.utf8_lossy()
  (_, after) = shown.cut_text("A new row comes in: 6 added, 2 dropped")
  lines = (after else panic("the demo shows a push")).lines()
  expect lines[4] == "|   (R) (R)     (B) (B) (G) (G)       |"
  expect lines[5].starts_with("| (R) (R) ")
}
