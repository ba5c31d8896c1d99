import system { FakeLog, FakeStdout }

test "the map after the undo is the map before the crop" {
  var stdout = FakeStdout.new()
  code = with Console = edit stdout, Log = FakeLog.new() { main() }
  expect code == 0

  output = stdout.out.utf8_lossy()
  maps = output.split_text("\n\n").map(scene => scene.lines().last_items(9).join("\n"))
  expect maps[2].has('#') and maps[2].has('^') and not maps[1].has('^')
  expect maps[3] != maps[2] and maps[4] == maps[2]
}
