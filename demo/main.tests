import system { FakeLog, FakeStdout }

test "the camera is refused, keeps its old rate, and gets every frame once there's room" {
  var stdout = FakeStdout.new()
  code = with Console = edit stdout, Log = FakeLog.new() { main() }
  expect code == 0

  output = stdout.out.utf8_lossy()
  expect output.contains("Refused: a turn takes 481,000 ns, and these frames are too full: 3, 7\n")
  frames = output.lines().filter(line => line.starts_with("  frame"))
  expect frames.map(line => if line.contains("C") { "C" } else { "." }).join("")
    == "C.C.C.C." + "C.C.C.C." + "CCCCCCCC"
}
