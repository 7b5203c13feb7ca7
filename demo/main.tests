import system { FakeLog, FakeStdout }

test "the list fits once the history is cleared, and the program survives" {
  var stdout = FakeStdout.new()
  code = with Console = edit stdout, Log = FakeLog.new() { main() }
  output = stdout.out.utf8_lossy()
  expect code == 0
  expect output.contains("extend the list: out of memory: wanted 16 bytes, with 13 spare\n")
  expect output.contains("history: 6*7=42\n") and output.contains(".{"1".repeat(48)}.")
  expect output.ends_with(" 80 moved\nprogram: For(X,1,9):Disp X:End\n")
}
