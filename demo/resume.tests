import system { FakeDisk, FakeLog, FakeStdout }

with Fs, Disk, FileInfo, FileControl = FakeDisk.new(), Log = FakeLog.new()

test "a second run of the resuming demo carries on from the first" {
  var stdout = FakeStdout.new()
  for _ in 0..2 {
    expect (with Console = edit stdout { main() }) == 0
  }

  expect stdout.out.utf8_lossy().ends_with("18492 of 20000 predicted\n")
}

test "a damaged save stops the program, and isn't written over" {
  Fs.files["sailing.tree"] = copy "HoefTree".bytes
  expect (with Console = FakeStdout.new() { main() }) == 1
  expect Fs.files["sailing.tree"] == "HoefTree".bytes
}
