import system { FakeLog, FakeStdout }

test "the last server ends up with every value" {
  var stdout = FakeStdout.new()
  code = with Console = edit stdout, Log = FakeLog.new() { main() }
  expect code == 0

  printed = stdout.out.utf8_lossy()
  expect printed.contains("beech is refused: duplicate_id\n")
  expect printed.contains("ash has shortcuts to [\"birch\", \"cedar\"]\n")
  expect printed.contains("A value goes from ash straight to cedar, and a receipt comes back.\n")
  expect printed.contains("ash confirms write 1: cedar has stored key 300\n")
  expect printed.ends_with(
    "the last one, and stays\n  cedar has [\"apple\", \"fig\", \"pear\", \"plum\"]\n"
  )
}
