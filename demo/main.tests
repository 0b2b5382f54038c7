import system { FakeLog, FakeStdout }

test "the auditor believes the registry, and not Mallory" {
  var stdout = FakeStdout.new()
  code = with Console = edit stdout, Log = FakeLog.new() { main() }
  expect code == 0
  expect stdout.out.utf8_lossy().lines() == [
    "The registry's root is e363ade56fd9a67a27a379aebe11c6d915160c33fc26ea83ed2e504399af2250.",
    "Ada owns lot 17.",
    "Mallory doesn't own lot 17: other_leaf at nibble 8.",
    "Mallory's proof is rejected: the proof shows that the record isn't in the set.",
    "Lot 17 is held by Ada, and nobody else.",
    "Nobody holds lot 19.",
    "A list without Ada is rejected: "
      + "the proof doesn't show that the list is all of the matches and no others.",
  ]
}
