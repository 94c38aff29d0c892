import system { FakeStdout }

// test/bench.sh relies on this.
test "a wrong count is reported, and the others are still run" {
  right = Count { name: "Russian", variant: variants.russian(), depth: 2, known: 49, fen: none }
  var stdout = FakeStdout.new()
  with Console = edit stdout {
    expect time_counts([right])
    expect not time_counts([Count { ..right, known: 50 }, right])
  }

  expect stdout.out.utf8_lossy().trim() == """
    Russian, 2 deep: 49 in 0 ms
    Russian, 2 deep: 49 in 0 ms, but should be 50
    Russian, 2 deep: 49 in 0 ms
    """
}
