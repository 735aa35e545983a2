import system { FakeLog, FakeStdout }

test "the demo finds the closest kept searches, before and after a removal" {
  var stdout = FakeStdout.new()
  with Console = edit stdout, Log = FakeLog.new() { main() }
  expect stdout.out.utf8_lossy().lines() == [
    "Start from one of: [quick] (2100), [vegan soup] (40)",
    "Already known to match: [quick vegan soup spicy] (3)",
    "Between it and all recipes: [quick] (2100), [soup] (350), [vegan soup] (40), [vegan] (800)",
    "Without vegan soup, start from: [quick] (2100), [soup] (350), [vegan] (800)",
  ]
}
