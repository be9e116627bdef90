import system { FakeLog, FakeStdout }

test "the demo finds a cake, narrowed pores, and nothing in a rising flux" {
  var stdout = FakeStdout.new()
  with Console = edit stdout, Log = FakeLog.new() { main() }
  printed = stdout.out.utf8_lossy()
  expect printed.lines().filter(line => not line.starts_with(" ")) == [
    "River water: cake_filtration, with strong support",
    "Protein solution: standard_blocking, with strong support",
    "Cell that was warming up: no law was accepted",
  ]

  expect printed.contains("R = (4.981 ± 0.013)e11 1/m, K = (4.175 ± 0.010)e4 s/m²")
}
