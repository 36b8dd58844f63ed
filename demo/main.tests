import system { FakeLog, FakeStdout }

test "the demo passes over the cheapest plans, which overload the main island" {
  var stdout = FakeStdout.new()
  code = with Console = edit stdout, Log = FakeLog.new() { main() }
  printed = stdout.out.utf8_lossy()
  expect code == 0
  expect printed.starts_with("There are 37 plans, and 3 tie for cheapest.\n")
  expect printed.contains("  Main-Seal at 3: in some\n")
  expect printed.contains("A plan at 19 overloads Main.\n")
  expect printed.ends_with("costs 22: Main-Gull, Seal-Tern, Main-Holm, Tern-Holm, Seal-Skerry\n")
}

test "the demo gives up when no plan that suits is within the budget" {
  with Console = FakeStdout.new() {
    expect cheapest_that_suits(possible_cables(), 21) is none
    expect cheapest_that_suits(possible_cables(), 22)?.cost == 22
  }
}
