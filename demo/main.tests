import system { FakeStdout }

test "the demo keeps every critical count through three power failures" {
  var stdout = FakeStdout.new()
  _ = with Console = edit stdout { main() }
  printed = stdout.out.utf8_lossy()
  expect printed.contains("21000 reports took 12 flash writes")
  expect printed.contains("the plan was cut short. It saved 2/2 critical, 0/2 warning, 0/1 info")
  expect printed.contains("Lesser records need a flush") and printed.contains("during an erase")
  expect printed.contains("critical c0110 x 10502\n    critical c0060 x 2\n")
}
