import system { FakeLog, FakeStdout }

fn all_settled(average: Str, servers: [Text]) -> Text {
  servers.map(name => "  {name}: {average}, settled\n").join("")
}

test "the fleet follows a busy server, a dead one, its return and two departures" {
  var stdout = FakeStdout.new()
  with Console = edit stdout, Log = FakeLog.new() { main() }

  printed = stdout.out.utf8_lossy()
  expect printed.contains("average is 40.\n" + all_settled("40.0", names))
  expect printed.contains("average is 50.\n" + all_settled("50.0", names))
  expect printed.contains("average is 37.5.\n" + all_settled("37.5", names[..4]))
  expect printed.contains("average is 31.\n" + all_settled("31.0", names))
  expect printed.ends_with("average is 40.\n" + all_settled("40.0", ["ash", "elm", "oak"]))
}
