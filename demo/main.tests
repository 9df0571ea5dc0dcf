import system { FakeLog, FakeStdout }

fn all_settled(average: Str, servers: [Text]) -> Text {
  servers.map(name => "  {name}: {average}, settled\n").join("")
}

test "the fleet follows a busy server, a dead one, its return and two departures" {
  var stdout = FakeStdout.new()
  with Console = edit stdout, Log = FakeLog.new() { main() }

  printed = stdout.out.utf8_lossy()
  expect printed.contains("average is 40.\n" + all_settled("40.0", names))
  expect printed.contains("average is 50.\n" + all_settled("50.0", names))
  expect printed.contains("average is 37.5.\n" + all_settled("37.5", names[..4]))
  expect printed.contains("average is 31.\n" + all_settled("31.0", names))
  expect printed.ends_with("average is 40.\n" + all_settled("40.0", ["ash", "elm", "oak"]))
}

test "a server that restarts with other neighbors is counted once" {
  var stdout = FakeStdout.new()
  with Console = edit stdout, Log = FakeLog.new() {
    var fleet = Fleet { rng: random.new(1) }
    for place, load in [10, 20, 30, 40, 100] { fleet.start(place, 1, load) }
    fleet.run(60, "Starting")
    fleet.servers["yew"] = Member("yew", 2, 5, each(["elm"] + List<Text>(), List<Text>()))
    fleet.run(150, "With yew moved")
  }

  expect stdout.out.utf8_lossy().contains("average is 21.\n" + all_settled("21.0", names))
}
