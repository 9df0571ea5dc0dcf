// How a fleet gets over restarts, by which neighbors the new runs name.

import ./checks { is_settled_on }
import ./fleet { Fleet, expect_settled_on, names, new_ring, row }

test "a server that restarts with other neighbors is counted once" {
  var fleet = Fleet { ..new_ring(1, names), loss: 0.3, repetition: 0.2 }
  fleet.run(60)
  fleet.start("yew", 2, 5, each(["elm"] + List<Text>(), List<Text>()))
  fleet.run(150)
  for name in names {
    expect is_settled_on(fleet.members[name].estimate(), 21.0, 0.05)
  }
}

// The other case is a limit that README.md gives.
test "two that a farewell introduced may restart together, if they name those they last listed" {
  var fleet = row(each(1..4))
  fleet.retire(["fir"], 5)
  fleet.run(200)
  expect fleet.listed_by("elm") == "ash, oak" and fleet.listed_by("oak") == "elm, yew"

  if each(true, false) {
    fleet.start("elm", 2, 20, ["ash", "oak"])
    fleet.start("oak", 2, 40, ["elm", "yew"])
    fleet.expect_to_settle_on(42.5)
  } else {
    fleet.start("elm", 2, 20, ["ash", "fir"])
    fleet.start("oak", 2, 40, ["fir", "yew"])
    fleet.run(200)
    expect_settled_on(15.0, [fleet.members["ash"], fleet.members["elm"]])
    expect_settled_on(70.0, [fleet.members["oak"], fleet.members["yew"]])
  }
}
