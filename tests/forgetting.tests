// What forgetting a name does to a member, and to its fleet.

import gossip { Mass }
import ./fleet { Fleet, expect_settled_on, listing, ring, row, star }

fn row_without_fir(seed: Int) -> Fleet {
  var fleet = row(seed)
  fleet.stop("fir")
  fleet.run(200)
  fleet
}

test "a silent neighbor that's forgotten gets no packet, and isn't counted in a split" {
  var fleet = row_without_fir(each(1..4))
  edit elm = fleet.members["elm"]
  expect listing(elm) == "ash, fir (silent)"

  before = copy elm
  elm.forget("fir")
  expect listing(elm) == "ash" and elm.held() == before.held()
  expect elm.estimate() == before.estimate()
  expect_settled_on(15.0, [elm])

  expect elm.tick().map(packet => packet.to) == ["ash"]
  expect elm.held() == before.held().minus(before.held().divided(2))
}

test "a forgotten server that restarts joins as a newcomer does" {
  var fleet = row_without_fir(each(1..4))
  for name in ["elm", "oak"] { fleet.members[name].forget("fir") }
  fleet.start("fir", 2, 80, ["elm", "oak"])
  fleet.run(1)
  expect fleet.listed_by("elm") == "ash, fir"
  fleet.expect_to_settle_on(50.0)
}

test "forgetting a live neighbor takes its reading out of the average at once" {
  var fleet = ring(each(1..4))
  fleet.stop("yew")
  for name in ["ash", "oak"] {
    fleet.members[name].forget("yew")
    expect fleet.members[name].estimate() is :unsettled(_)
  }

  expect fleet.listed_by("ash") == "elm" and fleet.listed_by("oak") == "fir"

  var held = Mass.zero()
  for _, member in fleet.members { held = held.plus(member.held()) }
  unit = Mass.contributed(1).weight
  expect held == Mass { value: unit.mul_int(100), weight: unit.mul_int(4) }

  fleet.made.clear()
  fleet.expect_to_settle_on(25.0)
  expect fleet.made.all(((_, packet)) => packet.to != "yew")
}

test "a forgotten neighbor that's still running comes back with its next packet" {
  var fleet = row(each(1..4))
  fleet.members["elm"].forget("fir")
  expect fleet.listed_by("elm") == "ash"
  fleet.run(1)
  expect fleet.listed_by("elm") == "ash, fir"
  fleet.expect_to_settle_on(40.0)
}

test "a retired server that comes back knowing nobody can be added once it's forgotten" {
  var fleet = star(each(1..4))
  fleet.retire(["yew"], 1)
  fleet.start("yew", 2, 50, [])
  edit ash = fleet.members["ash"]
  ash.add_neighbor("yew")
  expect listing(ash) == "elm, oak"

  ash.forget("yew")
  ash.add_neighbor("yew")
  expect listing(ash) == "elm, oak, yew"
  fleet.expect_to_settle_on(30.0)
}

test "forgetting itself or a stranger changes nothing, and nor does any forgetting by a leaver" {
  var fleet = row(each(1..4))
  ash = copy fleet.members["ash"]
  for name in ["ash", "box"] {
    fleet.members["ash"].forget(name)
    expect fleet.members["ash"] == ash
  }

  fleet.members["fir"].leave()
  fir = copy fleet.members["fir"]
  fleet.members["fir"].forget("elm")
  expect fleet.members["fir"] == fir

  fleet.run(1)
  fleet.stop("fir")
  expect fleet.listed_by("elm") == "ash, oak" and fleet.listed_by("oak") == "elm, yew"
  fleet.expect_to_settle_on(42.5)
}

test "forgetting a live neighbor unsettles a member, even one that it forgot before and added again" {
  var fleet = ring(each(1..4))
  fleet.stop("yew")
  for name in ["ash", "oak"] { fleet.members[name].forget("yew") }
  fleet.expect_to_settle_on(25.0)

  edit ash = fleet.members["ash"]
  ash.add_neighbor("yew")
  expect listing(ash) == "elm, yew" and ash.estimate() is :settled(_)

  held = copy ash.held()
  ash.forget("yew")
  expect ash.held() == held and ash.estimate() is :unsettled(_)
}
