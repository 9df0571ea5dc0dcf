// What forgetting a name does to a member, and to its fleet.

import gossip { Mass, Member }
import random
import ./fleet {
  Fleet, expect_settled_on, holds_only_its_own, listing, made_by, new_star, ring, row, star,
}

fn row_without_fir(seed: Int) -> Fleet {
  var fleet = row(seed)
  fleet.stop("fir")
  fleet.run(200)
  fleet
}

test "a silent neighbor that's forgotten gets no packet, and isn't counted in a split" {
  var fleet = row_without_fir(each(1..4))
  edit elm = fleet.members["elm"]
  expect listing(elm) == "ash, fir (silent)"

  before = copy elm
  elm.forget("fir")
  expect listing(elm) == "ash" and elm.held() == before.held()
  expect elm.estimate() == before.estimate()
  expect_settled_on(15.0, [elm])

  expect elm.tick().map(packet => packet.to) == ["ash"]
  expect elm.held() == before.held().minus(before.held().divided(2))
}

test "a forgotten server that restarts joins as a newcomer does" {
  var fleet = row_without_fir(each(1..4))
  for name in ["elm", "oak"] { fleet.members[name].forget("fir") }
  fleet.start("fir", 2, 80, ["elm", "oak"])
  fleet.run(1)
  expect fleet.listed_by("elm") == "ash, fir"
  fleet.expect_to_settle_on(50.0)
}

test "forgetting a live neighbor takes its reading out of the average at once" {
  var fleet = ring(each(1..4))
  fleet.stop("yew")
  for name in ["ash", "oak"] {
    fleet.members[name].forget("yew")
    expect fleet.members[name].estimate() is :unsettled(_)
  }

  expect fleet.listed_by("ash") == "elm" and fleet.listed_by("oak") == "fir"

  var held = Mass.zero()
  for _, member in fleet.members { held = held.plus(member.held()) }
  unit = Mass.contributed(1).weight
  expect held == Mass { value: unit.mul_int(100), weight: unit.mul_int(4) }

  made = fleet.record(200)
  fleet.expect_settled_on(25.0)
  expect made.all(((_, packet)) => packet.to != "yew")
}

test "a forgotten neighbor that's still running comes back with its next packet" {
  var fleet = row(each(1..4))
  fleet.members["elm"].forget("fir")
  expect fleet.listed_by("elm") == "ash"
  fleet.run(1)
  expect fleet.listed_by("elm") == "ash, fir"
  fleet.expect_to_settle_on(40.0)
}

test "a retired server that comes back knowing nobody can be added once it's forgotten" {
  var fleet = star(each(1..4))
  fleet.retire(["yew"], 1)
  fleet.start("yew", 2, 50, [])
  edit ash = fleet.members["ash"]
  ash.add_neighbor("yew")
  expect listing(ash) == "elm, oak"

  ash.forget("yew")
  ash.add_neighbor("yew")
  expect listing(ash) == "elm, oak, yew"
  fleet.expect_to_settle_on(30.0)
}

test "forgetting itself or a stranger changes nothing, and nor does any forgetting by a leaver" {
  var fleet = row(each(1..4))
  ash = copy fleet.members["ash"]
  for name in ["ash", "box"] {
    fleet.members["ash"].forget(name)
    expect fleet.members["ash"] == ash
  }

  fleet.members["fir"].leave()
  fir = copy fleet.members["fir"]
  fleet.members["fir"].forget("elm")
  expect fleet.members["fir"] == fir

  fleet.run(1)
  fleet.stop("fir")
  expect fleet.listed_by("elm") == "ash, oak" and fleet.listed_by("oak") == "elm, yew"
  fleet.expect_to_settle_on(42.5)
}

test "forgetting a live neighbor unsettles a member, even one that it forgot before and added again" {
  var fleet = ring(each(1..4))
  fleet.stop("yew")
  for name in ["ash", "oak"] { fleet.members[name].forget("yew") }
  fleet.expect_to_settle_on(25.0)

  edit ash = fleet.members["ash"]
  ash.add_neighbor("yew")
  expect listing(ash) == "elm, yew" and ash.estimate() is :settled(_)

  held = copy ash.held()
  ash.forget("yew")
  expect ash.held() == held and ash.estimate() is :unsettled(_)
}

// After a second farewell the leaver isn't written off, so a write-off here would be a new one.
test "forgetting a leaver changes neither what a member holds nor its estimate" {
  var fleet = star(each(1..4))
  fleet.retire(["yew"], each(1, 5))
  fleet.expect_to_settle_on(25.0)

  edit ash = fleet.members["ash"]
  before = copy ash
  ash.forget("yew")
  expect ash.held() == before.held() and ash.estimate() == before.estimate()
  expect listing(ash) == "elm, oak"
}

test "a forgotten name's old packets don't bring it back, and forgetting it again changes nothing" {
  var fleet = new_star(1)
  var made = fleet.record(200)
  fleet.expect_settled_on(40.0)
  if each(true, false) {
    fleet.members["yew"].leave()
    made.append(fleet.record(2))
  }

  fleet.stop("yew")
  fleet.run(each(0, 30))

  from_yew = made_by("yew", made).filter(packet => packet.to == "ash")
  edit ash = fleet.members["ash"]
  ash.forget("yew")
  before = copy ash
  for packet in from_yew { expect ash.hear(packet.contents) == :outdated }
  ash.forget("yew")
  expect ash == before
}

test "a forgotten name that's added again gets packets, but no shares until it's heard from" {
  var fleet = star(each(1..4))
  if each(true, false) { fleet.retire(["yew"], each(1, 5)) } else { fleet.stop("yew") }

  edit ash = fleet.members["ash"]
  for neighbor in ash.neighbors() { ash.forget(neighbor.name) }
  ash.forget("yew")
  ash.add_neighbor("yew")
  for tick in 1..=30 {
    expect ash.tick().map(packet => packet.to) == ["yew"] and holds_only_its_own(ash)
    expect listing(ash) == if tick <= 20 { "yew" } else { "yew (silent)" }
  }
}

test "two that forget each other stay apart, until either adds the other" {
  var fleet = row(each(1..4))
  fleet.members["elm"].forget("fir")
  fleet.members["fir"].forget("elm")
  fleet.run(200)
  expect_settled_on(15.0, fleet.group_of("elm"))
  expect_settled_on(170.0 / 3.0, fleet.group_of("fir"))

  fleet.members["elm"].add_neighbor("fir")
  if each(true, false) { fleet.members["fir"].add_neighbor("elm") }
  fleet.expect_to_settle_on(40.0)
}

test "a farewell introduces a leaver that was forgotten and has come back" {
  var fleet = row(each(1..4))
  fleet.retire(["ash"], 5)
  fleet.members["elm"].forget("ash")
  fleet.start("ash", 2, 10, ["fir"])
  fleet.expect_to_settle_on(40.0)

  fleet.retire(["fir"], 1)
  expect fleet.listed_by("elm") == "ash, oak"
  fleet.expect_to_settle_on(42.5)
}

test "a forgotten leaver that's still ticking is known to have left again" {
  var fleet = star(each(1..4))
  fleet.members["yew"].leave()
  fleet.run(200)
  fleet.members["ash"].forget("yew")
  fleet.run(1)

  edit ash = fleet.members["ash"]
  ash.add_neighbor("yew")
  expect listing(ash) == "elm, oak" and ash.estimate() is :unsettled(_)
}

test "a forgotten leaver that starts again with the same run gets in once it has sent enough" {
  var fleet = Fleet { rng: random.new(1) }
  fleet.start("ash", 1, 10, [])
  fleet.start("yew", 1, 100, ["ash"])
  fleet.run(3)
  fleet.retire(["yew"], 2)

  edit ash = fleet.members["ash"]
  ash.forget("yew")
  var yew = Member("yew", 1, 50, ["ash"])
  for _ in 0..5 { expect ash.hear(yew.tick()[0].contents) == :outdated }
  fleet.members["yew"] = yew
  fleet.expect_to_settle_on(30.0)
}

// In a fleet of 30, 100 servers die in turn, and each is replaced under a new name.
test "a fleet that forgets its dead sends them nothing, and settles on the living" {
  var fleet = Fleet { rng: random.new(each(1..3)) }
  for who in 0..30 {
    fleet.start("{who}", 1, fleet.rng.below(1000), [1, 5].map(step => "{(who + step) % 30}"))
  }

  fleet.run(20)
  for newcomer in 30..130 {
    dead: Text = fleet.members.key_at(fleet.rng.below(30))
    neighbors = fleet.members[dead].neighbors().map(neighbor => neighbor.name)
    fleet.stop(dead)
    fleet.start("{newcomer}", 1, fleet.rng.below(1000), neighbors)
    fleet.run(if newcomer % 10 == 0 { 25 } else { 1 })
    for _, edit member in fleet.members { member.forget(dead) }
  }

  made = fleet.record(200)
  fleet.expect_settled_on(F64(fleet.members.values().sum(member => member.reading())) / 30.0)
  expect made.size == 200 * 120
  expect made.all(((_, packet)) => fleet.members.has(packet.to))
}
