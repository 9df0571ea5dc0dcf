// What one departure does to the leaver, and to the fleet that it leaves.

import gossip { Member }
import random
import ./fleet {
  Fleet, expect_settled_on, holds_only_its_own, listing, made_by, names, new_star, readings,
  ring_neighbors, row, star,
}
import ./server { Server }

test "when the hub of a star leaves, one farewell each puts the others in a ring" {
  var fleet = star(each(1..4))
  fleet.members["yew"].leave()
  fleet.run(1)
  yew = fleet.members["yew"]
  expect yew.estimate() == :unreliable and yew.reading() == 100 and holds_only_its_own(yew)

  fleet.stop("yew")
  for _, member in fleet.members {
    expect holds_only_its_own(member) and member.estimate() is :unsettled(_)
  }

  for name in ["ash", "fir"] { expect fleet.listed_by(name) == "elm, oak" }
  for name in ["elm", "oak"] { expect fleet.listed_by(name) == "ash, fir" }

  made = fleet.record(200)
  fleet.expect_settled_on(25.0)
  expect made.all(((_, packet)) => packet.to != "yew")
}

test "a name that has left comes back only with a higher run" {
  var fleet = new_star(each(1..4))
  var made = fleet.record(200)
  fleet.expect_settled_on(40.0)
  fleet.members["yew"].leave()
  made.append(fleet.tick())
  fleet.stop("yew")
  fleet.expect_to_settle_on(25.0)

  from_yew = made_by("yew", made)
  expect from_yew.size == 4 * 201
  for packet in from_yew {
    edit member = fleet.members[packet.to]
    before = copy member
    expect member.hear(packet.contents) == :outdated
    expect member == before
  }

  fleet.members["ash"].add_neighbor("yew")
  expect fleet.listed_by("ash") == "elm, oak"

  fleet.start("yew", 2, 50, ["ash"])
  fleet.expect_to_settle_on(30.0)
  farewell = from_yew.last_where(packet => packet.to == "ash") else panic("ash was a neighbor")
  expect fleet.members["ash"].hear(farewell.contents) == :outdated
  expect fleet.listed_by("ash") == "elm, oak, yew"
}

test "to a neighbor that gets no farewell, a leaver has died" {
  var fleet = row(each(1..4))
  fleet.down.add(("fir", "oak"))
  fleet.retire(["fir"], 5)
  fleet.expect_to_settle_on(42.5)
  expect fleet.listed_by("elm") == "ash, oak"
  expect fleet.listed_by("oak") == "elm, fir (silent), yew"
}

test "a leaver introduces a newcomer that knows nobody else" {
  var fleet = star(each(1..4))
  fleet.members["yew"].leave()
  fleet.run(1)
  fleet.start("box", 1, 50, ["yew"])
  fleet.run(5)
  expect holds_only_its_own(fleet.members["yew"])
  fleet.stop("yew")
  expect fleet.listed_by("box") == "ash, elm" and fleet.listed_by("ash") == "box, elm, oak"
  fleet.expect_to_settle_on(30.0)
}

test "members share a ring with peers that are used directly, and one can leave it" {
  var fleet = Fleet { rng: random.new(each(1..4)) }
  for at, name in names {
    neighbors = ring_neighbors(names, at)
    if name is "ash" | "fir" {
      fleet.servers[name] = Server(name, readings[at], neighbors)
    } else {
      fleet.start(name, 1, readings[at], neighbors)
    }
  }

  fleet.expect_to_settle_on(40.0)
  fleet.retire(["yew"], 5)
  fleet.expect_to_settle_on(25.0)
}

// Hands the second member its packet from a tick of the first.
fn pass(edit from: Member, edit to: Member) {
  packet = from.tick().first_where(packet => packet.to == to.name()) else panic("it's a neighbor")
  expect to.hear(packet.contents) == :accepted
}

test "a leaver holds just its own reading as that changes, and leaving again changes nothing" {
  var fleet = row(1)
  fleet.members["fir"].leave()
  expect holds_only_its_own(fleet.members["fir"])
  fleet.run(each(0, 1))

  edit fir = fleet.members["fir"]
  fir.set_reading(-7)
  fir.add_neighbor("yew")
  before = copy fir
  fir.leave()
  expect fir == before
  expect fir.tick().map(packet => packet.to) == ["elm", "oak", "yew"]
  expect fir.reading() == -7 and holds_only_its_own(fir) and fir.estimate() == :unreliable
}

test "a silent neighbor gets a farewell, but isn't named in one until the leaver hears from it" {
  var yew = Member("yew", 1, 100, ["fir"]), fir = Member("fir", 1, 30, ["yew"])
  var ash = Member("ash", 1, 10, [])
  for _ in 0..21 { _ = yew.tick() }
  yew.add_neighbor("ash")
  yew.leave()
  for _ in 0..50 { pass(edit yew, edit ash) }
  expect listing(yew) == "ash, fir (silent)" and listing(ash) == ""

  var deaf_fir = copy fir
  pass(edit yew, edit fir)
  expect listing(fir) == ""

  pass(edit deaf_fir, edit yew)
  pass(edit yew, edit ash)
  expect listing(yew) == "ash, fir" and listing(ash) == "fir"
}

test "the first farewell of a run unsettles a member, even after a write-off, and no later one does" {
  var ash = Member("ash", 1, 10, []), elm = Member("elm", 1, 10, ["ash"])
  pass(edit elm, edit ash)  // A first tick has no share.
  for run in [1, 2] {
    var yew = Member("yew", run, 10, ["ash"])
    if each(true, false) {
      for _ in 0..21 { pass(edit yew, edit ash) }
    }

    yew.leave()
    for is_first in [true, false, false] {
      for _ in 0..11 {
        pass(edit elm, edit ash)
        pass(edit ash, edit elm)
      }

      expect ash.estimate() is :settled(_)
      pass(edit yew, edit ash)
      expect (ash.estimate() is :unsettled(_)) == is_first
    }
  }
}

test "a leaver that starts again with the same run stays out, however much it sends" {
  var ash = Member("ash", 1, 10, []), yew = Member("yew", 1, 100, ["ash"])
  yew.leave()
  pass(edit yew, edit ash)

  before = copy ash
  yew = Member("yew", 1, 100, ["ash"])
  for _ in 0..5 { expect ash.hear(yew.tick()[0].contents) == :outdated }
  expect ash == before
}

test "a leaver's packets are refused by a member that they aren't for, even one that knows it left" {
  var ash = Member("ash", 1, 10, []), yew = Member("yew", 1, 100, ["ash", "elm"])
  ordinary = yew.tick()[1]
  yew.leave()
  pass(edit yew, edit ash)
  farewell = yew.tick()[1]

  before = copy ash
  for packet in [ordinary, farewell] {
    expect ash.hear(packet.contents) fails :misaddressed(:other_peer("elm"))
  }

  expect ash == before
}

test "an introduction works if one of the two still thinks that the other has left" {
  var fleet = row(each(1..4))
  fleet.retire(["ash"], 5)
  fleet.start("ash", 2, 10, ["fir"])
  fleet.expect_to_settle_on(40.0)

  // Fir names ash, elm and oak, and elm hasn't heard of ash's new run.
  fleet.retire(["fir"], 5)
  expect fleet.listed_by("elm") == "ash, oak"
  fleet.expect_to_settle_on(42.5)
}

// Of 30 members that each start with about four neighbors, 15 leave, one at a time. A third of the
// packets are lost.
test "a fleet that retires half its members stays in one piece" {
  var fleet = Fleet { rng: random.new(each(1..=20)), loss: 0.33 }
  for who in 0..30 {
    neighbors = List.filled_by(2, _ => "{fleet.rng.below(max(who, 1))}")
    fleet.start("{who}", 1, fleet.rng.below(1000), neighbors)
  }

  fleet.run(20)
  for _ in 0..15 {
    fleet.retire([fleet.members.key_at(fleet.rng.below(fleet.members.size))], 10)
  }

  fleet.loss = 0.0
  fleet.expect_to_settle_on(F64(fleet.members.values().sum(member => member.reading())) / 15.0)
}

// This is a limit that README.md gives.
test "two members that each think the other has left aren't introduced, until one forgets" {
  var ash = Member("ash", 1, 10, ["elm"]), elm = Member("elm", 1, 20, ["ash"])
  ash.leave()
  elm.leave()
  (for_elm, for_ash) = (ash.tick()[0], elm.tick()[0])

  var fleet = Fleet { rng: random.new(1) }
  fleet.start("yew", 1, 30, [])
  for late in [for_ash, for_elm] {
    fleet.start(late.to, 2, 0, ["yew"])
    expect fleet.members[late.to].hear(late.contents) == :accepted
  }

  fleet.expect_to_settle_on(10.0)
  fleet.retire(["yew"], 5)
  expect fleet.listed_by("ash") == "" and fleet.listed_by("elm") == ""

  fleet.members["ash"].forget("elm")
  fleet.members["ash"].add_neighbor("elm")
  fleet.members["ash"].set_reading(8)
  fleet.expect_to_settle_on(4.0)
}
