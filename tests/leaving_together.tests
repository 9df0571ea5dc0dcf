// Those who stay have to end up joined, however many members leave together.

import gossip { Member, Packet }
import random
import ./fleet { Fleet, listing, row }

test "members that leave together pass on each other's introductions" {
  var fleet = row(each(1..20))
  fleet.retire(["elm", "fir", "oak"], 5)
  expect fleet.listed_by("ash") == "yew" and fleet.listed_by("yew") == "ash"
  fleet.expect_to_settle_on(55.0)
  expect fleet.listed_by("ash") == "yew" and fleet.listed_by("yew") == "ash"
}

test "when a mesh of six leaves at once, the two pairs that it joined settle together" {
  var fleet = Fleet { rng: random.new(each(1..4)) }
  mesh: List<Text> = ["b", "c", "d", "f", "g", "h"]
  for name in mesh { fleet.start(name, 1, 50, mesh) }
  fleet.start("a", 1, 10, ["c"])
  fleet.start("x", 1, 10, ["a"])
  fleet.start("e", 1, 90, ["g"])
  fleet.start("y", 1, 90, ["e"])
  fleet.run(200)

  fleet.retire(mesh, 20)
  fleet.expect_to_settle_on(50.0)
  for _, member in fleet.members {
    expect member.neighbors().all(neighbor => not mesh.has(neighbor.name))
  }
}

fn Fleet.shuffled_names(edit self, count: Size) -> List<Text> {
  var names = List.filled_by(count, who => "m{who}")
  @rng.shuffle(edit names)
  names
}

fn Fleet.pick(edit self, names: [Text]) -> Text { names[@rng.below(names.size)] }

fn Fleet.is_joined(self) -> Bool { @group_of(@members.key_at(0)).size == @members.size }

test "three newcomers are joined when the mesh of ten that they named leaves at once" {
  set_time_limit(120s)
  for trial in 0..200 {
    var fleet = Fleet { rng: random.new(trial) }
    names = fleet.shuffled_names(13)
    mesh = names[..10]
    for name in mesh { fleet.start(name, 1, 50, mesh) }
    for name in names[10..] { fleet.start(name, 1, 50, [fleet.pick(mesh)]) }
    fleet.run(5)

    fleet.retire(mesh, 50)
    expect fleet.is_joined()
  }
}

test "two newcomers are joined when a ring of 20 with chords leaves at once, despite losses" {
  set_time_limit(120s)
  for trial in 0..200 {
    var fleet = Fleet { rng: random.new(trial) }
    names = fleet.shuffled_names(22)
    ring = names[..20]
    for at, name in ring {
      fleet.start(name, 1, 50, List.filled_by(4, _ => fleet.pick(ring)) + [ring[(at + 1) % 20]])
    }

    for name in names[20..] { fleet.start(name, 1, 50, [fleet.pick(ring)]) }
    fleet.run(5)

    fleet.loss = 0.3
    fleet.retire(ring, 50)
    expect fleet.is_joined()
  }
}

type Place = Int where 0 <= it < 10

test "a tree of 12 stays in one piece when up to 10 leave at about the same time, and keep ticking" (
  seed: Int,
  departures: List<(Place, Bool)>,
) {
  var fleet = Fleet { rng: random.new(seed) }
  for who in 0..12 {
    fleet.start("{who}", 1, 10 * who, ["{fleet.rng.below(max(who, 1))}"])
  }

  fleet.run(1)

  fleet.loss = 0.2
  for (who, waits_a_tick) in departures {
    fleet.members["{who}"].leave()
    if waits_a_tick { fleet.run(1) }
  }

  fleet.loss = 0.0
  fleet.run(10)
  fleet.members.retain((_, member) => not member.has_left)
  expect fleet.group_of("11").size == fleet.members.size
}

// A tick in which only some members tick, and packets may be lost, or turn up late or again.
// They're drawn from the latest in `made`, which it adds to.
fn Fleet.stumble(edit self, edit made: List<(Text, Packet)>) {
  for from, edit member in @members {
    if @rng.chance(0.8) {
      made.append(member.tick().map(packet => (Text(from), packet)))
    }
  }

  recent = made.last_items(400)
  for (_, packet) in @rng.sample(recent, recent.size / 2) {
    if edit @members.get(packet.to) is some(member) { _ = member.hear(packet.contents) }
  }
}

// Up to 14 members, linked as anything from a tree to a mesh, and a few more on the fringe.
fn Fleet.start_any_shape(edit self) -> (List<Text>, List<Text>) {
  names = @shuffled_names(@rng.between(6, 18))
  core = names[..names.size - @rng.between(2, 4)]
  density = @rng.float()
  for at, name in names {
    var neighbors = core.filter(_ => at < core.size and @rng.chance(density))
    neighbors.push(@pick(names[..max(at, 1)]))
    @start(name, 1, 50, neighbors)
  }

  (copy core, copy names[core.size..])
}

// The leavers go within a few ticks of each other, and keep ticking until all is quiet. The
// packets that were made before may turn up again meanwhile.
fn Fleet.retire_anyhow(edit self, leavers: [Text], take made: List<(Text, Packet)>) {
  chance_of_pause = @rng.float().powi(3)
  var pauses = 0
  for name in leavers {
    @members[name].leave()
    if pauses < 10 and @rng.chance(chance_of_pause) {
      @stumble(edit made)
      pauses += 1
    }
  }

  for _ in 0..@rng.below(5) { @stumble(edit made) }
  @retire(leavers, 20)
}

test "those who stay are joined and list no leaver, whoever leaves and however they're linked" (
  seed: Int,
) {
  var fleet = Fleet { rng: random.new(seed) }
  (core, _) = fleet.start_any_shape()
  made = fleet.record(fleet.rng.between(1, 3))
  chance_of_staying = fleet.rng.float().powi(3)
  fleet.retire_anyhow(core.filter(_ => not fleet.rng.chance(chance_of_staying)), made)

  for _, member in fleet.members {
    expect member.neighbors().all(neighbor => fleet.members.has(neighbor.name))
  }

  expect fleet.is_joined()
}

test "two that were retired and came back are joined, though leavers think that they've left" (
  seed: Int,
) {
  var fleet = Fleet { rng: random.new(seed) }
  (core, fringe) = fleet.start_any_shape()
  fleet.run(fleet.rng.between(1, 3))
  for name in fringe {
    for other in core { fleet.members[name].add_neighbor(other) }
  }

  fleet.retire(fringe, 20)
  for name in fringe[..2] { fleet.start(name, 2, 50, [fleet.pick(core)]) }

  // No earlier packet turns up again. With each other's old farewells, the two would meet the limit
  // on old news.
  made = fleet.tick()
  fleet.retire_anyhow(core, made)
  expect fleet.is_joined()
}

test "of two leavers whose farewells cross, just one lists the other, and never as silent" {
  var ash = Member("ash", 1, 10, ["elm"]), elm = Member("elm", 1, 20, ["ash"])
  ash.leave()
  elm.leave()
  (for_elm, for_ash) = (ash.tick()[0], elm.tick()[0])
  expect ash.hear(for_ash.contents) == :accepted and elm.hear(for_elm.contents) == :accepted
  expect listing(ash) == "elm" and listing(elm) == ""

  for _ in 0..50 {
    _ = ash.tick()
    _ = elm.tick()
  }

  expect listing(ash) == "elm" and listing(elm) == ""
}

test "a leaver drops one that it had heard leave, which may be about to stop" {
  (first, second) = each(("ash", "elm"), ("elm", "ash"))
  var fleet = Fleet { rng: random.new(1) }
  fleet.start(first, 1, 50, [second])
  fleet.start(second, 1, 50, ["oak"])
  fleet.members[first].leave()
  fleet.run(1)
  fleet.members[second].leave()
  fleet.run(1)
  expect fleet.listed_by(second) == "oak"
}

test "20 ticks are enough for a row of 200 or a mesh of 60 to leave at once" {
  var fleet = Fleet { rng: random.new(1) }
  is_row = each(true, false)
  leavers = List.filled_by(if is_row { 200 } else { 60 }, who => "m{who.zero_pad(3)}")
  for at, name in leavers {
    fleet.start(name, 1, 50, if is_row { leavers[..at].last_items(1) } else { leavers })
  }

  fleet.start("ash", 1, 50, leavers.first_items(1))
  fleet.start("yew", 1, 50, leavers.last_items(1))
  fleet.run(1)
  fleet.retire(leavers, 20)
  expect fleet.listed_by("ash") == "yew" and fleet.listed_by("yew") == "ash"
}

test "when half of 2,000 leave at once, the rest are joined, and not by too many links or packets" {
  set_time_limit(300s)
  var fleet = Fleet { rng: random.new(1) }
  names = fleet.shuffled_names(2000)
  for name in names {
    fleet.start(name, 1, 50, List.filled_by(4, _ => fleet.pick(names)))
  }

  fleet.run(2)

  for name in names[..1000] { fleet.members[name].leave() }
  for _ in 0..30 { expect fleet.tick().size <= 120_000 }

  for name in names[..1000] { fleet.stop(name) }
  expect fleet.is_joined()
  expect fleet.members.values().sum(member => member.neighbors().size) <= 60 * 1000
}
