// Those who stay have to end up joined, however many members leave together.

import random
import ./fleet { Fleet }

test "when a mesh of six leaves at once, the two pairs that it joined settle together" {
  var fleet = Fleet { rng: random.new(each(1..4)) }
  mesh: List<Text> = ["b", "c", "d", "f", "g", "h"]
  for name in mesh { fleet.start(name, 1, 50, mesh) }
  fleet.start("a", 1, 10, ["c"])
  fleet.start("x", 1, 10, ["a"])
  fleet.start("e", 1, 90, ["g"])
  fleet.start("y", 1, 90, ["e"])
  fleet.run(200)

  fleet.retire(mesh, 20)
  fleet.expect_to_settle_on(50.0)
  for _, member in fleet.members {
    expect member.neighbors().all(neighbor => not mesh.has(neighbor.name))
  }
}

fn Fleet.shuffled_names(edit self, count: Size) -> List<Text> {
  var names = List.filled_by(count, who => "m{who}")
  @rng.shuffle(edit names)
  names
}

fn Fleet.pick(edit self, names: [Text]) -> Text { names[@rng.below(names.size)] }

fn Fleet.is_joined(self) -> Bool { @group_of(@members.key_at(0)).size == @members.size }

test "three newcomers are joined when the mesh of ten that they named leaves at once" {
  set_time_limit(120s)
  for trial in 0..200 {
    var fleet = Fleet { rng: random.new(trial) }
    names = fleet.shuffled_names(13)
    mesh = names[..10]
    for name in mesh { fleet.start(name, 1, 50, mesh) }
    for name in names[10..] { fleet.start(name, 1, 50, [fleet.pick(mesh)]) }
    fleet.run(5)

    fleet.retire(mesh, 50)
    expect fleet.is_joined()
  }
}

test "two newcomers are joined when a ring of 20 with chords leaves at once, despite losses" {
  set_time_limit(120s)
  for trial in 0..200 {
    var fleet = Fleet { rng: random.new(trial) }
    names = fleet.shuffled_names(22)
    ring = names[..20]
    for at, name in ring {
      fleet.start(name, 1, 50, List.filled_by(4, _ => fleet.pick(ring)) + [ring[(at + 1) % 20]])
    }

    for name in names[20..] { fleet.start(name, 1, 50, [fleet.pick(ring)]) }
    fleet.run(5)

    fleet.loss = 0.3
    fleet.retire(ring, 50)
    expect fleet.is_joined()
  }
}
