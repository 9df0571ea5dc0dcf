// Runs fleets of peers in several shapes over a bad network, to see what their estimates come to.

import gossip { Message, Peer }
import random
import ./checks { is_settled_on, millionth }

type Shape = ring | one_way_ring | star | chords | full

fn neighbors_of(shape: Shape, who: Int, size: Int) -> List<Int> {
  match shape {
    :ring => [(who + 1) % size, (who + size - 1) % size]
    :one_way_ring => [(who + 1) % size]
    :star => if who == 0 { List.filled_by(size - 1, other => other + 1) } else { [0] }
    :chords => [1, 4, size - 1, size - 4].map(step => (who + step) % size)
    :full => List.filled_by(size - 1, step => (who + step + 1) % size)
  }
}

// Peers that are used directly, and that the test tells who to share with. A peer's name is its
// position.
type PeerFleet {
  shape: Shape,
  peers: List<Peer>,
  in_flight: List<Message> = [],
  rng: random.Rng,
  dead: Int? = none,
}

fn PeerFleet.new(shape: Shape, size: Size, seed: Int) -> PeerFleet {
  var rng = random.new(seed)
  PeerFleet { shape, peers: List.filled_by(size, who => Peer("{who}", 1, rng.below(1000))), rng }
}

// Each peer shares with all its neighbors or with one, by chance. A third of the messages are lost,
// and the others come in any order. Some come rounds later, and some come again.
fn PeerFleet.run_round(edit self) {
  for who in 0..@peers.size {
    if who == @dead { continue }
    neighbors = neighbors_of(@shape, who, @peers.size).map(other => "{other}")
    if @rng.chance(0.5) {
      @in_flight.append(@peers[who].share_among(neighbors))
    } else {
      @in_flight.push(@peers[who].share_with(neighbors[@rng.below(neighbors.size)]))
    }
  }

  var messages = replace(edit @in_flight, [])
  @rng.shuffle(edit messages)
  for message in take messages {
    to = message.to.to_int() else panic("a name is a position")
    if to != @dead and not @rng.chance(0.33) { _ = @peers[to].receive(message) }
    if @rng.chance(0.25) { @in_flight.push(message) }
  }
}

fn PeerFleet.run(edit self, rounds: Int) {
  for _ in 0..rounds { @run_round() }
}

fn PeerFleet.living(self) -> List<Peer> { @peers.filter(peer => peer.name.to_int() != @dead) }

// Any peer may be short of weight for a moment, so each is looked at over several rounds. It has to
// give the right answer in some of them, and may give no other answer in any.
fn PeerFleet.expect_settled(edit self) {
  average = F64(@living().sum(peer => peer.reading)) / F64(@living().size)
  var settled = Set<Text>()
  for _ in 0..20 {
    @run_round()
    for peer in @living() {
      if peer.estimate() is :unreliable { continue }
      expect is_settled_on(peer.estimate(), average, millionth)
      settled.add(peer.name)
    }
  }

  expect settled.size == @living().size
}

test "every shape of fleet settles on the average, and again after its readings change" {
  var fleet = PeerFleet(each(Shape.all), 10, each(1, 2))
  fleet.run(1000)
  fleet.expect_settled()

  for _ in 0..30 {
    fleet.peers[fleet.rng.below(10)].set_reading(fleet.rng.between(-5000, 5000))
    fleet.run_round()
  }

  fleet.run(1000)
  fleet.expect_settled()
}

test "a fleet that has run for a long time gets over a restart, and then a death" {
  var fleet = PeerFleet(each(Shape.ring, Shape.chords, Shape.full), 10, 3)
  fleet.run(1000)
  fleet.peers[4] = Peer("4", 2, 5000)
  fleet.run(600)
  fleet.expect_settled()

  fleet.dead = 7
  fleet.run(20)
  for who in neighbors_of(fleet.shape, 7, 10) { fleet.peers[who].write_off("7") }
  fleet.run(1500)
  fleet.expect_settled()
}

test "a ring whose links go one way gets over a restart" {
  var fleet = PeerFleet(:one_way_ring, 10, each(1, 2))
  fleet.run(1000)
  fleet.peers[4] = Peer("4", 2, 5000)
  fleet.run(1500)
  fleet.expect_settled()
}

test "in a well-connected fleet, no peer settles far from the average on its way there" {
  var fleet = PeerFleet(each(Shape.chords, Shape.full), 20, each(0..5))
  average = F64(fleet.peers.sum(peer => peer.reading)) / 20.0
  for _ in 0..200 {
    fleet.run_round()
    for peer in fleet.peers {
      if peer.estimate() is :settled(figure) { expect (figure - average).abs() < 0.05 }
    }
  }
}
