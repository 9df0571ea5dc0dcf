// Runs a few members through any sequence of events, beside a plain model of who lists whom.

import gossip { Member, Packet }
import random
import xxh
import ./checks { expect_nothing_missing }
import ./fleet { Fleet, expect_average_of, holds_only_its_own, listing, names }

const patience = 2

type Who = Int where 0 <= it < 5

// The model knows members by their positions, which are in order of name. A neighbor has a silence,
// and `newest` has the position of the last parcel that was accepted from each sender.
data Model {
  who: Who,
  run: Int,
  has_left: Bool = false,
  turn: Int = 0,
  silences: [Int?; 5] = [none; 5],
  knows_left: [Bool; 5] = [false; 5],
  newest: [Int?; 5] = [none; 5],
}

// A packet, with what the model expects it to say. Only a farewell has `named`, and a turn.
data Parcel { from: Who, to: Who, named: List<Int>?, turn: Int, contents: List<u8> }

fn Model.neighbors(self) -> List<Int> { [0, 1, 2, 3, 4].filter(who => @silences[who] is not none) }

fn Model.is_live(self, who: Int) -> Bool { @silences[who] is some(ticks) and ticks <= patience }

fn Model.listing(self) -> Text {
  @neighbors().map(who => names[who] + if @is_live(who) { "" } else { " (silent)" }).join(", ")
}

fn Model.add(edit self, who: Int) {
  if who != @who and @silences[who] is none and not @knows_left[who] { @silences[who] = 0 }
}

fn Model.forget(edit self, who: Int) {
  if @has_left { return }
  @silences[who] = none
  @knows_left[who] = false
}

fn Model.leave(edit self) {
  if not @has_left { @turn += 1 + Int(xxh.xxh32(names[@who])) }
  @has_left = true
}

fn Model.tick(edit self) {
  if @has_left { return }
  for edit silence in @silences { silence = silence.map(ticks => ticks + 1) }
}

// Returns whether the parcel is accepted.
fn Model.hear(edit self, parcel: Parcel, at: Int) -> Bool {
  if @newest[parcel.from] is some(newest) and at <= newest { return false }
  @newest[parcel.from] = at
  @knows_left[parcel.from] = parcel.named is not none
  leaves_first = @has_left and (@turn, Int(@who)) < (parcel.turn, Int(parcel.from))
  @silences[parcel.from] = if parcel.named is none or leaves_first { 0 } else { none }
  if parcel.named is not none and not @has_left { @turn = max(@turn, parcel.turn) }
  if parcel.named is some(named) and named.find(@who) is some(place) {
    for step in [-1, 1] { @add(named[(place + step).floor_mod(named.size)]) }
  }

  true
}

type Step =
  | read(Who, i16)
  | add(Who, Who)
  | forget(Who, Who)
  | tick(Who)
  | deliver(u8)  // Any packet that was ever made, counting back from the last.
  | round        // Everyone ticks, and all those packets arrive.
  | leave(Who)
  | restart(Who, Who)

type Trial { members: List<Member>, models: List<Model>, parcels: List<Parcel> = [] }

fn Trial.new() -> Trial {
  var trial = Trial {
    members: names.map(name => Member(name, 0, 0, [])),
    models: List.filled_by(5, who => Model { who, run: 0 }),
  }

  for who in 0..5 { trial.restart(who, who / 2) }
  trial
}

fn Trial.restart(edit self, who: Who, neighbor: Who) {
  run = @models[who].run + 1
  @members[who] = Member(names[who], run, 100 * who + run, [names[neighbor]], patience: patience)
  @models[who] = Model { who, run }
  @models[who].add(neighbor)
}

fn Trial.tick(edit self, from: Who) {
  edit model = @models[from]
  model.tick()
  packets = @members[from].tick()
  expect packets.map(packet => packet.to) == model.neighbors().map(who => names[who])

  live = model.neighbors().filter(who => model.is_live(who))
  for at, to in model.neighbors() {
    named = if model.has_left { live } else { none }
    @parcels.push(Parcel { from, to, named, turn: model.turn, contents: packets[at].contents })
  }
}

fn Trial.deliver(edit self, at: Int) {
  parcel = @parcels[at]
  edit member = @members[parcel.to]
  before = copy member
  is_accepted = @models[parcel.to].hear(parcel, at)
  expect member.hear(parcel.contents) == if is_accepted { :accepted } else { :outdated }
  if not is_accepted { expect member == before }
}

fn Trial.forget(edit self, who: Who, other: Who) {
  edit member = @members[who]
  edit model = @models[who]
  before = copy member
  member.forget(names[other])
  if model.has_left or (model.silences[other] is none and not model.knows_left[other]) {
    expect member == before
  } else if model.is_live(other) {
    expect member.estimate() is not :settled(_)
  } else {
    expect member.held() == before.held() and member.estimate() == before.estimate()
  }

  model.forget(other)
}

fn Trial.perform(edit self, step: Step) {
  match step {
    :read(who, reading) => @members[who].set_reading(reading)
    :add(who, other) => {
      @members[who].add_neighbor(names[other])
      @models[who].add(other)
    }
    :forget(who, other) => @forget(who, other)
    :tick(who) => @tick(who)
    :deliver(pick) => if not @parcels.is_empty() {
      @deliver(@parcels.size - 1 - Int(pick) % @parcels.size)
    }
    :round => {
      first = @parcels.size
      for who in 0..5 { @tick(who) }
      for at in first..@parcels.size { @deliver(at) }
    }
    :leave(who) => {
      @members[who].leave()
      @models[who].leave()
    }
    :restart(who, neighbor) => @restart(who, neighbor)
  }
}

test "members list whom the model does, and one with no live neighbor holds just its own" (
  steps: List<Step>,
) {
  var trial = Trial()
  for step in [Step.round] + steps {
    trial.perform(step)
    for who, member in trial.members {
      model = trial.models[who]
      expect listing(member) == model.listing()
      if model.has_left { expect member.estimate() == :unreliable }
      if model.has_left or not model.neighbors().any(other => model.is_live(other)) {
        expect holds_only_its_own(member)
      }
    }
  }
}

test "after any joins, departures and restarts, those that stay settle on their group's average" (
  steps: List<Step>,
) {
  var trial = Trial()
  for step in [Step.round] + steps { trial.perform(step) }

  staying = trial.members.filter(member => not member.has_left)
  var fleet = Fleet {
    members: Map.of(staying, member => (Text(member.name()), member)),
    rng: random.new(1),
  }

  fleet.run(200)
  for name, member in fleet.members {
    group = fleet.group_of(name)
    expect_nothing_missing(group.map(other => other.reading()), group.map(other => other.held()))
    expect_average_of(group, member)
  }
}

// The leaver gains these neighbors one by one. Each hears just one farewell, made at any time after
// it joined, so they may all be given different names.
test "a leaver's neighbors are joined, whichever of its farewells each hears" (
  seed: Int,
  delays: [u8; 5],
) {
  var leaver = Member("hub", 1, 0, []), fleet = Fleet { rng: random.new(seed) }
  var joiners = copy names, ticks = List<List<Packet>>()
  fleet.rng.shuffle(edit joiners)
  leaver.leave()
  for name in joiners {
    fleet.start(name, 1, 0, ["hub"])
    expect leaver.hear(fleet.members[name].tick()[0].contents) == :accepted
    ticks.push(leaver.tick())
  }

  for at, name in joiners {
    packets = ticks[at + Int(delays[at]) % (5 - at)]
    farewell = packets.first_where(packet => packet.to == name) else panic("it had joined")
    expect fleet.members[name].hear(farewell.contents) == :accepted
  }

  fleet.run(1)
  expect fleet.group_of("ash").size == 5
}
