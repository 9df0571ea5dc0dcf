// Runs a small fleet through any sequence of events, as a user of the package sees it.

import big { Integer }
import gossip { Mass, Message, Peer }
import ./checks { is_settled_on, millionth }

const names: List<Text> = ["ann", "bob", "cal"]

type Who = Int where 0 <= it < 3

// A delivery picks any message that was ever sent, so messages are lost, repeated and reordered.
type Step = read(Who, Int) | share_with(Who, Who) | share_among(Who) | deliver(u8)

// The model keeps no running totals. It has one parcel for each share, which is whatever left the
// sender, and a message delivers every parcel that went the same way up to its own.
data Parcel { from: Who, to: Who, message: Message, mass: Mass, has_arrived: Bool = false }

fn sum(masses: [Mass]) -> Mass {
  var value = Integer.from_int(0), weight = Integer.from_int(0)
  for mass in masses {
    value = value.add(mass.value)
    weight = weight.add(mass.weight)
  }

  Mass { value, weight }
}

fn contributed(readings: [Int]) -> Mass {
  sum(readings.map(reading => Mass {
    value: Integer.from_int(reading).shl(64),
    weight: Integer.from_int(1).shl(64),
  }))
}

fn deliver_parcel(edit peer: Peer, edit parcels: List<Parcel>, at: Int) {
  parcel = parcels[at]
  var due = [peer.held] + List<Mass>()
  for edit earlier in parcels[..at + 1] {
    if earlier.from == parcel.from and earlier.to == parcel.to and not earlier.has_arrived {
      due.push(earlier.mass)
      earlier.has_arrived = true
    }
  }

  before = copy peer
  receipt = peer.receive(parcel.message)
  expect peer.held == sum(due)
  expect receipt == if parcel.has_arrived { :outdated } else { :accepted }
  if parcel.has_arrived { expect peer == before }
}

test "what's held and what's in transit always add up to what was contributed" (
  first: [Int; 3],
  steps: List<Step>,
) {
  var readings = first, parcels = List<Parcel>()
  var peers = List.filled_by(3, who => Peer(names[who], 1, readings[who]))
  for step in steps {
    match step {
      :read(who, reading) => {
        peers[who].set_reading(reading)
        readings[who] = reading
      }
      :share_with(from, to) => {
        before = peers[from].held
        message = peers[from].share_with(names[to])
        parcels.push(Parcel { from, to, message, mass: before.minus(peers[from].held) })
      }
      :share_among(from) => {
        mass = peers[from].held.divided(4)
        for to, message in peers[from].share_among(names) {
          parcels.push(Parcel { from, to, message, mass })
        }
      }
      :deliver(pick) => if not parcels.is_empty() {
        at = Int(pick) % parcels.size
        deliver_parcel(edit peers[parcels[at].to], edit parcels, at)
      }
    }

    in_transit = parcels.filter(parcel => not parcel.has_arrived).map(parcel => parcel.mass)
    expect sum(peers.map(peer => peer.held) + in_transit) == contributed(readings)
  }
}

type Mishap =
  | read(Who, i16)
  | share_with(Who, Who)
  | deliver(u8)
  | write_off(Who, Who)
  | restart(Who, i16)

fn exchange_all(edit peers: List<Peer>) {
  for from in 0..peers.size {
    for to, message in peers[from].share_among(names[..peers.size]) {
      expect peers[to].receive(message) == :accepted
    }
  }
}

test "after any mishaps, the survivors hold exactly what they contributed, and settle on it" (
  mishaps: List<Mishap>,
  does_cal_die: Bool,
) {
  var peers = names.map(name => Peer(name, 0, 100)), sent = List<(Who, Message)>()
  for mishap in mishaps {
    match mishap {
      :read(who, reading) => peers[who].set_reading(reading)
      :share_with(from, to) => sent.push((to, peers[from].share_with(names[to])))
      :deliver(pick) => if not sent.is_empty() {
        (to, message) = sent[Int(pick) % sent.size]
        _ = peers[to].receive(message)
      }
      :write_off(who, other) => peers[who].write_off(names[other])
      :restart(who, reading) => peers[who] = Peer(names[who], peers[who].run + 1, reading)
    }
  }

  if does_cal_die {
    peers.truncate(2)
    for edit peer in peers { peer.write_off("cal") }
  }

  // The first round tells everyone of each restart, and the second brings the totals.
  for _ in 0..2 { exchange_all(edit peers) }
  readings = peers.map(peer => peer.reading)
  expect sum(peers.map(peer => peer.held)) == contributed(readings)

  for _ in 0..30 { exchange_all(edit peers) }
  average = F64(readings.sum()) / F64(readings.size)
  for peer in peers { expect is_settled_on(peer.estimate(), average, millionth) }
}

// The default tolerance is a trillionth of the largest of these.
type Level = Int where -10_000_000_000 <= it <= 10_000_000_000

// One peer shares so many times running, with one peer or with all, and each nth lot gets through.
data Burst { from: Who, to: Who?, times: u8, nth: Int where 1 <= it <= 4 }

test "peers that all have one reading stay settled on it, however unevenly they share" (
  reading: Level,
  bursts: List<Burst>,
) {
  var peers = names.map(name => Peer(name, 0, reading))
  for _ in 0..10 { exchange_all(edit peers) }

  for burst in bursts {
    for count in 1..=Int(burst.times) {
      messages = if burst.to is some(to) {
        [peers[burst.from].share_with(names[to])] + List<Message>()
      } else {
        peers[burst.from].share_among(names)
      }

      if count % burst.nth != 0 { continue }
      for message in messages {
        edit peer = peers.first_where(peer => peer.name == message.to) else panic("it's a member")
        expect peer.receive(message) == :accepted
        if peer.estimate() is :unreliable { continue }
        expect is_settled_on(peer.estimate(), F64(reading), 0.001)
      }
    }
  }
}
