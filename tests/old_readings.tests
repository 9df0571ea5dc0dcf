// In a fleet that started together, losing a member doesn't bring back readings from long ago.

import random
import ./fleet { Fleet, ring_neighbors }

type Loss = death | departure | restart

fn Fleet.run_at(edit self, reading: Int, ticks: Int) {
  for _, edit member in @members { member.set_reading(reading) }
  @run(ticks)
}

// One that restarts reads 10, and names the neighbors that it first had.
fn Fleet.lose(edit self, name: Str, loss: Loss, neighbors: [Text]) {
  match loss {
    :death => @stop(name)
    :departure => @members[name].leave()
    :restart => @start(name, 2, 10, neighbors)
  }
}

fn Fleet.expect_to_stay_near_ten(edit self, margin: F64, ticks: Int) {
  for _ in 0..ticks {
    @run_at(10, 1)
    for _, member in @members {
      if member.estimate() is :settled(figure) | :unsettled(figure) {
        expect (figure - 10.0).abs() <= margin
      }
    }
  }
}

fn name_at(place: Int) -> Text { "m{place.zero_pad(3)}" }

test "a ring of 20 stays at 10 when it loses a member, whether one end or both named each link" {
  set_time_limit(120s)
  (steps, chance_of_loss) = each(([1] + List<Int>(), 0.0), ([1, 19] + List<Int>(), 0.3))
  var ring = Fleet { rng: random.new(1), loss: chance_of_loss }
  for who in 0..20 {
    ring.start(name_at(who), 1, 1000, steps.map(step => name_at((who + step) % 20)))
  }

  ring.run_at(1000, 200)
  ring.run_at(10, 10_000)
  for loss in Loss.all {
    var fleet = copy ring
    fleet.lose("m010", loss, steps.map(step => name_at((10 + step) % 20)))
    fleet.expect_to_stay_near_ten(0.1, 1000)
  }
}

test "in a ring of 20 whose packets arrive in order, all have an estimate of 10 right through a death" {
  members = List.filled_by(20, who => "{who}")
  var ring = Fleet { keeps_order: true, rng: random.new(1) }
  for at, name in members { ring.start(name, 1, 100, ring_neighbors(members, at)) }
  ring.run(2000)
  for _, edit member in ring.members { member.set_reading(10) }
  ring.run(1000)

  ring.stop("0")
  for _ in 0..200 {
    ring.run(1)
    for _, member in ring.members {
      expect member.estimate() is :settled(figure) | :unsettled(figure)
        and (figure - 10.0).abs() <= 0.1
    }
  }
}

test "200 members that each named 8 at random stay near 10 when one leaves" {
  set_time_limit(120s)
  var fleet = Fleet { rng: random.new(1) }
  for who in 0..200 {
    others = List.filled_by(199, step => name_at((who + 1 + step) % 200))
    fleet.start(name_at(who), 1, 1000, fleet.rng.sample(others, 8))
  }

  fleet.run_at(1000, 100)
  fleet.run_at(10, 200)
  fleet.lose("m000", :departure, [])
  fleet.expect_to_stay_near_ten(10.0, 30)
}

type Who = Int where 0 <= it < 6

// Each pair is a member and one that it names.
test "no old reading comes back, whatever the links are and whichever ends named them" (
  links: List<(Who, Who)>,
  old_readings: [i16; 6],
  lost: Who,
  loss: Loss,
) {
  named = List.filled_by(6, who => links.filter(link => link.0 == who).map(link => name_at(link.1)))
  var fleet = Fleet { rng: random.new(1) }
  for who in 0..6 { fleet.start(name_at(who), 1, old_readings[who], named[who]) }
  fleet.run(5)
  fleet.run_at(10, 250)

  fleet.lose(name_at(lost), loss, named[lost])
  fleet.expect_to_stay_near_ten(0.1, 30)
}
