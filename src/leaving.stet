// How a member leaves, and how it takes another's farewell.

part of member

// Takes this member out of the fleet, for the rest of its run. Keep it ticking and hearing for a
// few ticks more, so that its farewells outlast any losses.
pub fn Member.leave(edit self) {
  claim @has_left
    and identical(self, Member { ..old self, peer: @peer, has_left: true, own_turn: @own_turn })
  claim @peer.reading == old @peer.reading
  claim if old @has_left { identical(self, old self) }

  if @has_left { return }
  for name in @silences.keys() { @peer.write_off(name) }
  @has_left = true

  // It goes after every leaver that it has heard from, since those may stop first. Otherwise the
  // order is shuffled. In order of name, introductions would creep round a ring one member a tick.
  @own_turn = @latest_turn_heard.add_int(1 + Int(xxh.xxh32(@peer.name)))
}

fn Member.hear_farewell(edit self, farewell: Farewell) -> Receipt fails Refusal {
  message = farewell.message
  if pass_to(edit @peer, message) == :outdated { return :outdated }

  // The message has cancelled the account. A write-off unsettles the peer too, which the message
  // doesn't if the leaver had already told of one.
  is_first = @leavers.get(message.from) != message.stamp.run
  if is_first { @peer.write_off(message.from) }
  @leavers[message.from] = message.stamp.run
  if not @has_left and farewell.turn.compare(@latest_turn_heard) > 0 {
    @latest_turn_heard = farewell.turn
  }

  // If two leavers dropped each other, nobody might join the neighbors of one to those of the
  // other. So the first treats the second as staying, and hands its neighbors on to it.
  if @own_turn is some(turn) and farewell.comes_after(turn, @peer.name) {
    @silences[message.from] = 0
  } else {
    _ = @silences.swap_remove(message.from)
  }

  if farewell.beside(@peer.name) is some((before, after)) {
    @add_neighbor(before)
    @add_neighbor(after)
  }

  :accepted
}
