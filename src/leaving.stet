// How a member leaves, and how it takes another's farewell.
//
// This is all that a leaver does differently:
// - It keeps every account cancelled, so it holds just its own. `leave` cancels those that it has,
//   `tick_as_leaver` those of neighbors that it has gained since, and `hear_message` any that a
//   message opens again.
// - Its ticks count no silence, and their packets are farewells (`tick_as_leaver`).
// - It keeps another leaver as a neighbor if that one's turn is later (`hear_farewell`).
// - It has no `estimate`, and `forget` changes nothing.

part of member

// Takes this member out of the fleet, for the rest of its run. Keep it ticking and hearing for a
// few ticks more, so that its farewells outlast any losses.
pub fn Member.leave(edit self) {
  claim @has_left
    and identical(self, Member { ..old self, peer: @peer, has_left: true, own_turn: @own_turn })
  claim @peer.reading == old @peer.reading
  claim if old @has_left { identical(self, old self) }

  if @has_left { return }
  write_off_all(edit @peer, @silences)
  @has_left = true

  // It goes after every leaver that it has heard from, since those may stop first. Otherwise the
  // order is shuffled. In order of name, introductions would creep round a ring one member a tick.
  @own_turn = @latest_turn_heard.add_int(1 + Int(xxh.xxh32(@peer.name)))
}

fn write_off_all(edit peer: Peer, silences: Map<Text, Size>) {
  claim every name, _ in silences { peer.has_written_off(name) }

  for name, _ in silences { peer.write_off(name) }
}

// A leaver's neighbors all get a farewell, but only the live ones are named in it. Its accounts are
// cancelled, so sharing hands them nothing.
fn Member.tick_as_leaver(edit self, turn: Integer) -> List<Packet> {
  proved require @own_turn == turn

  claim identical(self, Member { ..old self, peer: @peer, has_ticked: true })
  claim every name: Text { result.any(packet => packet.to == name) == @lists(name) }
  claim every packet in result {
    if Farewell.decode(packet.contents) returns decoded { @is_own_farewell(decoded, packet.to) }
  }

  write_off_all(edit @peer, @silences)
  messages = @share()
  live = @live_names()
  messages.map(message => Packet {
    to: message.to,
    contents: Farewell { message, turn: copy turn, neighbors: copy live }.encode(),
  })
}

fn Member.live_names(self) -> List<Text> {
  claim @has_live_neighbors(result)

  @silences.keys().filter(name => not @is_silent(name)).sorted()
}

fn Member.hear_farewell(edit self, farewell: Farewell) -> Receipt fails Refusal {
  message = farewell.message
  if pass_to(edit @peer, message) == :outdated { return :outdated }

  // The message has cancelled the account. A write-off unsettles the peer too, which the message
  // doesn't if the leaver had already told of one.
  is_first = @leavers.get(message.from) != message.stamp.run
  if is_first { @peer.write_off(message.from) }
  @leavers[message.from] = message.stamp.run
  if not @has_left and farewell.turn.compare(@latest_turn_heard) > 0 {
    @latest_turn_heard = farewell.turn
  }

  // If two leavers dropped each other, nobody might join the neighbors of one to those of the
  // other. So the first treats the second as staying, and hands its neighbors on to it.
  if @own_turn is some(turn) and farewell.comes_after(turn, @peer.name) {
    @silences[message.from] = 0
  } else {
    _ = @silences.swap_remove(message.from)
  }

  @add_introduced(farewell)
  :accepted
}

fn Member.add_introduced(edit self, farewell: Farewell) {
  claim identical(self, Member { ..old self, silences: @silences })
  claim every other: Text {
    @silences.get(other)
      == if (old self).is_introduced_by(farewell, other) {
        some(0)
      } else {
        (old @silences).get(other)
      }
  }

  if farewell.beside(@peer.name) is some((before, after)) {
    @add_neighbor(before)
    @add_neighbor(after)
  }
}
