# gossip
A Stet package that lets peers with changing readings agree on their average, with no central server, over a network that loses, repeats and reorders messages. It does no input or output: it tells you what to send, and folds in what arrives.

Each peer puts in its reading as *value*, and one unit of *weight*. Peers keep handing shares of both to their neighbors, until value divided by weight is the same everywhere. A message carries the running total of all that went that way, so a later one makes up for a lost one. (This is push-sum with running sums.)

## Using it
Add it to your project with `stet add PATH/TO/THIS/FOLDER fleet/gossip`.

Give each server one `Member`. Call `tick` on a timer and send the packets that it returns, and call `hear` with each packet that arrives. A member looks after its own neighbors.

```stet
import fleet/gossip { Member, Packet }

// In a real fleet, the packets cross the network halfway through this function.
fn tick_all(edit fleet: Map<Text, Member>) {
  var packets = List<Packet>()
  for _, edit member in fleet { packets.append(member.tick()) }

  for packet in packets {
    edit member = fleet.get(packet.to) else continue
    _ = member.hear(packet.contents) catch e { Log.line("dropped a packet: {e}") }
  }
}

fn main() {
  run = Clock.now().ms()  // This has to be higher each time that a member starts.
  var fleet = Map<Text, Member>()
  fleet["ann"] = Member("ann", run, 20, [])
  fleet["bob"] = Member("bob", run, 90, ["ann"])
  fleet["cal"] = Member("cal", run, 45, ["bob"])
  for _ in 0..50 { tick_all(edit fleet) }

  // Bob's farewells introduce ann and cal. It keeps ticking for a while, in case some are lost.
  fleet["bob"].leave()
  for _ in 0..10 { tick_all(edit fleet) }
  _ = fleet.swap_remove("bob")
  for _ in 0..50 { tick_all(edit fleet) }

  match fleet["ann"].estimate() {
    :settled(average) => Console.print("the average is {average.to_fixed(1)}")
    :unsettled(average) => Console.print("about {average.to_fixed(1)}, and still moving")
    :unreliable => Console.print("no reliable estimate")
  }
}
```
That prints `the average is 32.5`. `stet run demo/main.stet` runs five members over a bad network, through a death, a restart and two departures.

| Call | What it does |
|-|-|
| `Member(name, run, reading, neighbors, options, patience)` | Starts a member, which may join at any time by naming one that's running. Its name is unique in the fleet. A reading is any Int, so pass a load of 0.73 as 730 thousandths. `patience` is how many ticks a neighbor may be silent: at least 1, and 20 by default. |
| `set_reading(reading)` | Replaces its reading. |
| `tick()` | Writes off each neighbor that's been silent for longer than the patience, and shares among them all. Returns a `Packet` for each, with `to` and `contents`. |
| `hear(contents)` | Folds a packet in, and returns `:accepted` or `:outdated`. The sender of an accepted one is a neighbor, unless it said farewell. It fails with a `Refusal` if the bytes are `:unreadable`, `:misaddressed` (for another name or a higher run) or `:from_own_name`. |
| `estimate()` | Returns `:settled(average)`, `:unsettled(average)` or `:unreliable`. |
| `add_neighbor(name)` | Adds a neighbor, unless it's the member itself, one already, or a name that it knows has left. |
| `forget(name)` | Makes a neighbor, or a name that it knows has left, a stranger again. Forgetting a live neighbor cancels their account at once and unsettles the member. Forgetting any other name changes neither what it holds nor its estimate. A member that has left forgets nobody. |
| `neighbors()` | Lists them in order of name, each with a `name` and a `status` of `:live` or `:silent`. |
| `leave()` | Takes it out of the fleet for the rest of its run. It then holds just its own reading and one unit, and is `:unreliable`. Each tick returns farewells, which cancel its accounts and put its live neighbors in a ring. |

`name()`, `run()`, `reading()`, `held()` and `has_left` can be read. `held()` has its value and weight as exact integers, with 2^64 steps to a unit. The options can be left out:

| In `Options` | Default | Meaning |
|-|-|-|
| `tolerance` | 0.01 | How far apart two figures may be and still agree, in the readings' unit. If readings never hold still, set it above their jitter. Keep it above a trillionth of the average, and above 0, or rounding may stop a peer from ever settling. |
| `settle_after` | 10 | How many shares in a row have to agree before the estimate is settled. |
| `min_weight_percent` | 1 | With less than this much of the weight that it started with, a peer is `:unreliable`. |

## Running a fleet
- **Give each member a few neighbors.** Every member has to be reachable from every other, and neighbors chosen at random make a large fleet settle much sooner. In one trial, 20,000 peers with 8 each, losing 30% of their messages, settled within 40 rounds, apart from 0.2% that were short of weight.
- **To retire a server, call `leave`, and keep it ticking and hearing for a while.** One farewell is enough for each neighbor, so if 30% of packets are lost, ten ticks miss about one neighbor in 170,000. Allow more if neighbors leave together, since they pass introductions along one tick at a time. That also adds more neighbors: when half of 20,000 members with 8 each left at once, the rest were left with about 30 each.
- **A farewell names all of the leaver's live neighbors,** so it's larger than an ordinary packet, which is about 100 bytes. With 80 names of 13 bytes it's 1,200 bytes, and the transport has to carry it whole.
- **A dead server's reading stays in the average until all its neighbors have written it off or forgotten it,** and until then estimates can be well off. Unless they forget it, they keep it as a silent neighbor and keep sending to it, so that the link heals if it's alive. A member keeps a small record of every name that it has dealt with, even a forgotten one, so that its old packets stay outdated.
- **A write-off by either end is enough,** so a link may fail in one direction. The end that hears nothing writes the other off, and its messages say so. Once one arrives, the account is cancelled at both ends, and neither hands the other anything. When messages get through both ways again, the link heals within two rounds. Until then it carries nothing either way, so if the other links don't join up the fleet, each part settles on its own average.
- **A fleet can move to members one server at a time.** Their ordinary packets are a `Peer`'s messages. But a packet from a build before messages told of write-offs is refused, so a fleet that old has to be upgraded together.
- **After a restart, use the same name and a higher `run`.** That goes for a server that has left, too. Nothing needs saving. Noticing a death or a restart takes messages in both directions on a link.
- **Settled is a local sign.** A peer can't know of a change that hasn't reached it, so in a long, thin fleet it can settle anywhere in the range of the readings: in a ring of 40 with 0 on one side and 100 on the other, some settle on 0 at first. An unsettled estimate can overshoot the range of the readings just after a change. A peer that has heard from nobody never settles, so nor does a fleet of one.
- **Peers are trusted.** A forged or damaged message can make the average anything, so use a transport that checks who sent a packet and that it's intact.

### When to forget a name
A member forgets only when it's told to, and tells nobody, so call `forget` on each member that it concerns. It's harmless on one that never met the name.
- **Forget a server that you know is gone for good.** Otherwise its neighbors send to it for ever, and count it in each split, which slows settling. You needn't wait for it to go silent. But a packet of its that's still on its way, or a farewell that names it, makes it a neighbor again, so forget it again if it turns up in `neighbors()`.
- **Forget a retired server before you add it again,** if it has come back knowing nobody. Wait until its old run has stopped, since one more farewell marks it as having left. A forgotten name that's added gets packets at once, and shares once it's heard from.
- **Don't forget a name just because it's silent.** The link may only be down, and if both ends forget each other, it never heals. Nor does forgetting keep a running server out, since it joins again with its next packet.

### What can still split a fleet
Each part then settles on its own average, and nothing tells it so. `add_neighbor` across the gap joins them again, after `forget` if the member knows that name has left.
- **Deaths.** A server that dies introduces nobody, so give the fleet enough links to survive that.
- **Forgetting.** It introduces nobody either, and two running members that forget each other lose their link.
- **Leavers that stop too soon.** To a neighbor that gets no farewell, the leaver has died. Neighbors that leave together may also stop before they've passed on each other's introductions.
- **Neighbors that a leaver has as silent.** It doesn't name them, even if they're alive.
- **Links that work in only one direction,** or not at all, including those that a farewell introduces. Two in a ring split it, even if everyone can still reach everyone the other way round.
- **Servers that aren't members.** They can't read a farewell, so they take a departure for a death, and add nobody until a member sends to them.
- **Old news of a departure.** A member won't add a name that it knows has left until it hears from that name's new run or forgets the name, so a farewell can't introduce two that each think the other has left. [NOTES.md](NOTES.md) has the details.

## Using a peer directly
A member is built on a `Peer`, which leaves it to you to choose who to share with, and when to write them off. Its `name`, `run`, `reading` and `held` are fields.

| Call | What it does |
|-|-|
| `Peer(name, run, reading, options)` | Starts a peer. `set_reading` and `estimate` are as for a member. |
| `share_with(neighbor)` | Hands half of what it holds to one neighbor, and returns the message to send. |
| `share_among(neighbors)` | Splits what it holds equally among itself and several, and returns a message for each. |
| `receive(message)` | Folds a message in, and returns `:accepted` or `:outdated`. It fails with `Misaddressed` if the message is for another name, or for a higher run. |
| `write_off(neighbor)` | Cancels its account with a neighbor that has gone silent, until that neighbor is heard from again. Its messages tell the neighbor to do the same. |
| `message.encode()`, `Message.decode(packet)` | Turn a message into bytes, and back. |

- **Keep sharing with the same few neighbors,** on a timer. Only the next message on a link makes up for a lost one.
- **Use `share_among` with all of a peer's neighbors,** as a member does, on links that go both ways. Calling `share_with` for each in turn hands more to the first, so weight flows round the fleet and piles up in the accounts, along with the readings of the time. A write-off or a restart undoes a link's whole history, and so brings those old readings back. In a ring of 20, after 100,000 rounds, no account's net weight was over one unit with `share_among`. With `share_with` it was over 20,000, and a peer could then briefly settle on 98 when every reading was 10. A ring whose links go only one way piles up weight with either call.
- **Write off a neighbor that stays silent,** or it will soak up the fleet's weight until nobody has an estimate. Keep sending to it, and count anyone that sends to you as a neighbor. Otherwise a peer that dies, or restarts with other neighbors, leaves the fleet settled on a wrong average for good.

## What's proved
Of peers:
- In any fleet, the value and weight that peers hold, plus what's in transit, add up exactly to their current readings and one unit of weight each. What's in transit on a link is its sender's total less its recipient's. This needs distinct names, and that every account with anyone outside the fleet is cancelled.
- Once a message has been received, neither it nor an earlier one from its sender changes anything, whatever else that peer does in the same run. A refused message changes nothing either. Any other that's later than the last one on record from its sender is accepted.
- However many messages were lost, one new one leaves nothing in transit on its link, whether `share_with` or `share_among` made it. (For a neighbor that's listed twice, that's its last one.) This needs that the sender hasn't written the recipient off or been told of a write-off by it, that it isn't still addressing another run of the recipient, and that the recipient has no later message on record in the sender's name, as it may after a restart that didn't raise `run`. The recipient gains exactly what was in transit and the new share, unless that message also ends a write-off or tells it of a restart.
- The newest message on a link carries exactly what's in transit there, however late it arrives and whatever the fleet has done since. This needs that the link has no write-off or restart still to get over, that the message doesn't tell of a write-off, that its sender hasn't meanwhile heard from a run of the recipient that's new to it, and that no message was forged and each restart raised `run`.
- A message tells of a write-off just if its sender had the recipient written off. A peer that accepts one counts nothing as sent to that neighbor or received from it, whichever runs the message is from and for.
- Once a peer has written another off, and the other has accepted any later message from it, their link holds no value or weight at either end. That lasts for as long as the first hears nothing from the other, whatever else happens in the fleet, unless one of the two restarts. If it's the other, it holds again once its new run accepts such a message. If it's the first, that takes a new write-off too. This needs that no message was forged, and that each restart raised `run`.
- After a write-off or a restart, what's counted as in transit includes any disagreement between two peers' accounts, which no one message delivers. That goes away again. In a fleet of any size, after any history of losses, repeats, reordering, write-offs, restarts and departures, two rounds of `share_with` leave the peers holding exactly what they contributed, and no account cancelled on a link that they used. A round is one new message each way on some links, including all that had anything in transit to begin with, each arriving before the next is sent. This needs that each restart raised `run`, that no message was forged, and that every account with anyone outside the fleet is cancelled. In such a history, no message is refused by the peer that it's for.
- `share_with` keeps half, to within a step, or everything if it has written the neighbor off or been told of a write-off by it. `share_among` returns a message for each neighbor, in order, and hands each an equal part, rounded toward zero, or nothing in those same two cases. The peer keeps the rest.
- A peer with too little weight is `:unreliable`. Any other gives its value divided by its weight, unless that's too large for an F64.
- An estimate is settled just when it's reliable, `settle_after` shares in a row have agreed, and it's still within `tolerance` of the level that they agreed on. A share agrees if it has positive weight, and both its average and the peer's new one are within `tolerance` of that level. The first share, and any that doesn't agree, makes the peer's average the level and starts the count again. A new write-off forgets both, and so does a message that tells of one, unless the last from its sender did too. Four kinds of share count neither way: an empty one, one of the peer's own, one in a message that tells of a write-off, and a sliver that's on the level but for rounding (it has under 2^-16 of a unit of weight, and moving its value and weight by 2^16 steps each could put it there). So whatever happens to a peer, it's never settled unless the last `settle_after` shares that count agree with one figure, and its estimate does too.
- A message reads back from its bytes as it was written.

Of members:
- A member counts value or weight as sent or received only on its links with live neighbors. A leaver holds exactly its own reading and one unit, and has no reliable estimate, whatever it hears. Leaving again changes nothing. Any other member's estimate is its peer's.
- A tick adds one to each neighbor's silence, or nothing in a leaver, and has a packet for each neighbor and for nobody else. A leaver's are farewells that name just its live neighbors, in order. Any other's are messages with the link's whole total, and those to silent neighbors tell of a write-off.
- A packet is accepted just if it's for this member, isn't for a higher run or from its own name, is later than the last from its sender, and isn't an ordinary one from a run that it knows has left. Any other changes nothing, so it doesn't count as hearing from its sender. Once one has been accepted, neither it nor an earlier one from its sender changes anything, whatever else that member does in the same run.
- The sender of an accepted ordinary packet is a neighbor with no silence. An accepted farewell drops the leaver, and adds the names beside the member's own, by the rules of `add_neighbor`. No other neighbor is added or dropped. The first farewell of a run starts the count toward settling again.
- Once a member has accepted a farewell, it counts nothing as sent to the leaver or received from it, and doesn't list it, whatever else happens to it in that run, until it accepts a packet from a higher run of the leaver, or forgets the leaver. Even if it forgets the leaver and adds it again, it counts nothing on their link until an ordinary packet comes from there that's later than the farewell.
- If some members each accept a farewell that names it, they're joined without the leaver, even if those farewells name different sets of them. This needs that the farewells name only those members, that one of them is named in all, and that none of them thinks another that's named has left, or has forgotten one that it was introduced to. It's proved separately that a leaver goes on naming each neighbor that stays, which is why one is named in all. Joined means that one lists the other, by some chain, and not that packets get through.
- After `forget`, a member neither lists the name nor knows that it has left. If it was a live neighbor, the member takes back exactly what it sent there, gives up exactly what came from there, and starts its count toward settling again. Otherwise what it holds and its estimate are unchanged. Every other name keeps its silence, its account and any record that it has left. Forgetting itself or a stranger changes nothing, and nor does any forgetting by a leaver.
- A member doesn't list a name that it has forgotten, has no packet for it and counts nothing on their link, whatever else happens to it in that run, until the caller adds it, a farewell names it, or an ordinary packet comes from it that's later than the last one accepted.
- `neighbors()` lists each neighbor once, in order, and as silent just if its silence is longer than the patience. A farewell reads back from its bytes as it was written.

A member changes its peer only by the calls above, and by one of the package's own that just starts the count toward settling again. A farewell carries one of that peer's messages. So the laws about peers cover a member's peer too, though they aren't proved again for a fleet of members.

The laws about several peers or calls are in [proved.stet](proved.stet), and those about departures, forgetting or a whole fleet's history are in [laws/](laws).

The proofs are about calls that return, and rely on the claims of the `big` and `bytes` packages. They take `big`'s division to an F64 as it comes. None says that an estimate is near the true average, even a settled one.

## What's only tested
- That estimates converge on the true average and settle: on rings, stars and meshes that lose a third of their messages, and after changed readings, restarts and write-offs.
- That members notice a link that's down, in one direction or both, and settle on the average of those that they're still joined to, whichever routes in a ring of five are cut or mended, and whoever restarts.
- That a death doesn't bring back old readings in a ring of 20 members, and that they write off a dead one whose last packets keep turning up.
- That rounding doesn't unsettle peers that agree, however unevenly they share, with readings up to a trillion times the tolerance.
- That two rounds of `share_among` get over write-offs and restarts as those of `share_with` do, in a ring of six and in a mesh of three.
- That a peer that restarts with the same `run` is put right in the end, and that members get over one that restarts with other neighbors.
- That after any joins, departures, deaths, restarts and forgetting among five members, each group that's joined holds exactly what it contributed, and settles on its average.
- That a fleet of 12 stays in one piece when up to 10 leave at once and keep ticking, and that one of 30 does when 15 leave in turn and a third of the packets are lost.
- That a forgotten name isn't counted in a split, that a fleet settles again once it rejoins or is added, and that a fleet of 30 settles on the living after 100 servers have died, been replaced and been forgotten.
- That a member starts with the neighbors and patience that it's given, shares as `share_among` does, gives the right reason for a refusal, and isn't unsettled by later farewells.
- That members and peers that are used directly can share a ring, and that a farewell and a message are never taken for each other.
- That the defaults are those above.
- That a packet is refused if it's cut short, has bytes added or is in the old format, and that the formats of a message and a farewell stay the same.

## What's checked at run time
- That `tolerance` isn't negative, `settle_after` is at least 1, and `min_weight_percent` is from 1 to 100, and that `patience` is at least 1, wherever the compiler can't tell that of a caller's values.
- That a peer's counts of messages sent and of shares in a row stay within 2^56, as do a member's counts of silent ticks.
