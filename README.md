# gossip
A Stet package that lets peers with changing readings agree on their average, with no central server, over a network that loses, repeats and reorders messages. It does no input or output: it tells you what to send, and folds in what arrives.

Each peer puts in its reading as *value*, and one unit of *weight*. Peers keep handing shares of both to their neighbors, until value divided by weight is the same everywhere. A message carries the running total of all that went that way, so a later one makes up for a lost one. (This is push-sum with running sums.)

## Using it
Add it to your project with `stet add PATH/TO/THIS/FOLDER fleet/gossip`.

Give each server one `Member`. Call `tick` on a timer and send the packets that it returns, and call `hear` with each packet that arrives. A member looks after its own neighbors.

```stet
import fleet/gossip { Member, Packet }

// In a real fleet, the packets cross the network halfway through this function.
fn tick_all(edit fleet: Map<Text, Member>) {
  var packets = List<Packet>()
  for _, edit member in fleet { packets.append(member.tick()) }

  for packet in packets {
    edit member = fleet.get(packet.to) else continue
    _ = member.hear(packet.contents) catch e { Log.line("dropped a packet: {e}") }
  }
}

fn main() {
  run = Clock.now().ms()  // This has to be higher each time that a member starts.
  var fleet = Map<Text, Member>()
  fleet["ann"] = Member("ann", run, 20, [])
  fleet["bob"] = Member("bob", run, 90, ["ann"])
  fleet["cal"] = Member("cal", run, 45, ["bob"])
  for _ in 0..50 { tick_all(edit fleet) }

  // Bob's farewells introduce ann and cal. It keeps ticking for a while, in case some are lost.
  fleet["bob"].leave()
  for _ in 0..10 { tick_all(edit fleet) }
  _ = fleet.swap_remove("bob")
  for _ in 0..50 { tick_all(edit fleet) }

  match fleet["ann"].estimate() {
    :settled(average) => Console.print("the average is {average.to_fixed(1)}")
    :unsettled(average) => Console.print("about {average.to_fixed(1)}, and still moving")
    :unreliable => Console.print("no reliable estimate")
  }
}
```
That prints `the average is 32.5`. `stet run demo/main.stet` runs five members over a bad network, through a death, a restart and two departures.

| Call | What it does |
|-|-|
| `Member(name, run, reading, neighbors, options, patience)` | Starts a member, which may join at any time by naming one that's running. Its name is unique in the fleet. A reading is any Int, so pass a load of 0.73 as 730 thousandths. `patience` is how many ticks a neighbor may be silent: at least 1, and 20 by default. |
| `set_reading(reading)` | Replaces its reading. |
| `tick()` | Writes off each neighbor that's been silent for longer than the patience, and shares among them all. Returns a `Packet` for each, with `to` and `contents`. The first tick only makes the member known, and hands nothing over. |
| `hear(contents)` | Folds a packet in, and returns `:accepted` or `:outdated`. The sender of an accepted one is a neighbor, unless it said farewell. It fails with a `Refusal` if the bytes are `:unreadable`, `:misaddressed` (for another name or a higher run) or `:from_own_name`. |
| `estimate()` | Returns `:settled(average)`, `:unsettled(average)` or `:unreliable`. |
| `add_neighbor(name)` | Adds a neighbor, unless it's the member itself, one already, or a name that it knows has left. |
| `forget(name)` | Makes a neighbor, or a name that it knows has left, a stranger again. Forgetting a live neighbor cancels their account at once and unsettles the member. Forgetting any other name changes neither what it holds nor its estimate. A member that has left forgets nobody. |
| `neighbors()` | Lists them in order of name, each with a `name` and a `status` of `:live` or `:silent`. |
| `leave()` | Takes it out of the fleet for the rest of its run. It then holds just its own reading and one unit, and is `:unreliable`. Each tick returns farewells, which cancel its accounts and put its live neighbors in a ring. It may go on listing others that are leaving too. |

`name()`, `run()`, `reading()`, `held()` and `has_left` can be read. `held()` has its value and weight as exact integers, with 2^64 steps to a unit. The options can be left out:

| In `Options` | Default | Meaning |
|-|-|-|
| `tolerance` | 0.01 | How far apart two figures may be and still agree, in the readings' unit. If readings never hold still, set it above their jitter. Keep it above a trillionth of the average, and above 0, or rounding may stop a peer from ever settling. |
| `settle_after` | 10 | How many shares in a row have to agree before the estimate is settled. |
| `min_weight_percent` | 1 | With less than this much of the weight that it started with, a peer is `:unreliable`. |

## Running a fleet
- **Give each member a few neighbors.** Every member has to be reachable from every other, and neighbors chosen at random make a large fleet settle much sooner. In one trial, 20,000 peers with 8 each, losing 30% of their messages, settled within 40 rounds, apart from 0.2% that were short of weight.
- **A member is sure to count only if its neighbors hear from it within their patience.** They can't tell slow from dead, so otherwise they may settle without its reading, though nothing is lost. Patience is counted in a member's own ticks. So if timers differ, give each member a patience that covers the longest wait for its slowest neighbor: that neighbor's period, times one more than the packets that may be lost in a row, plus any delay. For a neighbor that ticks once to its 30, 40 will do if nothing is lost, and 100 allows for two losses in a row. A death then takes that much longer to notice.
- **To retire a server, call `leave`, and keep it ticking and hearing for a while.** One farewell is enough for each neighbor, so if 30% of packets are lost, ten ticks miss about one neighbor in 170,000.
- **Any number may leave together, however they're linked,** and those who stay end up joined, unless one of the limits below applies. But allow more ticks, since the leavers take turns to pass introductions along, and stop them all together. In trials, 20 ticks were enough for a row of 200 or a mesh of 60. When 1,980 of 2,000 left and 30% of packets were lost, the rest were joined within 10, and listed no leaver after 40. It also adds neighbors and packets: when half of 20,000 members with 8 each left at once, the rest were left with about 30 each, and the busiest tick had six times the usual packets.
- **A farewell names all of the leaver's live neighbors,** so it's larger than an ordinary packet, which is about 110 bytes. With 80 names of 13 bytes it's 1,200 bytes, and the transport has to carry it whole.
- **A dead server's reading stays in the average until all its neighbors have written it off or forgotten it,** and until then estimates can be well off. Unless they forget it, they keep it as a silent neighbor and keep sending to it, so that the link heals if it's alive. A member keeps a small record of every name that it has dealt with, even a forgotten one, so that its old packets stay outdated.
- **A write-off by either end is enough,** so a link may fail in one direction. The end that hears nothing writes the other off, and its messages say so. Once one arrives, the account is cancelled at both ends, and neither hands the other anything. When messages get through both ways again, the link heals within two rounds. Until then it carries nothing either way, so if the other links don't join up the fleet, each part settles on its own average.
- **A fleet has to be upgraded together** from any build whose messages didn't carry the range of the readings. Such a build's messages and farewells are refused, and it can't read this one's.
- **A fleet can move to members one server at a time.** Their ordinary packets are a `Peer`'s messages.
- **After a restart, use the same name and a higher `run`.** That goes for a server that has left, too. **Give it the neighbors that it last listed,** so save the names from `neighbors()` when they change. A restarted member knows only those that it's given and those that send to it, and departures may have changed its links since it first started. Noticing a death or a restart takes messages in both directions on a link.
- **Settled is a local sign.** A figure that's more than the tolerance outside the range of all the readings that the fleet has ever had is given as unsettled. **But a settled figure inside that range can still be far off,** and one freak reading widens the range for good. A peer can't know of a change that hasn't reached it, so in a long, thin fleet it can settle anywhere in the range: in a ring of 40 with 0 on one side and 100 on the other, some settle on 0 at first. An unsettled estimate can overshoot the range just after a change. A peer that has heard from nobody never settles, so nor does a fleet of one.
- **Peers are trusted.** A forged or damaged message can make the average anything, so use a transport that checks who sent a packet and that it's intact.

### When to forget a name
A member forgets only when it's told to, and tells nobody, so call `forget` on each member that it concerns. It's harmless on one that never met the name.
- **Forget a server that you know is gone for good.** Otherwise its neighbors send to it for ever, and count it in each split, which slows settling. You needn't wait for it to go silent. But a packet of its that's still on its way, or a farewell that names it, makes it a neighbor again, so forget it again if it turns up in `neighbors()`.
- **Forget a retired server before you add it again,** if it has come back knowing nobody. Wait until its old run has stopped, since one more farewell marks it as having left. A forgotten name that's added gets packets at once, and shares once it's heard from.
- **A new server that takes a forgotten name needs a higher `run`,** as a restart does. Otherwise its packets are taken for old ones, and nothing tells it so.
- **Don't forget a name just because it's silent.** The link may only be down, and if both ends forget each other, it never heals. Nor does forgetting keep a running server out, since it joins again with its next packet.

### What can still bring old readings back
A death, restart, departure or write-off undoes a link's whole history. Where every link has carried every share, that only involves readings that the fleet hasn't yet finished averaging in. So it is in a fleet that starts together, whichever end names each link. But a link that missed some shares leaves the readings of that time in the accounts, and undoing it, or another link on a cycle with it, brings them back. Estimates can then be far off for a while, even settled ones, before they return to the true average. These links miss shares:
- **Links that are made later,** by a newcomer, a restart, `add_neighbor` or a farewell.
- **Links that only one end names,** if its first packet is lost or comes after the other end's second tick.
- **Links that were cancelled for a while,** by a write-off or by forgetting, and have healed.

### What can still split a fleet
Each part then settles on its own average, and nothing tells it so. `add_neighbor` across the gap joins them again, after `forget` if the member knows that name has left.
- **Deaths.** A server that dies introduces nobody, so give the fleet enough links to survive that.
- **Forgetting.** It introduces nobody either, and two running members that forget each other lose their link.
- **Restarts with other neighbors.** A link is lost if both of its ends restart without it before either hears from the other, as when two that a farewell introduced restart together with the neighbors that they first had.
- **Leavers that stop too soon.** To a neighbor that gets no farewell, the leaver has died. Neighbors that leave together may also stop before they've passed on each other's introductions, and the others may then go on naming one that has stopped.
- **Neighbors that a leaver has as silent.** It doesn't name them, even if they're alive.
- **Links that work in only one direction,** or not at all, including those that a farewell introduces. Two in a ring split it, even if everyone can still reach everyone the other way round.
- **Servers that aren't members.** They can't read a farewell, so they take a departure for a death, and add nobody until a member sends to them.
- **Old news of a departure.** A member won't add a name that it knows has left until it hears from that name's new run or forgets the name, so a farewell can't introduce two that each think the other has left. [NOTES.md](NOTES.md) has the details.

## Using a peer directly
A member is built on a `Peer`, which leaves it to you to choose who to share with, and when to write them off. Its `name`, `run`, `reading` and `held` are fields.

| Call | What it does |
|-|-|
| `Peer(name, run, reading, options)` | Starts a peer. `set_reading` and `estimate` are as for a member. |
| `share_with(neighbor)` | Hands half of what it holds to one neighbor, and returns the message to send. |
| `share_among(neighbors)` | Splits what it holds equally among itself and several, and returns a message for each. |
| `receive(message)` | Folds a message in, and returns `:accepted` or `:outdated`. It fails with `Misaddressed` if the message is for another name, or for a higher run. |
| `write_off(neighbor)` | Cancels its account with a neighbor that has gone silent, until that neighbor is heard from again. Its messages tell the neighbor to do the same. |
| `message.encode()`, `Message.decode(packet)` | Turn a message into bytes, and back. |

- **Keep sharing with the same few neighbors,** on a timer. Only the next message on a link makes up for a lost one.
- **Use `share_among` with all of a peer's neighbors,** as a member does, on links that go both ways. Calling `share_with` for each in turn hands more to the first, so weight flows round the fleet and piles up in the accounts, along with the readings of the time. A write-off or a restart undoes a link's whole history, and so brings those old readings back. In a ring of 20, after 100,000 rounds, no account's net weight was over one unit with `share_among`. With `share_with` it was over 20,000, and a peer could then briefly settle on 98 when every reading was 10. A ring whose links go only one way piles up weight with either call.
- **Write off a neighbor that stays silent,** or it will soak up the fleet's weight until nobody has an estimate. Keep sending to it, and count anyone that sends to you as a neighbor. Otherwise a peer that dies, or restarts with other neighbors, leaves the fleet settled on a wrong average for good.

## What's proved
The proofs are about the bookkeeping. **None says that an estimate is near the true average, and that goes for a settled one too.**

The rules about two or more servers assume that names are distinct, that no message is forged, and that each restart raises `run`. They use these terms:
- A peer's *account* with a neighbor is all that it has sent there and received from there. It's *cancelled*, and counts as nothing, while the peer has the neighbor written off, or the neighbor's last message told of a write-off.
- What's *in transit* on a link is what the sender's account has as sent, less what the recipient's has as received. After a write-off or a restart, some of that is only a disagreement between the two accounts, which no one message delivers.

### Of peers
- **Nothing is created or lost.** What the peers hold, plus what's in transit, adds up exactly to their current readings and one unit of weight each. A peer that's gone still counts as one of them until every account with it is cancelled.
- **A repeated or outdated message changes nothing,** for the rest of its recipient's run. Nor does a refused one. Any other is accepted, and no message is refused by the peer that it's for.
- **One message makes up for all that were lost,** on a link that has no write-off or restart to get over. Its recipient gains exactly what was in transit. The newest message does that however late it arrives, provided that it doesn't tell of a write-off, and that its sender hasn't meanwhile heard from the recipient's present run for the first time.
- **Shares are equal.** `share_with` hands over half, to within a step. `share_among` returns a message for each neighbor, in order, and hands each an equal part, rounded toward zero. A neighbor whose account is cancelled gets nothing, and the peer keeps whatever it doesn't hand over.
- **A write-off by one end is enough.** A message tells of a write-off just if its sender has the recipient written off, and accepting one cancels the account, whichever runs it's from and for. Their link then holds nothing at either end, until the writer hears from the other or one of them restarts. If the other restarts, one more such message empties it again. If the writer does, it has to write the other off again.
- **Two rounds put the accounts right,** after any losses, repeats, reordering, write-offs, restarts and departures. The peers then hold between them exactly what they contributed, and the links that they used have healed. A round is one `share_with` each way on some links, including all that had anything in transit, with each message arriving before the next is sent. Accounts with peers that are gone have to be cancelled first. For `share_among`, and so for a member's ticks, this is only tested.
- **A peer with too little weight is `:unreliable`.** Any other gives its value divided by its weight, unless that's too large for an F64.
- **A settled figure is never more than the tolerance outside the range of the readings** that the fleet has had, after any history. The readings are rounded to F64s for this, which only matters above 2^53.
- **Settled means that shares have agreed.** A reliable estimate is settled just when `settle_after` shares in a row have agreed on a *level*, it's still within `tolerance` of that level, and it's within `tolerance` of the peer's *range*.
  - The range takes in just the peer's own readings in this run, and the range that the sender had when it made each message that the peer has accepted.
  - A share agrees if it has positive weight, and both its average and the peer's new one are within `tolerance` of the level.
  - The first share, and any that doesn't agree, makes the peer's average the level and starts the count again.
  - A new write-off clears the level and the count. So does a message that tells of one, unless the last from its sender did too.
  - A share counts neither way if it's empty, is the peer's own, or comes with word of a write-off. Nor does a sliver that's on the level but for rounding: it has under 2^-16 of a unit of weight, and is off by at most 2^16 steps each of value and weight.
- **A message reads back from its bytes as it was written.**

### Of members
A member keeps its accounts in a `Peer`, and has that peer's estimate until it leaves. The rules above hold for that peer, but aren't proved again for a fleet of members. **It's only tested that a member hands its peer the reading and options that it's given, shares as `share_among` does after its first tick, and doesn't write off a live neighbor when it ticks.** Each rule below lasts for one run of the member.
- **Only accounts with live neighbors count** toward what a member holds.
- **`neighbors()` lists each neighbor once, in order,** and as silent just if its silence is longer than the patience.
- **A tick has a packet for each neighbor, and for nobody else.** Until the member leaves, a tick adds one to each neighbor's silence, each packet has the link's whole total, and those for silent neighbors tell of a write-off.
- **A packet is accepted just if it's new and for this member.** That is, it's later than the last from its sender, and isn't for a higher run, from the member's own name, or an ordinary one from a run that it knows has left. Any other changes nothing, and doesn't count as hearing from its sender. Once a packet is accepted, neither it nor an earlier one from its sender changes anything again, even if that sender is forgotten.
- **Accepting an ordinary packet** makes its sender a neighbor with no silence, and adds or drops nobody else.
- **A leaver holds exactly its own reading and one unit,** and is `:unreliable`, whatever it hears. Its ticks count no silence, and its packets are farewells that name just its live neighbors, in order. Leaving again changes nothing.
- **Accepting a farewell** drops the leaver and adds the names beside the member's own, as `add_neighbor` would. It adds or drops nobody else. The first farewell of a run starts the count toward settling again. But a member that has left lists the leaver as live instead, just if the leaver's turn is later than its own.
- **Two leavers never both drop each other.** Once each has accepted a farewell from the other, just one lists the other. A leaver's turn never changes, and is later than that of each farewell that it had accepted when it left. That this joins all who stay is only tested.
- **A farewell is final.** Their account counts as nothing, and the leaver isn't listed unless the member has left too, until the member accepts a packet from a higher run of it, or forgets it. Even if it's forgotten and added again, their account counts as nothing until a later ordinary packet comes from it.
- **Farewells join a leaver's neighbors.** If each accepts a farewell that names it, they're joined without the leaver. That means that one lists the other, by some chain, and not that packets get through. It needs that:
  - the farewells name only those members, and none of them thinks that another has left, or has forgotten one that it was introduced to.
  - one of them is named in every farewell, if the farewells differ. It's proved separately that a leaver goes on naming each live neighbor that stays.
- **Forgetting changes just that name.** The member no longer lists it or knows that it has left, and every other name keeps its silence, its account and any record that it has left.
  - If it was a live neighbor, the member takes back exactly what it sent there, gives up exactly what came from there, and starts its count toward settling again. Otherwise what it holds and its estimate are unchanged.
  - Forgetting itself or a stranger changes nothing, and nor does any forgetting by a leaver.
- **A forgotten name gets nothing.** It isn't listed, gets no packet, and their account counts as nothing, until the caller adds it, a farewell names it, or a new ordinary packet comes from it. If the member leaves, a new farewell from that name may also get it listed.
- **A farewell reads back from its bytes as it was written.**

The proofs are about calls that return. They rely on the claims of the `big` and `bytes` packages, and take `big`'s division to an F64 as it comes. The laws about several peers or calls are in [src/laws/](src/laws).

## What's only tested
- That estimates converge on the true average and settle: on rings, stars and meshes that lose a third of their messages, and after changed readings, restarts and write-offs.
- That members notice a link that's down, in one direction or both, and settle on the average of those that they're still joined to, whichever routes in a ring of five are cut or mended, and whoever restarts.
- That a death, restart or departure doesn't bring back old readings among members that start together and lose no packets, whichever ends name the links: in any fleet of six, and in a ring of 20. So too for a departure from a random fleet of 200, and for a ring that loses 30% of its packets if both ends name each link.
- That members write off a dead one whose last packets keep turning up, and count one that ticks once to their 30 if their patience is 30 or 40.
- That members, like peers, never settle outside the range of the readings, and that both still settle on the average after an overshoot.
- That rounding doesn't unsettle peers that agree, however unevenly they share, with readings up to a trillion times the tolerance.
- That two rounds of `share_among` get over write-offs and restarts as those of `share_with` do, in a ring of six and in a mesh of three.
- That a peer that restarts with the same `run` is put right in the end, and that members get over one that restarts with other neighbors, or two that restart together with those that they last listed.
- That after any joins, departures, deaths, restarts and forgetting among five members, each group that's joined holds exactly what it contributed, and settles on its average.
- That those who stay are joined when members leave together and keep ticking: in fleets of up to 18 of any shape, with uneven ticks and lost, late and repeated packets, and in a row of 200, a mesh of 60 and a random fleet of 2,000. So is a fleet of 30 when 15 leave in turn and a third of the packets are lost.
- That when half of 2,000 leave at once, the rest list at most 60 neighbors on average, and no tick makes more than 120,000 packets.
- That a forgotten name isn't counted in a split, that a fleet settles again once it rejoins or is added, and that a fleet of 30 settles on the living after 100 servers have died, been replaced and been forgotten.
- That a member uses the neighbors, patience, options and readings that it's given, hands nothing over in its first tick and then shares as `share_among` does, doesn't write off a live neighbor when it ticks, gives the right reason for a refusal, and isn't unsettled by later farewells.
- That members and peers that are used directly can share a ring, and that a farewell and a message are never taken for each other.
- That the defaults are those above.
- That a packet is refused if it's cut short, has bytes added or is in an old format, and that the formats of a message and a farewell stay the same.

## What's checked at run time
- That `tolerance` isn't negative, `settle_after` is at least 1, and `min_weight_percent` is from 1 to 100, and that `patience` is at least 1, wherever the compiler can't tell that of a caller's values.
- That a peer's counts of messages sent and of shares in a row stay within 2^56, as do a member's counts of silent ticks.
