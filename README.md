# gossip
This Stet package lets a fleet of servers agree on the average of their changing readings, such as their load, with no central server. It copes with a network that loses, repeats and reorders packets. It does no input or output: it tells you what to send, and folds in what arrives.

Each server puts in its reading as *value*, and one unit of *weight*. Servers keep handing shares of both to their neighbors, until value divided by weight is the same everywhere. A message carries the running total of all that went that way, so a later one makes up for a lost one. (This is push-sum with running sums.)

## Getting started
Give each server one `Member`. Call `tick` on a timer and send the packets that it returns. Call `hear` with each packet that arrives, and `estimate` when you want the average.

This program runs three members in one process, and then retires one:

```stet
import fleet/gossip { Member, Packet }

// In a real fleet, the packets cross the network halfway through this function.
fn tick_all(edit fleet: Map<Text, Member>) {
  var packets = List<Packet>()
  for _, edit member in fleet { packets.append(member.tick()) }

  for packet in packets {
    edit member = fleet.get(packet.to) else continue
    _ = member.hear(packet.contents) catch e { Log.line("dropped a packet: {e}") }
  }
}

fn main() {
  run = Clock.now().ms()  // This has to be higher each time that a member starts.
  var fleet = Map<Text, Member>()
  fleet["ann"] = Member("ann", run, 20, [])
  fleet["bob"] = Member("bob", run, 90, ["ann"])
  fleet["cal"] = Member("cal", run, 45, ["bob"])
  for _ in 0..50 { tick_all(edit fleet) }

  // Bob's farewells introduce ann and cal. It keeps ticking for a while, in case some are lost.
  fleet["bob"].leave()
  for _ in 0..10 { tick_all(edit fleet) }
  _ = fleet.swap_remove("bob")
  for _ in 0..50 { tick_all(edit fleet) }

  match fleet["ann"].estimate() {
    :settled(average) => Console.print("the average is {average.to_fixed(1)}")
    :unsettled(average) => Console.print("about {average.to_fixed(1)}, and still moving")
    :unreliable => Console.print("no reliable estimate")
  }
}
```

To run it, make a project, add this package, and save the program as src/main.stet:

```sh
stet new averages tool empty && cd averages
stet add PATH/TO/THIS/FOLDER fleet/gossip
stet run src/main.stet  # After you've saved the program.
```

It prints `the average is 32.5`. In this folder, `stet run demo/main.stet` runs five members over a bad network, through a death, a restart and two departures.

## What every user needs to know
- **Give each member a unique name and a few neighbors.** Every member has to be reachable from every other. Neighbors chosen at random make a large fleet settle much sooner.
- **A reading is any Int,** so pass a load of 0.73 as 730 thousandths. If readings never hold still, set the `tolerance` well above their jitter.
- **A settled estimate can still be far off.** It means that the shares from the member's neighbors have agreed with it, and a member can't know of a change that hasn't reached it.
- **After a restart, use the same name and a higher `run`,** even for a server that has left. The package saves nothing, so save the names from `neighbors()` when they change, and restart with those.
- **To retire a server, call `leave`, and keep it ticking and hearing for a while.** Its farewells introduce its neighbors to each other.
- **When a server is gone for good, have each of its neighbors `forget` it.** They *write it off* by themselves once it has been silent for about 20 ticks, which takes its reading out of the average. But they keep sending to it, in case it's alive.
- **Peers are trusted.** A forged or damaged packet can make the average anything, so use a transport that checks who sent a packet and that it's intact.

**The bookkeeping is proved.** No value or weight is created or lost, a repeated or outdated message changes nothing, and a member with too little weight gives no estimate. **It's only tested that estimates come to the true average,** and that goes for settled ones too. The full lists are under [What's proved](#whats-proved) and [What's only tested](#whats-only-tested). The rarer cases are under [Limits](#limits).

## A member's calls
| Call | What it does |
|-|-|
| `Member(name, run, reading, neighbors, options, patience)` | It starts a member, which may join at any time by naming one that's running. The last two can be left out. `patience` is how many ticks a neighbor may be silent, which is at least 1, and 20 by default. |
| `set_reading(reading)` | It replaces the member's reading. |
| `tick()` | It writes off each neighbor that's been silent for longer than the patience, and shares among them all. It returns a `Packet` for each, with `to` and `contents`. The first tick only makes the member known, and hands nothing over. |
| `hear(contents)` | It folds a packet in, and returns `:accepted` or `:outdated`. The sender of an accepted one is a neighbor, unless it said farewell. It fails with a `Refusal` if the bytes are `:unreadable`, `:misaddressed` (for another name or a higher run) or `:from_own_name`. |
| `estimate()` | It returns `:settled(average)`, `:unsettled(average)` or `:unreliable`. |
| `add_neighbor(name)` | It adds a neighbor, unless that's the member itself, one already, or a name that it knows has left. |
| `forget(name)` | It makes a neighbor, or a name that it knows has left, a stranger again. A member that has left forgets nobody. |
| `neighbors()` | It lists them in the order of their names' bytes, each with a `name` and a `status` of `:live` or `:silent`. |
| `leave()` | It takes the member out of the fleet for the rest of its run. Each tick then returns farewells, which cancel its accounts and put its live neighbors in a ring, in order of name. |

You can also read `name()`, `run()`, `reading()`, `has_left` and `held()`. The last has the member's value and weight as exact integers, with 2^64 *steps* to a unit.

| In `Options` | Default | Meaning |
|-|-|-|
| `tolerance` | 0.01 | Two figures agree if they're no further apart than this, in the readings' unit. |
| `settle_after` | 10 | This many shares in a row have to agree before the estimate is settled. |
| `min_weight_percent` | 1 | With less than this much of the weight that it started with, a member is `:unreliable`. |

## Limits
### Settling
- **A settled figure can be anywhere in the range of all the readings that the fleet has ever had,** and one freak reading widens that range for good. In a ring of 40 with 0 on one side and 100 on the other, some settle on 0 at first. Just after a change an estimate can overshoot the range, and it's unsettled while it's more than the tolerance outside.
- **A member that has heard from nobody never settles,** so nor does a fleet of one.
- **A tolerance just above the jitter isn't enough to stay settled.** In a trial, members were settled 92% of the time with no loss, and 35% with 30% loss. Delays make it worse.
- **Rounding may stop a tiny tolerance from ever settling.** Keep it above 0, and above a trillionth of the average. On an average of 0, a tolerance of 1e-25 may never settle, though 1e-18 did.

### Too little weight
- **Losses can leave a few members `:unreliable`.** In a trial, 20,000 peers with 8 neighbors each, losing 30% of their messages, settled within 40 rounds, apart from 0.2% that were short of weight.
- **A member with far fewer neighbors than the one that it names can stay `:unreliable`.** That happened beside a mesh of 250, and beside a seed that still listed 1,000 dead names.
- **A member with 100 or more live neighbors can be `:unreliable` just after a tick,** so ask for its estimate before ticking.

### Slow members, deaths and broken links
- **A member is sure to count only if its neighbors hear from it within their patience.** They can't tell slow from dead, so otherwise they may settle without its reading. Patience is counted in a member's own ticks. If timers differ, it has to cover the slowest neighbor's period, times one more than the packets that may be lost in a row, plus any delay. For a neighbor that ticks once to its 30, 40 will do if nothing is lost, and 100 allows for two losses in a row. A death then takes that much longer to notice.
- **A dead server's reading stays in the average until all its neighbors have written it off or forgotten it,** and until then estimates can be well off. Noticing a death or a restart takes messages in both directions on a link.
- **A link that fails in one direction carries nothing either way.** The end that hears nothing writes the other off, and its messages tell the other to cancel their account too. Both keep sending, so the link heals within two rounds once messages get through both ways.

### Leaving
- **Each neighbor needs one farewell.** If 30% of packets are lost, ten ticks miss about one neighbor in 170,000.
- **Any number may leave together, but allow more ticks, and stop them all together.** Leavers take turns to pass introductions along, so one may go on listing another. In trials, 20 ticks were enough for a row of 200 or a mesh of 60. When 1,980 of 2,000 left and 30% of packets were lost, the rest were joined within 10, and listed no leaver after 40.
- **Leaving together adds neighbors and packets.** When half of 20,000 members with 8 neighbors each left at once, the rest were left with about 30 each, and the busiest tick had six times the usual packets.
- **Retiring a seed that everyone joined through leaves one long ring.** Of 200 members, 84 were settled on wrong figures 100 ticks later.
- **A farewell names all of the leaver's live neighbors,** so a leaver's work grows with the square of its neighbors. An ordinary packet is about 110 bytes, but a farewell with 80 names of 13 bytes is 1,200, and the transport has to carry it whole.

### Forgetting
A member forgets only when it's told to, and tells nobody, so call `forget` on each member that it concerns. It's harmless on one that never met the name. A member keeps a small record of every name that it has dealt with, even a forgotten one, so that old packets stay outdated.
- **Forget a server as soon as you know that it's gone for good.** Otherwise its neighbors count it in each split, which slows settling. A packet of its that's still on its way, or a farewell that names it, makes it a neighbor again, so forget it again if it turns up in `neighbors()`.
- **Forget a retired server before you add it again,** if it has come back knowing nobody. Wait until its old run has stopped, since one more farewell marks it as having left. A forgotten name that's added gets packets at once, and shares once it's heard from.
- **A new server that takes a forgotten name needs a higher `run`.** Otherwise its packets are taken for old ones, and nothing tells it so.
- **Don't forget a name just because it's silent.** The link may only be down, and if both ends forget each other, it never heals. Nor does forgetting keep a running server out, since it joins again with its next packet.

### What can split a fleet
Each part of a split fleet settles on its own average, and nothing tells it so. `add_neighbor` across the gap joins them again, after `forget` if the member knows that name has left.
- **A server that dies or is forgotten introduces nobody,** so give the fleet enough links to survive that. Two running members that forget each other lose their link.
- **A restarted member knows only those that it's given and those that send to it.** A link is lost if both ends restart without it before either hears from the other, as when two that a farewell introduced restart together with the neighbors that they first had.
- **A leaver may stop too soon.** To a neighbor that gets no farewell, it has died. Leavers may also stop before they've passed on each other's introductions, and the others may then go on naming one that has stopped.
- **A leaver doesn't name neighbors that it has as silent,** even if they're alive.
- **A link may work in only one direction,** or not at all, even if a farewell introduced it. Two such links split a ring, even if everyone can still reach everyone the other way round.
- **Servers that use a `Peer` directly can't read a farewell.** They take a departure for a death, and add nobody until a member sends to them.
- **A farewell can't introduce two that each think the other has left.** A member won't add such a name until it hears from that name's new run, or forgets it. [NOTES.md](NOTES.md) has the details.

### What can bring old readings back
A death, restart, departure or write-off undoes a link's whole history. That's harmless if every link has carried every share, since it then only involves readings that the fleet hasn't finished averaging in. So it is in a fleet that starts together, whichever end names each link. But a link that missed some shares leaves the readings of that time in the accounts. Undoing it, or another link on a cycle with it, brings them back, and even settled estimates can then be far off for a while, before they return to the true average.
- **Starting together means in the same tick.** When 200 members started over 10 ticks, all read 1,000 and then 10, and one left, unsettled estimates ran from -180 to 173.
- **A link misses shares if it's made later,** by a newcomer, a restart, `add_neighbor` or a farewell.
- **So does a link that only one end names,** if its first packet is lost or comes after the other end's second tick.
- **So does a link that was cancelled for a while,** by a write-off or by forgetting, and has healed.

### Upgrading
A fleet has to be upgraded together from any build whose messages didn't carry the range of the readings, since neither can read the other's packets. But it can move from peers to members one server at a time, since a member's ordinary packets are a `Peer`'s messages.

## Using a peer directly
A member is built on a `Peer`, which leaves it to you to choose who to share with, and when to write them off. Most programs don't need it. Its `name`, `run`, `reading` and `held` are fields.

| Call | What it does |
|-|-|
| `Peer(name, run, reading, options)` | It starts a peer. `set_reading` and `estimate` are as for a member. |
| `share_with(neighbor)` | It hands half of what the peer holds to one neighbor, and returns the message to send. |
| `share_among(neighbors)` | It splits what the peer holds equally among itself and several, and returns a message for each. |
| `receive(message)` | It folds a message in, and returns `:accepted` or `:outdated`. It fails with `Misaddressed` if the message is for another name, or for a higher run. |
| `write_off(neighbor)` | It cancels the account with a neighbor, until a message from there is accepted. The peer's messages tell the neighbor to do the same. |
| `message.encode()`, `Message.decode(packet)` | These turn a message into bytes, and back. |

- **Keep sharing with the same few neighbors,** on a timer. Only the next message on a link makes up for a lost one.
- **Use `share_among` with all of a peer's neighbors,** on links that go both ways. Calling `share_with` for each in turn hands more to the first, so weight piles up in the accounts, and a write-off or a restart brings old readings back. In a ring of 20, after 100,000 rounds, no account's net weight was over one unit with `share_among`. With `share_with` it was over 20,000, and a peer could then briefly settle on 98 when every reading was 10. A ring whose links go only one way piles up weight with either call.
- **Write off a neighbor that stays silent,** or it will soak up the fleet's weight until nobody has an estimate. Keep sending to it, and count anyone that sends to you as a neighbor. Otherwise a peer that dies, or restarts with other neighbors, leaves the fleet settled on a wrong average for good.

## What's proved
No proof says that an estimate is near the true average. The proofs are about calls that return. They rely on the claims of the `big` and `bytes` packages, and take `big`'s division to an F64 as it comes. Those about two or more servers assume that names are distinct, that no message is forged, and that each restart raises `run`. The laws about several servers or calls are in [src/laws/](src/laws).

A peer's *account* with a neighbor is all that it has sent there and received from there. It's *cancelled*, and counts as nothing, while the peer has the neighbor written off, or the neighbor's last message told of a write-off. What's *in transit* is what the sender's account has as sent, less what the recipient's has as received. After a write-off or a restart, some of that is only a disagreement between the two, which no one message delivers.

### Of peers
- **Nothing is created or lost.** What the peers hold, plus what's in transit, adds up exactly to their current readings and one unit of weight each. A peer that's gone counts until every account with it is cancelled.
- **A repeated, outdated or refused message changes nothing,** for the rest of its recipient's run. Any other is accepted, and none is refused by the peer that it's for.
- **One message makes up for all that were lost,** on a link that has no write-off or restart to get over. Its recipient gains exactly what was in transit. The newest does that however late it arrives, unless it tells of a write-off, or its sender has meanwhile heard from the recipient's present run for the first time.
- **Shares are equal.** `share_with` hands over half, to within a step. `share_among` hands each neighbor an equal part, rounded toward zero, with the messages in order. A cancelled account gets nothing, and the peer keeps the rest.
- **A write-off by one end is enough.** A message tells of one just if its sender has the recipient written off. Once that's accepted, whichever runs it's from and for, the link holds nothing at either end, until the writer hears from the other or one of them restarts. If the other restarts, one more such message empties it again. If the writer does, it has to write the other off again.
- **Two rounds put the accounts right,** after any history. The peers then hold exactly what they contributed, and the links that they used have healed. A round is one `share_with` each way on some links, including all that had anything in transit, with each message arriving before the next is sent. Accounts with peers that are gone have to be cancelled first. For `share_among`, and so for members, this is only tested.
- **A peer with too little weight is `:unreliable`.** Any other gives its value divided by its weight, unless that's too large for an F64.
- **A settled figure is never more than the tolerance outside the range of the readings** that the fleet has had. The readings are rounded to F64s for this, which only matters above 2^53.
- **Settled means that shares have agreed.** A reliable estimate is settled just when `settle_after` shares in a row have agreed on one level, and it's within the tolerance both of that level and of the range that the peer knows of. [NOTES.md](NOTES.md) says which shares count, and what starts the count again.
- **A message or a farewell reads back from its bytes as it was written.**

### Of members
A member has its peer's estimate until it leaves. The rules above hold for that peer, but aren't proved again for a fleet of members. Each rule below lasts for one run.
- **Only accounts with live neighbors count** toward what a member holds.
- **`neighbors()` lists each neighbor once, in order,** and as silent just if its silence is longer than the patience.
- **A tick has a packet for each neighbor, and for nobody else.** Until the member leaves, it adds one to each neighbor's silence, each packet has the link's whole total, and those for silent neighbors tell of a write-off.
- **A packet is accepted just if it's new and for this member.** It has to be later than the last from its sender, even a forgotten one, and can't be for a higher run, from the member's own name, or an ordinary one from a run that it knows has left. Any other changes nothing, not even its sender's silence. Accepting an ordinary packet makes its sender a neighbor with no silence, and adds or drops nobody else.
- **A leaver holds exactly its own reading and one unit,** and is `:unreliable`, whatever it hears. Its ticks count no silence, and its packets are farewells that name just its live neighbors, in order. Leaving again changes nothing.
- **Accepting a farewell drops the leaver,** adds the names beside the member's own as `add_neighbor` would, and adds or drops nobody else. But a member that has left lists the leaver as live instead, just if its own turn to leave comes first. The first farewell of a run starts the count toward settling again.
- **Two leavers never both drop each other.** Once each has accepted the other's farewell, just one lists the other. A leaver's turn never changes, and is later than that of each farewell that it had accepted when it left.
- **A farewell is final.** Their account counts as nothing, and a member that stays doesn't list the leaver, until it accepts a packet from a higher run, or forgets the leaver. Even if that's added again, their account counts as nothing until a later ordinary packet comes from it.
- **Farewells join a leaver's neighbors,** if each accepts one that names it. That means that one lists another, by some chain, and not that packets get through. The farewells have to name only those members, and one of them has to be named in all. None may think that another has left, or have forgotten one that it was introduced to. It's proved separately that a leaver goes on naming each live neighbor that stays.
- **Forgetting changes just that name.** Forgetting a live neighbor takes back exactly what was sent there, gives up exactly what came from there, and starts the count toward settling again. Forgetting any other name changes neither what the member holds nor its estimate.
- **A forgotten name gets nothing.** It isn't listed, gets no packet, and their account counts as nothing, until the caller adds it, a farewell names it, or a new ordinary packet comes from it. If the member leaves, a new farewell from that name may also get it listed.

## What's only tested
- **Estimates come to the true average, and settle.** That's tested on rings, stars and meshes that lose a third of their messages, and after changed readings, restarts, write-offs and overshoots. After any joins, departures, deaths, restarts and forgetting among five members, each group that's joined holds exactly what it contributed, and settles on its average.
- **Members get over broken links,** whichever routes in a ring of five are cut or mended, and whoever restarts. They write off a dead member whose last packets keep turning up, and count one that ticks once to their 30 if their patience is 30 or 40.
- **A fleet gets over a restart** with the same `run` or with other neighbors, and over two that restart together with the neighbors that they last listed. Two rounds of `share_among` put the accounts right in a ring of six and a mesh of three.
- **Those who stay are joined when members leave together and keep ticking.** That's tested in fleets of up to 18 of any shape, with uneven ticks and lost, late and repeated packets, and in a row of 200 and a mesh of 60. It holds too when 15 of 30 leave in turn and a third of the packets are lost. When half of a random 2,000 leave at once, the rest are joined by at most 60 neighbors on average, and no tick makes more than 120,000 packets.
- **A death, restart or departure doesn't bring back old readings** among members that start together and lose no packets, in any fleet of six and in a ring of 20. Nor does a departure from a random fleet of 200, or any of the three in a ring that loses 30% of its packets, if both ends name each link.
- **A forgotten name isn't counted in a split,** and a fleet settles again once it rejoins or is added. A fleet of 30 settles on the living after 100 servers have died, been replaced and been forgotten.
- **Members never settle outside the range of the readings,** and rounding doesn't unsettle peers that agree, however unevenly they share, with readings up to a trillion times the tolerance.
- **A member uses its peer as described.** It uses the neighbors, patience, options and readings that it's given, with the defaults above. It hands nothing over in its first tick, and then shares as `share_among` does. It doesn't write off a live neighbor when it ticks, gives the right reason for a refusal, and isn't unsettled by a leaver's later farewells.
- **The packets' formats stay the same.** One that's cut short, has bytes added or is in an old format is refused. A farewell and a message are never taken for each other, and members can share a ring with peers that are used directly.

## What's checked at run time
Where the compiler can't tell, the program checks that `tolerance` isn't negative, that `settle_after` and `patience` are at least 1, and that `min_weight_percent` is from 1 to 100. It also checks that the counts of messages sent, of shares in a row and of silent ticks stay within 2^56.
