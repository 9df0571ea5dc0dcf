# gossip
A Stet package that lets peers with changing readings agree on their average, with no central server, over a network that loses, repeats and reorders messages. It does no input or output: it tells you what to send, and folds in what arrives.

Each peer puts in its reading as *value*, and one unit of *weight*. Peers keep handing shares of both to their neighbors, until value divided by weight is the same everywhere. A message carries the running total of all that went that way, so a later one makes up for a lost one. (This is push-sum with running sums.)

## Using it
Add it to your project with `stet add PATH/TO/THIS/FOLDER fleet/gossip`.

```stet
import fleet/gossip { Message, Peer }

// In a real fleet, the packet crosses the network halfway through this function.
fn pass(edit from: Peer, edit to: Peer) {
  packet = from.share_with(to.name).encode()
  message = Message.decode(packet) else return
  _ = to.receive(message)
}

fn main() {
  run = Clock.now().ms()  // This has to be higher each time that a peer starts.
  var ann = Peer("ann", run, 10), bob = Peer("bob", run, 45)
  ann.set_reading(20)
  for _ in 0..30 {
    pass(edit ann, edit bob)
    pass(edit bob, edit ann)
  }

  match ann.estimate() {
    :settled(average) => Console.print("the average is {average.to_fixed(1)}")
    :unsettled(average) => Console.print("about {average.to_fixed(1)}, and still moving")
    :unreliable => Console.print("no reliable estimate")
  }
}
```
That prints `the average is 32.5`. For a real fleet, start from `Server` in [demo/main.stet](demo/main.stet), which also deals with neighbors that die. `stet run demo/main.stet` runs five of them over a bad network.

| Call | What it does |
|-|-|
| `Peer(name, run, reading, options)` | Starts a peer, which may join at any time. Its name is unique in the fleet. A reading is any Int, so pass a load of 0.73 as 730 thousandths. |
| `set_reading(reading)` | Replaces its reading. |
| `share_with(neighbor)` | Hands half of what it holds to one neighbor, and returns the message to send. |
| `share_among(neighbors)` | Splits what it holds equally among itself and several, and returns a message for each. |
| `receive(message)` | Folds a message in, and returns `:accepted` or `:outdated`. It fails with `Misaddressed` if the message is for another name, or for a higher run. |
| `estimate()` | Returns `:settled(average)`, `:unsettled(average)` or `:unreliable`. |
| `write_off(neighbor)` | Cancels its account with a neighbor that has gone silent, until that neighbor is heard from again. Its messages tell the neighbor to do the same. |
| `message.encode()`, `Message.decode(packet)` | Turn a message into bytes, about 100 of them, and back. |

A peer's `name`, `run`, `reading` and `held` can be read. `held` has its value and weight as exact integers, with 2^64 steps to a unit. The options can be left out:

| In `Options` | Default | Meaning |
|-|-|-|
| `tolerance` | 0.01 | How far apart two figures may be and still agree, in the readings' unit. If readings never hold still, set it above their jitter. Keep it above a trillionth of the average, and above 0, or rounding may stop a peer from ever settling. |
| `settle_after` | 10 | How many shares in a row have to agree before the estimate is settled. |
| `min_weight_percent` | 1 | With less than this much of the weight that it started with, a peer is `:unreliable`. |

## Running a fleet
- **Keep sharing with the same few neighbors,** on a timer. Only the next message on a link makes up for a lost one. Every peer has to be reachable from every other, and neighbors chosen at random make a large fleet settle much sooner. In one trial, 20,000 peers with 8 each, losing 30% of their messages, settled within 40 rounds, apart from 0.2% that were short of weight.
- **Use `share_among` with all of a peer's neighbors,** as the demo does, on links that go both ways. Calling `share_with` for each in turn hands more to the first, so weight flows round the fleet and piles up in the accounts, along with the readings of the time. A write-off or a restart undoes a link's whole history, and so brings those old readings back. In a ring of 20, after 100,000 rounds, no account's net weight was over one unit with `share_among`. With `share_with` it was over 20,000, and a peer could then briefly settle on 98 when every reading was 10. A ring whose links go only one way piles up weight with either call.
- **Write off a neighbor that stays silent,** or it will soak up the fleet's weight until nobody has an estimate. Its reading leaves the average once all its neighbors have done so, and until then estimates can be well off. Keep sending to it, so that the link heals if it's alive. Count anyone that sends to you as a neighbor, as the demo does. Otherwise a peer that dies, or restarts with other neighbors, leaves the fleet settled on a wrong average for good. A peer keeps a small record of every name that it has dealt with.
- **A write-off by either end is enough,** so a link may fail in one direction. The end that hears nothing writes the other off, and its messages say so. Once one arrives, the account is cancelled at both ends, and neither hands the other anything. When messages get through both ways again, the link heals within two rounds. Until then it carries nothing either way, so if the other links don't join up the fleet, each part settles on its own average.
- **Upgrade a fleet together.** Packets now say whether their recipient is written off, and one from a build before that is refused: `Message.decode` returns none.
- **After a restart, use the same name and a higher `run`.** Nothing needs saving. Noticing a death or a restart takes messages in both directions on a link.
- **Settled is a local sign.** A peer can't know of a change that hasn't reached it, so in a long, thin fleet it can settle anywhere in the range of the readings: in a ring of 40 with 0 on one side and 100 on the other, some settle on 0 at first. An unsettled estimate can overshoot the range of the readings just after a change. A peer that has heard from nobody never settles, so nor does a fleet of one.
- **Peers are trusted.** A forged or damaged message can make the average anything, so use a transport that checks who sent a packet and that it's intact.

## What's proved
- In any fleet, the value and weight that peers hold, plus what's in transit, add up exactly to their current readings and one unit of weight each. What's in transit on a link is its sender's total less its recipient's. This needs distinct names, and that anyone outside the fleet has been written off.
- Once a message has been received, neither it nor an earlier one from its sender changes anything, whatever else that peer does in the same run. A refused message changes nothing either. Any other that's later than the last one on record from its sender is accepted.
- However many messages were lost, one new one leaves nothing in transit on its link, whether `share_with` or `share_among` made it. (For a neighbor that's listed twice, that's its last one.) This needs that the sender hasn't written the recipient off or been told of a write-off by it, that it isn't still addressing another run of the recipient, and that the recipient has no later message on record in the sender's name, as it may after a restart that didn't raise `run`. The recipient gains exactly what was in transit and the new share, unless that message also ends a write-off or tells it of a restart.
- The newest message on a link carries exactly what's in transit there, however late it arrives and whatever the fleet has done since. This needs that the link has no write-off or restart still to get over, that the message doesn't tell of a write-off, that its sender hasn't meanwhile heard from a run of the recipient that's new to it, and that no message was forged and each restart raised `run`.
- A message tells of a write-off just if its sender had the recipient written off. A peer that accepts one counts nothing as sent to that neighbor or received from it, whichever runs the message is from and for.
- Once a peer has written another off, and the other has accepted any later message from it, their link holds no value or weight at either end. That lasts for as long as the first hears nothing from the other, whatever else happens in the fleet, unless one of the two restarts. If it's the other, it holds again once its new run accepts such a message. If it's the first, that takes a new write-off too. This needs that no message was forged, and that each restart raised `run`.
- After a write-off or a restart, what's counted as in transit includes any disagreement between two peers' accounts, which no one message delivers. That goes away again. In a fleet of any size, after any history of losses, repeats, reordering, write-offs, restarts and departures, two rounds of `share_with` leave the peers holding exactly what they contributed, and no account cancelled on a link that they used. A round is one new message each way on some links, including all that had anything in transit to begin with, each arriving before the next is sent. This needs that each restart raised `run`, that no message was forged, and that anyone outside the fleet has been written off. In such a history, no message is refused by the peer that it's for.
- `share_with` keeps half, to within a step, or everything if it has written the neighbor off or been told of a write-off by it. `share_among` returns a message for each neighbor, in order, and hands each an equal part, rounded toward zero, or nothing in those same two cases. The peer keeps the rest.
- A peer with too little weight is `:unreliable`. Any other gives its value divided by its weight, unless that's too large for an F64.
- An estimate is settled just when it's reliable, `settle_after` shares in a row have agreed, and it's still within `tolerance` of the level that they agreed on. A share agrees if it has positive weight, and both its average and the peer's new one are within `tolerance` of that level. The first share, and any that doesn't agree, makes the peer's average the level and starts the count again. A new write-off forgets both, and so does a message that tells of one, unless the last from its sender did too. Four kinds of share count neither way: an empty one, one of the peer's own, one in a message that tells of a write-off, and a sliver that's on the level but for rounding (it has under 2^-16 of a unit of weight, and moving its value and weight by 2^16 steps each could put it there). So whatever happens to a peer, it's never settled unless the last `settle_after` shares that count agree with one figure, and its estimate does too.
- A message reads back from its bytes as it was written.
- In the demo, a repeated or outdated message changes nothing in a `Server`, so it doesn't count as hearing from its sender.

The laws about several peers or calls are in [proved.stet](proved.stet), and those about a whole fleet's history are in [laws/](laws).

The proofs are about calls that return, and rely on the claims of the `big` and `bytes` packages. They take `big`'s division to an F64 as it comes. None says that an estimate is near the true average, even a settled one, or covers any more of the demo.

## What's only tested
- That estimates converge on the true average and settle: on rings, stars and meshes that lose a third of their messages, and after changed readings, restarts and write-offs.
- That the demo's servers notice a link that's down, in one direction or both, and settle on the average of those that they're still joined to, whichever routes in a ring of five are cut or mended, and whoever restarts.
- That a death doesn't bring back old readings in a ring of 20 of the demo's servers, and that they write off a dead one whose last packets keep turning up.
- That rounding doesn't unsettle peers that agree, however unevenly they share, with readings up to a trillion times the tolerance.
- That two rounds of `share_among` get over write-offs and restarts as those of `share_with` do, in a ring of six and in a mesh of three.
- That a peer that restarts with the same `run` is put right in the end, and that the demo's servers get over one that restarts with other neighbors.
- That the defaults are those above.
- That a packet is refused if it's cut short, has bytes added or is in the old format, and that the format of a packet stays the same.

## What's checked at run time
- That `tolerance` isn't negative, `settle_after` is at least 1, and `min_weight_percent` is from 1 to 100, wherever the compiler can't tell that of a caller's options.
- That a peer's counts of messages sent and of shares in a row stay within 2^56.
