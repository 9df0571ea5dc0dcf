# Notes

## Open questions about the spec
- **What if no F64 is within the tolerance of the readings?** Above 2^53, rounding alone can put a figure outside their range, so rules 5 and 16 could clash. The ends of the range are rounded as the figure is, and such a fleet settles.
- **How little weight is too little?** The caller chooses, as a fraction of the weight that a peer starts with.
- **What is a reading?** A whole number, in a unit that the caller chooses, since sums of floats aren't exact.
- **What if a peer dies?** The spec doesn't say, but its neighbors would pour weight into it until nobody had an estimate. So a caller can write off a silent neighbor. A member does that when its patience runs out, and with a bare peer, deciding when is the caller's job.
- **What if a peer restarts?** The package saves nothing. It starts again under the same name with a higher run number, and its neighbors cancel their accounts with the old run. A restarted member knows only the neighbors that it's given and those that send to it.

## Rules that must always hold
1. The value and weight that peers hold, plus what's in transit, add up exactly to what was contributed: each peer's latest reading, and one unit of weight each.
2. A repeated or outdated message changes nothing, whatever it says of a write-off.
3. A later message makes up for all the earlier ones that were lost, unless its sender has taken those back by a write-off.
4. A peer that holds too little weight says that it has no reliable estimate.
5. If readings hold still and messages keep getting through, every peer that holds enough weight comes to the true average, and settles, however unevenly peers share. A member is sure to count only if its neighbors hear from it within their patience. Settling needs a tolerance that's above 0 and above a trillionth of the average. A fleet of one has the true average, but never settles.
6. A peer never calls itself settled without hearing others agree, and stops when it hears one disagree.
7. A write-off by either end is enough. Once the end that hears nothing has written the other off, and one later message of its own has arrived, a link that's down in one direction holds none of the fleet's value or weight.
8. When messages get through both ways again, a link heals within two rounds, with no other call, even if each end had written the other off.
9. Rules 1 to 8 hold for members as they do for peers, except that a leaver has no estimate and its links don't heal.
10. A member that has left holds exactly its own reading and one unit of weight, whatever it hears.
11. Once a member has accepted a farewell, its link with the leaver holds no value or weight, whatever arrives later, until one of them restarts.
12. A departure doesn't split the fleet. If a leaver's live neighbors all stay, and each accepts a farewell that names it, they're joined without the leaver. The one exception is that a farewell doesn't introduce a name that the member knows has left.
13. A member sends nothing to a name that it has forgotten, until that name is its neighbor again.
14. Forgetting one name leaves every other neighbor, its silence and its account as they were.
15. Leaving together never splits a fleet, however many leave and however they're linked, if the leavers keep ticking and hearing, packets keep getting through, and no other limit in README.md applies.
16. A settled figure is never more than the tolerance outside the range of all the readings that the fleet has ever had.

## Other rules
- Links that work in only one direction may split a fleet. Such a link carries nothing once it's written off, even if everyone can still reach everyone the other way round.
- Settled is a local sign: the peer's estimate has held still, and the shares that arrive have agreed with it, for several messages in a row. It takes no bound on the fleet's size, so in a long, thin fleet a settled estimate can be far off.
- A peer goes by the range that it knows of: its own readings in this run, and the range in each message that it has accepted. That never narrows. A figure that's more than the tolerance outside it is given as unsettled, and is otherwise unaltered, as is the count of shares that agree.
- Neighbors don't clear their totals, so a write-off or a restart undoes a link's whole history. That brings back readings from long ago if weight has been flowing round the fleet, as it does when peers call `share_with` for each neighbor in turn. Among members, it takes a link that missed some of their shares: one that was made later, or was cancelled for a while.
- The tolerance is taken as given, and is never widened, even if it's finer than an F64 can show.
- A share is rounded toward zero, and the sender keeps the remainder.
- A neighbor that's listed twice in `share_among` gets two shares. One whose account is cancelled gets none, and its part stays with the sender.
- A peer may list itself as a neighbor, and then has to receive that message like any other. Its own shares count neither for settling nor against it.
- The first share that a peer receives, and each that disagrees, sets the level that later ones have to agree with. One that has no positive weight disagrees, unless it's empty or a sliver that's on the level but for rounding.
- For settling, a share is all that one message newly hands over, so it includes those of the lost messages before it. It leaves out what the peer takes back or gives up when it hears of a restart or ends a write-off. A message that tells of a write-off, or that was meant for an earlier run of the peer, hands over nothing.
- A new write-off makes the peer unsettled, and so does learning that a neighbor has written it off, even if the other of those had already cancelled their account. Writing off the same neighbor again changes nothing, and further messages that tell of a write-off count neither way, even from a new run.
- Any message that's accepted ends the peer's own write-off of its sender. Whether the sender has written the peer off goes by its newest message alone, whichever run of the peer that was meant for.
- A peer that restarts forgets its write-offs, and those that it was told of. So a link that's still down in one direction takes in shares again, until it's written off or the peer is told anew.
- A peer's weight can be negative for a while after a write-off or a restart. It then has no reliable estimate.
- A peer that restarts with the same run is ignored by each neighbor until it has sent more messages than it had when that neighbor last heard from it.
- A member's tick counts one more tick of silence for each neighbor, writes off those that have been silent for longer than the patience, and shares among them all. The first tick of its run has the same packets, but hands nothing over. The sender of any accepted packet but a farewell is a neighbor, with no silence.
- Adding itself, a present neighbor or a name that it knows has left changes nothing in a member, whether the caller or a farewell does the adding. That's a limit by the owner's decision, since the caller can forget the name and add it. It splits a fleet only if the restarted name doesn't add the member either: because it thinks in turn that the member has left, or only got an earlier farewell that didn't yet name the member.
- A leaver's tick has a farewell for each neighbor, silent or live, which names the live ones in order. It counts no silence, but still gains and drops neighbors.
- A member that accepts a farewell drops the leaver, and sends it nothing more until it accepts an ordinary packet from a higher run, or forgets the leaver and it's a neighbor again. If the farewell names the member, it adds the names on either side of its own, with the last next to the first.
- Leavers take turns. One that accepts a farewell from a leaver whose turn is later doesn't drop it, but lists and names it as a live neighbor from then on. A member's turn is after that of every leaver whose farewell it had accepted when it left. Otherwise the order depends on a hash of their names.
- The first farewell from each run of a leaver unsettles a member, even if their account was already cancelled. Later ones count neither way, unless the member has forgotten the leaver since the last.
- Leaving is final for a run, so an ordinary packet from a run that has said farewell is outdated, however high its sequence. Once the leaver is forgotten, it's like any other name that restarts with the same run.
- A member refuses a packet that's from its own name. It's never its own neighbor, so it could never write that account off.
- A member forgets a name only when it's told to, and tells nobody. A forgotten neighbor isn't listed, gets no packets, and isn't counted when the member splits what it holds.
- Forgetting a live neighbor cancels their account at once and unsettles the member, even if the account was already cancelled. Forgetting a silent one, or a name that it knows has left, changes neither what it holds nor its estimate.
- A forgotten name is a stranger again: the caller or a farewell can add it, or it can join by sending a packet. A write-off of it stands until it's heard from, so if it's added it gets packets but no shares, and if it stays silent, the member isn't unsettled a second time.
- A member keeps its record of the last packet from a forgotten name, by the owner's decision. So that name's old packets are still outdated, and a new server that takes the name needs a higher run, as a restart does.
- Forgetting itself or a stranger changes nothing in a member, and nor does any forgetting once it has left.
