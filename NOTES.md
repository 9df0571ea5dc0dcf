# Notes

## Rules that must always hold
These hold for members as they do for peers, except that a leaver has no estimate and its links don't heal.

1. The value and weight that peers hold, plus what's in transit, add up exactly to what was contributed: each peer's latest reading, and one unit of weight each.
2. A repeated or outdated message changes nothing, whatever it says of a write-off.
3. A later message makes up for all the earlier ones that were lost, unless its sender has taken those back by a write-off.
4. A peer that holds too little weight says that it has no reliable estimate.
5. If readings hold still and messages keep getting through, every peer that holds enough weight comes to the true average, and settles, however unevenly peers share. A member is sure to count only if its neighbors hear from it within their patience. Settling needs a tolerance that's above 0, above a trillionth of the average, and not so tiny that rounding exceeds it: on an average of 0, 1e-25 may never settle, though 1e-18 did. A fleet of one has the true average, but never settles.
6. A peer never calls itself settled without hearing others agree, and stops when it hears one disagree.
7. A settled figure is never more than the tolerance outside the range of all the readings that the fleet has ever had. The ends of that range are rounded to F64s as the figure is, so a fleet whose readings are above 2^53 still settles.
8. A write-off by either end is enough. Once the end that hears nothing has written the other off, and one later message of its own has arrived, a link that's down in one direction holds none of the fleet's value or weight. When messages get through both ways again, the link heals within two rounds, with no other call, even if each end had written the other off.
9. A leaver keeps none of the fleet's value or weight. It holds exactly its own reading and one unit, whatever it hears. Once a member has accepted its farewell, their link holds nothing, whatever arrives later, until one of them restarts.
10. Leaving doesn't split a fleet. If a leaver's live neighbors all stay, and each accepts a farewell that names it, they're joined without the leaver, except that a farewell doesn't introduce a name that the member knows has left. However many leave together, and however they're linked, those who stay end up joined, if the leavers keep ticking and hearing, packets keep getting through, and no other limit in README.md applies.
11. A member sends nothing to a name that it has forgotten, until that name is its neighbor again. Forgetting leaves every other neighbor, its silence and its account as they were.

## Other rules
### Sharing and settling
- A neighbor that's listed twice in `share_among` gets two shares.
- A peer may list itself as a neighbor, and then has to receive that message like any other.
- The tolerance is taken as given, and is never widened, even if it's finer than an F64 can show.
- A share agrees if it has positive weight, and both its average and the peer's new one are within the tolerance of the peer's level. The first share, and any that doesn't agree, makes the peer's average the level and starts the count again.
- A new write-off clears the level and the count. So does a message that tells of one, unless the last from its sender did too.
- A share counts neither way if it's empty, is the peer's own, or comes with word of a write-off. Nor does a sliver that's on the level but for rounding: it has under 2^-16 of a unit of weight, and is off by at most 2^16 steps each of value and weight.
- The range that a peer knows of takes in just its own readings in this run, and the range that the sender knew of when it made each message that the peer has accepted.
- For settling, a share is all that one message newly hands over, so it includes those of the lost messages before it. It leaves out what the peer takes back or gives up when it hears of a restart or ends a write-off. A message that tells of a write-off, or that was meant for an earlier run of the peer, hands over nothing.

### Write-offs and restarts
- Writing off the same neighbor again changes nothing. So a forgotten name that's added again, and stays silent, doesn't unsettle the member a second time.
- A peer's weight can be negative for a while after a write-off or a restart. It then has no reliable estimate.
- A peer that restarts forgets its write-offs, and those that it was told of. So a link that's still down in one direction takes in shares again, until it's written off or the peer is told anew.
- A peer that restarts with the same run is ignored by each neighbor until it has sent more messages than it had when that neighbor last heard from it. If that run had said farewell, the neighbor has to forget it too.

### Leaving
- A leaver still gains and drops neighbors.
- Where neither of two leavers had heard the other's farewell when it left, their order depends on the turns that each had heard of and on a hash of their names.
- The first farewell from each run of a leaver unsettles a member, even if their account was already cancelled. So does the next one after the member has forgotten that leaver.
- That a member won't add a name that it knows has left splits a fleet only if the restarted name doesn't add the member either: because it thinks in turn that the member has left, or only got an earlier farewell that didn't yet name the member.
