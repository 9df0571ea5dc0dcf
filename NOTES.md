# Notes

## Open questions about the spec
- **What if a link fails in one direction for good?** Today only one end writes it off, so the fleet can settle on a wrong average and then runs out of weight. A message could say that its recipient is written off, so that both ends cancel the account. That changes the packet's format, and a link would take a round longer to heal.
- **How little weight is too little?** The caller chooses, as a fraction of the weight that a peer starts with.
- **What is a reading?** A whole number, in a unit that the caller chooses, since sums of floats aren't exact.
- **What if a peer dies?** The spec doesn't say, but its neighbors would pour weight into it until nobody had an estimate. So a caller can write off a silent neighbor. Deciding when is the caller's job.
- **What if a peer restarts?** Nothing is saved. It starts again under the same name with a higher run number, and its neighbors cancel their accounts with the old run.

## Rules that must always hold
1. The value and weight that peers hold, plus what's in transit, add up exactly to what was contributed: each peer's latest reading, and one unit of weight each.
2. A repeated or outdated message changes nothing.
3. A later message makes up for all the earlier ones that were lost.
4. A peer that holds too little weight says that it has no reliable estimate.
5. If readings hold still and messages keep getting through, every peer that holds enough weight comes to the true average, and settles, however unevenly peers share. That needs a tolerance that's above 0 and above a trillionth of the average. A fleet of one has the true average, but never settles.
6. A peer never calls itself settled without hearing others agree, and stops when it hears one disagree.

## Other rules
- Settled is a local sign: the peer's estimate has held still, and the shares that arrive have agreed with it, for several messages in a row. It takes no bound on the fleet's size, so in a long, thin fleet a settled estimate can be far off.
- Neighbors don't clear their totals, so a write-off or a restart undoes a link's whole history.
- The tolerance is taken as given, and is never widened, even if it's finer than an F64 can show.
- A share is rounded toward zero, and the sender keeps the remainder.
- A neighbor that's listed twice in `share_among` gets two shares. One that's written off gets none, and its part stays with the sender.
- A peer may list itself as a neighbor, and then has to receive that message like any other. Its own shares count neither for settling nor against it.
- The first share that a peer receives, and each that disagrees, sets the level that later ones have to agree with. One that has no positive weight disagrees, unless it's empty or a sliver that's on the level but for rounding.
- For settling, a share is all that one message newly hands over, so it includes those of the lost messages before it. It leaves out what the peer takes back or gives up when it hears of a restart or ends a write-off. A message that was meant for an earlier run of the peer hands over nothing.
- A new write-off makes the peer unsettled. Writing off the same neighbor again changes nothing.
- A peer's weight can be negative for a while after a write-off or a restart. It then has no reliable estimate.
- A peer that restarts with the same run is ignored by each neighbor until it has sent more messages than it had when that neighbor last heard from it.
