# Reviews

## 2027-01-09, at 9e847ca
I added the package to a separate project, and ran the README's example and the demo. These all gave the right answer:
- 3,000 random histories of 2 to 9 members, with uneven ticks, lost, repeated and late packets, deaths, restarts, departures, adding and forgetting. No packet was refused, and each group then settled on its own average.
- The largest and smallest readings and runs, and names that are empty, aren't ASCII or have 70,000 bytes.
- A link in a ring that failed 3,000 times, one way or both, followed by new readings and a death. Nobody settled on an old reading.
- 20,000 members with about 8 neighbors each, losing 30% of their packets. All were settled on the average after 50 ticks.

Below, in a tick every member ticks and then all the packets arrive. Runs are 1 and options are the defaults, unless they're given.

### Bugs
1. **Members settle on a figure that's far outside the range of every reading they've ever had.**
   - Input: m0 to m9 all list each other. r0 lists m0, and each of r1 to r19 lists the one before it. All read 100. Run 10,000 ticks, so that all are settled on 100. Call `set_reading(10)` on all 30, and run 6 ticks. Nothing is lost.
   - Right answer: `:unsettled`, or settled on something from 10 to 100. README.md warns that a thin fleet "can settle anywhere in the range of the readings", and only says of an *unsettled* estimate that it can overshoot that range. A caller that trusts it acts on a negative load.
   - What it did: r6 to r12 gave `:settled(-60.0)`, and r9 kept that until tick 10. With 20 members in place of m0 to m9, it was `:settled(-245.0)`.
   - It can last, and doesn't need a row. Take two sites of 200, joined by one link, with a tolerance of 0.5. Each member names 8 at random in one site, and 2 in the other. After 8,000 ticks and the same change, up to 179 members at once were settled below zero, as low as -93, and some still were 2,700 ticks later.
2. **A tiny tolerance never settles when the average is 0** (minor, since few would choose one).
   - Input: three members in a ring read -1, 1 and 0, with a tolerance of 1e-25, and lose 30% of their packets.
   - Right answer: all settle. Rule 5 in NOTES.md only asks for a tolerance above 0 and above a trillionth of the average.
   - What it did: after 3,000 ticks two were still `:unsettled`, on about 1e-19 and -1e-19. With 1e-18 all three settled.

### For the owner to decide
These follow from the ticket, README.md or NOTES.md, but could hurt a user.
- **Should a new server be able to reuse a forgotten name with any run?** In a ring of five, one died after 2,000 ticks and was forgotten. The others read 10, and a new server took its name with run 1 and a reading of 60. If the dead one's run was 2, the new one never got in. If it was 1, that took about 2,000 ticks. Meanwhile the four were settled on 10 and not 20, and nobody got a refusal, since nobody sends to a forgotten name. The ticket says that it can join "as any newcomer does". This is the first question in NOTES.md.
- **Should a member that ticks slowly be left out for good?** A ring of six reads 10, and a seventh, which lists one of them, reads 80. If it ticks once to their 20, all settle on 20. At once to their 30, with no packet lost, the six settle on 10 and its reading never counts. That's the patience at work, but rules 5 and 9 promise the true average "however unevenly peers share", and README.md doesn't say that members need similar timers.
- **Should a server that everyone joined through be safe to retire?** 200 members name only a seed that reads 50. The first 100 by name read 10, and the rest 90. When the seed leaves, they're put in one ring in order of name. 100 ticks later, 84 were settled more than 1 away from 50, and as far off as 90. A leaver's work also grows with the square of its neighbors: with 10,000, one tick made 1.4 GB of farewells in 3 s, against 0.8 MB before it left.
- **Should a newcomer to a dense fleet get an estimate?** One that names a single member of a full mesh of 250 gets 0.8% of a unit of weight, and so stays `:unreliable` though nothing is lost. With a mesh of 150 it settles. README.md says to give each member a few neighbors, but not that one with far fewer than the rest goes without.

## 2027-01-09, at 5109c54
I called the package from a separate project, and looked where the review above didn't: whether those who stay are still joined after many leave, what old accounts hold, readings that never hold still, and links with a delay. Ticks, runs and options are as above. These all gave the right answer:
- 21,000 random fleets of 6 to 100, where half or more left, together or in turn, with and without loss. Those who stayed were always joined. Bug 1 shows when they're newcomers to a dense fleet.
- A fleet of 100 in which every member left and was replaced ten times, under the same name or a new one. It settled after each round, and lists of neighbors didn't keep growing.
- 12,000 ticks of constant write-offs and healing, with a patience of 1 to 5 and up to 60% loss, and with 20 and 90%. Packets stayed small, and all settled on the average once the loss stopped.
- Two million packets and farewells with bytes changed, added or removed. Nothing panicked.

### Bugs
1. **Members that leave together can split the fleet for good, though they keep ticking and no packet is lost.**
   - Input: b, c, d, f, g and h read 50, and all list each other. a lists c and x lists a, and both read 10. e lists g and y lists e, and both read 90. After 200 ticks all ten are settled on 50. Call `leave` on the first six, and run 1,000 ticks with all ten ticking and hearing.
   - Right answer: a, x, e and y are joined, and settle on 50. Rule 12 in NOTES.md says that a departure doesn't split the fleet. Its exception, for a name that's known to have left, "splits a fleet only if the restarted name doesn't add the member either", and nobody restarted here. README.md says only to keep such leavers ticking for longer.
   - What it did: a and x listed only each other and gave `:settled(10.0)`. So did e and y, with `:settled(90.0)`. Nothing was refused, and nobody was silent. With a tick between one departure and the next, all four settled on 50.
   - That's what happens when old servers are retired in favor of new ones. With names in random order, a mesh of 10 and 3 newcomers that each named one of them split in 56 trials of 200. It doesn't need a full mesh: 20 that each named 4 at random, with 2 newcomers and 30% loss, split in 8 of 200.
2. **Among members, a death, restart or departure brings back readings from long ago, if links were named by only one end.**
   - Input: m000 to m019 each list just the next, and m019 lists m000. All read 1,000. Run 200 ticks, call `set_reading(10)` on all, and run 10,000 more, so that all are settled on 10. Then m010 dies. Nothing else is lost.
   - Right answer: every estimate stays at 10, which is all that anyone has read for 10,000 ticks. It does if each starts by listing both of its neighbors. README.md calls it tested "that a death doesn't bring back old readings in a ring of 20 members", and it and NOTES.md only warn of this for bare peers.
   - What it did: unsettled estimates ran from -198 to 157, and some were still more than 0.1 off 780 ticks later. Waiting 100,000 ticks before the death made no difference. If m010 restarted instead, they ran from -584 to 280, and if it left, from -980 to 340. With a tolerance of 0.5, members were *settled* on 4.0 to 16.7 after the death.
   - It shows in the fleet that README.md advises, too. With 200 members that each named 8 at random, and a tolerance of 0.5, one departure gave unsettled estimates from -211 to 122, which took 8 ticks to clear.

### For the owner to decide
- **Should restarts be able to split a fleet?** In the ticket's row, fir leaves, so elm and oak are introduced. Later both restart in the same tick, with run 2 and the neighbors that they first had. Ash and elm then settle on 15, and oak and yew on 70, in place of 42.5. With a tick between the restarts, all is well. README.md says "Nothing needs saving", and doesn't have this under "What can still split a fleet".
- **Should dead names that aren't forgotten take away the others' estimates?** A seed and four members that name it keep running, while 1,000 others join through the seed and die. The four are then `:unreliable` until the seed forgets the dead. With 500 they settle. README.md says only that not forgetting "slows settling".
- **How far above the jitter does the tolerance have to be?** README.md says to "set it above their jitter". In a ring of 20 whose readings were drawn from 95 to 105 on each tick, with a tolerance of 11, members were settled 92% of the time. With 30% loss that was 34%, and with packets that took 3 ticks it was under 1%. With 10 ticks, even a tolerance of 50 gave only 10%.
- **Should it matter when the caller asks for the estimate?** In a full mesh of 101 that ticks in step, everyone is settled just before `tick` and `:unreliable` just after it, until packets arrive. So a timer that ticks and then reads never gets a figure. A mesh of 100 is fine.
