# Reviews

## 2027-01-09, at 9e847ca
I added the package to a separate project, and ran the README's example and the demo. These all gave the right answer:
- 3,000 random histories of 2 to 9 members, with uneven ticks, lost, repeated and late packets, deaths, restarts, departures, adding and forgetting. No packet was refused, and each group then settled on its own average.
- The largest and smallest readings and runs, and names that are empty, aren't ASCII or have 70,000 bytes.
- A link in a ring that failed 3,000 times, one way or both, followed by new readings and a death. Nobody settled on an old reading.
- 20,000 members with about 8 neighbors each, losing 30% of their packets. All were settled on the average after 50 ticks.

Below, in a tick every member ticks and then all the packets arrive. Runs are 1 and options are the defaults, unless they're given.

### Bugs
1. **Members settle on a figure that's far outside the range of every reading they've ever had.**
   - Input: m0 to m9 all list each other. r0 lists m0, and each of r1 to r19 lists the one before it. All read 100. Run 10,000 ticks, so that all are settled on 100. Call `set_reading(10)` on all 30, and run 6 ticks. Nothing is lost.
   - Right answer: `:unsettled`, or settled on something from 10 to 100. README.md warns that a thin fleet "can settle anywhere in the range of the readings", and only says of an *unsettled* estimate that it can overshoot that range. A caller that trusts it acts on a negative load.
   - What it did: r6 to r12 gave `:settled(-60.0)`, and r9 kept that until tick 10. With 20 members in place of m0 to m9, it was `:settled(-245.0)`.
   - It can last, and doesn't need a row. Take two sites of 200, joined by one link, with a tolerance of 0.5. Each member names 8 at random in one site, and 2 in the other. After 8,000 ticks and the same change, up to 179 members at once were settled below zero, as low as -93, and some still were 2,700 ticks later.
2. **A tiny tolerance never settles when the average is 0** (minor, since few would choose one).
   - Input: three members in a ring read -1, 1 and 0, with a tolerance of 1e-25, and lose 30% of their packets.
   - Right answer: all settle. Rule 5 in NOTES.md only asks for a tolerance above 0 and above a trillionth of the average.
   - What it did: after 3,000 ticks two were still `:unsettled`, on about 1e-19 and -1e-19. With 1e-18 all three settled.

### For the owner to decide
These follow from the ticket, README.md or NOTES.md, but could hurt a user.
- **Should a new server be able to reuse a forgotten name with any run?** In a ring of five, one died after 2,000 ticks and was forgotten. The others read 10, and a new server took its name with run 1 and a reading of 60. If the dead one's run was 2, the new one never got in. If it was 1, that took about 2,000 ticks. Meanwhile the four were settled on 10 and not 20, and nobody got a refusal, since nobody sends to a forgotten name. The ticket says that it can join "as any newcomer does". This is the first question in NOTES.md.
- **Should a member that ticks slowly be left out for good?** A ring of six reads 10, and a seventh, which lists one of them, reads 80. If it ticks once to their 20, all settle on 20. At once to their 30, with no packet lost, the six settle on 10 and its reading never counts. That's the patience at work, but rules 5 and 9 promise the true average "however unevenly peers share", and README.md doesn't say that members need similar timers.
- **Should a server that everyone joined through be safe to retire?** 200 members name only a seed that reads 50. The first 100 by name read 10, and the rest 90. When the seed leaves, they're put in one ring in order of name. 100 ticks later, 84 were settled more than 1 away from 50, and as far off as 90. A leaver's work also grows with the square of its neighbors: with 10,000, one tick made 1.4 GB of farewells in 3 s, against 0.8 MB before it left.
- **Should a newcomer to a dense fleet get an estimate?** One that names a single member of a full mesh of 250 gets 0.8% of a unit of weight, and so stays `:unreliable` though nothing is lost. With a mesh of 150 it settles. README.md says to give each member a few neighbors, but not that one with far fewer than the rest goes without.
