# Reviews

## 2027-01-08, at bb93fa0
One bug, in time and memory. No wrong history, odds, range or refusal was found.

### Bug: repeated "at some time" notes cost six times as much if they're listed in another order
**Input.** The model is a queue of 100 states, "0" to "99", where each jumps to each neighbor once an hour. It's `queue(100)` in test/large.stet. On each of six days there are three `:at_some_time` notes, from that midnight to the next: one for "0", one for "50" and one for "99". There's no other evidence. Make a `Posterior` of these 18 notes, and draw 10 histories.

**Right answer.** It should cost about the same however each day's three notes are ordered. It's the same evidence, and the same combination every day. README.md says that observations can be in any order, that the work is done "once for each different combination of stretches that are open together", and that "a combination that comes up again is reused". For 100 states with three open, it gives 70 seconds and 220 MB.

**What it did.**

| Each day's notes are listed | Time, in two runs | Peak memory |
|-|-|-|
| as 0, 50, 99 every day | 37 and 38 seconds | 230 MB |
| in a different one of the six orders each day | 220 and 277 seconds | 1,299 MB |

It's quicker to see with `queue(30)` and the states "0", "15" and "29". There the two lists take 1.3 and 5 seconds, and 20 and 113 MB.

It compounds when the notes start at different times. With 30 states and 60 days, start each day's three notes at 00:00, 01:00 and 02:00, in a random order of states, and end them all at midnight. Listed by date, they take 8 seconds and 183 MB. The same list, shuffled, takes 33 seconds and 687 MB.

### For the owner to decide
README.md or NOTES.md gives the first four as deliberate. Each was tried, and could still hurt a user. "The machine" is the ticket's, with its 10,000 histories.
1. **A note just outside the period loses all the costing.** `:nothing` one microsecond after day 4 replaces all of the machine's histories. So does an entry at day 0. A late note is often about a later day, so this may be the usual case.
2. **So can likelihoods that hardly change the odds.** An alarm an hour after day 0, with 0.9 for broken and 0.05 for the other two, replaces 9,451 of them. Yet only 23 of the revised histories are broken at that moment. This is the second open question in NOTES.md.
3. **An earlier note changes the odds, even if it says nothing.** In README.md's example of a death, revising with `:nothing` a day earlier takes the severe share from 75% to 29%, with no warning from the call.
4. **`per: forever` is accepted, and means once in 31 years.** Over ten years, 27% of histories make a jump that was meant never to happen.
5. **Some memory goes beyond what README.md tells a user to expect.** Five million jumps peaked at 80 bytes each with the states "on" and "off", and at 110 with names of about 35 letters, where it says about 60. It gives no memory for `:throughout`: with 100 states, 100 one-second stretches that each leave out another state took 457 MB.

### What was tried
- A separate program that added the package as README.md says. README.md's three examples build and run.
- 3,000 random logbooks, against exact 200-digit matrix arithmetic that shares no code with the package. They had 1 to 5 states, all seven kinds of evidence, many ties and near ties, and periods from microseconds to thousands of years. Each that was accepted got up to four more notes, mostly with the sample's own seed, which made 4,800 revisions. The 1,600 refusals, the histories, the replaced positions and the ranges all matched. So did 33,000 shares, of whole samples and of new histories alone. The one that was furthest off came right with 40 times the histories.
- The first and last dates, the extreme seeds, likelihoods from 5e-324 to 1.7e308, empty lists, empty and look-alike state names, and a `count` or `percent` of 0.
- The odds after outlasting 10^14 mean stays, which were still within half a percentage point.
- 200 states with 2,000 sightings, which took 15 seconds to weigh and 12 to revise.
