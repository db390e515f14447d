# Reviews

## 2027-01-08, at bb93fa0
One bug, in time and memory. No wrong history, odds, range or refusal was found.

### Bug: repeated "at some time" notes cost six times as much if they're listed in another order
**Input.** The model is a queue of 100 states, "0" to "99", where each jumps to each neighbor once an hour. It's `queue(100)` in test/large.stet. On each of six days there are three `:at_some_time` notes, from that midnight to the next: one for "0", one for "50" and one for "99". There's no other evidence. Make a `Posterior` of these 18 notes, and draw 10 histories.

**Right answer.** It should cost about the same however each day's three notes are ordered. It's the same evidence, and the same combination every day. README.md says that observations can be in any order, that the work is done "once for each different combination of stretches that are open together", and that "a combination that comes up again is reused". For 100 states with three open, it gives 70 seconds and 220 MB.

**What it did.**

| Each day's notes are listed | Time, in two runs | Peak memory |
|-|-|-|
| as 0, 50, 99 every day | 37 and 38 seconds | 230 MB |
| in a different one of the six orders each day | 220 and 277 seconds | 1,299 MB |

It's quicker to see with `queue(30)` and the states "0", "15" and "29". There the two lists take 1.3 and 5 seconds, and 20 and 113 MB.

It compounds when the notes start at different times. With 30 states and 60 days, start each day's three notes at 00:00, 01:00 and 02:00, in a random order of states, and end them all at midnight. Listed by date, they take 8 seconds and 183 MB. The same list, shuffled, takes 33 seconds and 687 MB.

### For the owner to decide
README.md or NOTES.md gives the first four as deliberate. Each was tried, and could still hurt a user. "The machine" is the ticket's, with its 10,000 histories.
1. **A note just outside the period loses all the costing.** `:nothing` one microsecond after day 4 replaces all of the machine's histories. So does an entry at day 0. A late note is often about a later day, so this may be the usual case.
2. **So can likelihoods that hardly change the odds.** An alarm an hour after day 0, with 0.9 for broken and 0.05 for the other two, replaces 9,451 of them. Yet only 23 of the revised histories are broken at that moment. This is the second open question in NOTES.md.
3. **An earlier note changes the odds, even if it says nothing.** In README.md's example of a death, revising with `:nothing` a day earlier takes the severe share from 75% to 29%, with no warning from the call.
4. **`per: forever` is accepted, and means once in 31 years.** Over ten years, 27% of histories make a jump that was meant never to happen.
5. **Some memory goes beyond what README.md tells a user to expect.** Five million jumps peaked at 80 bytes each with the states "on" and "off", and at 110 with names of about 35 letters, where it says about 60. It gives no memory for `:throughout`: with 100 states, 100 one-second stretches that each leave out another state took 457 MB.

### What was tried
- A separate program that added the package as README.md says. README.md's three examples build and run.
- 3,000 random logbooks, against exact 200-digit matrix arithmetic that shares no code with the package. They had 1 to 5 states, all seven kinds of evidence, many ties and near ties, and periods from microseconds to thousands of years. Each that was accepted got up to four more notes, mostly with the sample's own seed, which made 4,800 revisions. The 1,600 refusals, the histories, the replaced positions and the ranges all matched. So did 33,000 shares, of whole samples and of new histories alone. The one that was furthest off came right with 40 times the histories.
- The first and last dates, the extreme seeds, likelihoods from 5e-324 to 1.7e308, empty lists, empty and look-alike state names, and a `count` or `percent` of 0.
- The odds after outlasting 10^14 mean stays, which were still within half a percentage point.
- 200 states with 2,000 sightings, which took 15 seconds to weigh and 12 to revise.

## 2027-01-08, a second review, at 74b421b
Two bugs: one stops a user from shipping, and one costs time. No wrong history, odds or range was found. The bug above is still open.

### Bug: a program that adds the package and makes a `Posterior` can't be released
**Input.** Run `stet new app tool`, and in it `stet add PATH/TO/THIS/FOLDER local/histories`, as README.md says. Remove the starter's rules.stet and tests, put README.md's first example in src/main.stet, and run `stet release`. This program is enough too:

```stet
import local/histories { Model, Observation, Posterior }
fn main() {
  posterior = Posterior(Model(["on"], []), [Observation { at: Moment.epoch(), seen: :nothing }])
  Console.print("{posterior.start()}")
}
```

**Right answer.** It should write out/main. SPEC.md asks for "a package that other programs import", and `stet release` is how a Stet program is shipped. The caller has no claims or `must` lines of its own.

**What it did.** After about a minute it built nothing, and exited with 1, on every try:

```
release: FAILED: 3 claims aren't proved (deps/local.histories/filter.stet:28, deps/local.histories/proofs/stage.stet:89, deps/local.histories/proofs/timelines.stet:137).
```

For stage.stet it says that it couldn't prove `state.size <= 1 << 48` in `still_owed`. For the other two, it's that `:observed(index)` "fits its new type" in `have_weighed`.

- The caller's `stet prove` fails on the same three, with or without `--thorough`. So does the release of another package that makes a `Posterior`.
- The caller's `stet check`, `stet build` and `stet prove deps` pass, and so does `stet release` in this folder. That's why the gate and the last review didn't see it. The toolchain may share the blame, as it proves the same claims in one place and not in the other.
- It came with stretches and entries. With the same toolchain, the example is released with the package at f1865f0, and isn't at 5706322.
- A program that only makes a `Model` is released. So is the example, if the package's sources are copied into its src/ and imported by path, which is a way round for now.

### Bug: with many states, `ranges()` takes far longer than drawing the histories
**Input.** The model is `queue(500)` from test/large.stet. It's certainly "100" at the start, and certainly "101" four hours later. Draw 100,000 histories with seed 1, which have 854,548 stays in all, and call `sample.ranges()`.

**Right answer.** About a second. A caller's own loop over the stays, with a sort for each state, gave the same ranges for all 500 states in 0.85 seconds. README.md gives times for both 500 states and 100,000 histories, and warns of no cost for ranges.

**What it did.** Drawing took 1.5 seconds, and `ranges()` took 35. With states named like "queue_length_100", it took 53, on a busier machine. With `queue(200)` and a million histories, drawing took 18 seconds and `ranges()` took 82.

### For the owner to decide
"The machine" is the ticket's, with its 10,000 histories.
1. **Two samples that are revised with one seed share their new histories.** Draw the machine with seeds 1 and 7, and revise each with "certainly worn at day 2" and seed 2. They then have the very same history at 4,314 positions. Each has the right odds, but someone who pools or compares batches counts those twice, and README.md says "any seed will do, even one that you've used already".
2. **A small model can be slow, and memory adds up over the combinations.** Take `queue(20)`, and on each day of a year a note that it was in some random state at some time in the next three days. The `Posterior` took 107 seconds and 3.2 GB, against 2 seconds and 73 MB if the notes go round the same three states. With `queue(100)`, 100 such notes of a day each, which never overlap, took 65 seconds and 1.1 GB. README.md gives the time for each combination, but says that small models "are quick", and not that the memory is all held at once.
3. **README.md gives no cost for sightings of a large model, or for their memory.** 50,000 hourly ones of `queue(200)` took 80 seconds and 1.5 GB. For the machine, a year of readings a minute apart, with one revision, peaked at 1.5 GB.
4. **The same note twice isn't always harmless.** Likelihoods count again, as if they were a second reading: 0.1 for working and 0.7 for worn at day 2 leaves 18% working, and 3% if it's repeated. README.md doesn't say so. The fourth copy of an "at some time" is refused, as documented, and the revision then names the first copy, which it had accepted.

### What was tried
- Shipping a caller, as above. A caller's `stet run` and `stet build` gave the same jump times from a seed, and so did 16 tasks that drew from one `Posterior` and revised one `Sample` together.
- The odds of whole histories, against a plain simulation that throws away those that disagree. That was 237 random logbooks of 2 to 5 states, with likelihoods and both kinds of stretch, and 585 revisions that reused the sample's seed. The 2,819 distributions of time, visits, and first, last, longest and shortest stay differed only as chance allows. Neighboring histories weren't correlated.
- The promise that a seed keeps its histories, with 1,500 random logbooks against the package before revisions. Half had only sightings, and were also run against it before stretches. The same ones were refused, every history matched, and drawing is as quick as it was.
- Long logbooks, dense models and large samples, for time and memory, which gave the figures above.
