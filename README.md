# histories
A machine was working on Monday and broken on Friday. What may have happened between? Give this package the states, the rates of jumping between them and some dated observations, which may be vague. It draws complete histories, each as often as the evidence makes it likely, and gives ranges for the time spent in each state and the number of visits.

## Drawing histories
Make a program, and add the package to it:

```sh
stet new week tool empty
cd week
stet add PATH/TO/THIS/FOLDER local/histories
```

A `Model` holds the states and rates, a `Posterior` weighs the observations, and a `Sample` draws the histories. Put this in src/main.stet:

```stet
import time
import local/histories { Model, Observation, Posterior, Rate, Sample }

const day = 24h

fn main() {
  model = Model(
    ["working", "worn", "broken"],
    [
      Rate { from: "working", to: "worn", per: 3 * day },  // Once in three days, on average.
      Rate { from: "worn", to: "working", per: 2 * day },
      Rate { from: "worn", to: "broken", times: 0.5, per: day },
    ],
  )

  monday = time.Date { year: 2027, month: 1, day: 4 }.start_of_day()
  posterior = Posterior(model, [
    Observation { at: monday, seen: :certainly("working") },
    Observation { at: monday + 2 * day, seen: :likelihoods([("working", 0.1), ("worn", 0.7)]) },
    Observation { at: monday + 4 * day, seen: :certainly("broken") },
  ])

  sample = Sample(posterior, count: 1000, seed: 1)
  for stay in sample.histories[0].stays {
    Console.print("{stay.state} from {stay.start} to {stay.end}")
  }

  broken = sample.ranges_for("broken", percent: 90)
  Console.print("broken for {broken.time.low / 1h} to {broken.time.high / 1h} whole hours")
}
```

`stet run` then prints the first of the 1,000 histories, and how long the machine was broken in the middle 90% of them:

```text
working from 2027-01-04T00:00:00.000Z to 2027-01-05T17:35:18.589763Z
worn from 2027-01-05T17:35:18.589763Z to 2027-01-06T00:26:01.683458Z
broken from 2027-01-06T00:26:01.683458Z to 2027-01-08T00:00:00.000Z
broken for 3 to 46 whole hours
```

demo/main.stet draws the same week as a chart. In this package's folder, build it with `stet build demo/main.stet -o tmp/demo`, and run `tmp/demo`.

### A logbook
Observations can also be about a stretch of time, or an entry into a state at an exact moment. They go in the same list as any others, and a stretch starts at its `at`. Add these lines to the program above, at the end of `main`:

```stet
  broke_at = monday + 4 * day + 14h + 5m
  logbook = Posterior(model, [
    Observation { at: monday, seen: :certainly("working") },
    // It ran without a breakdown until 14:05 on Friday, and broke just then.
    Observation { at: monday, seen: :throughout(["working", "worn"], until: broke_at) },
    Observation { at: broke_at, seen: :entered("broken") },
    // It was worn at some time on Tuesday.
    Observation { at: monday + day, seen: :at_some_time(["worn"], until: monday + 2 * day) },
  ])

  worn = Sample(logbook, count: 1000, seed: 1).ranges_for("worn")
  Console.print("logbook: worn for {worn.time.low / 1h} to {worn.time.high / 1h} whole hours")
```

They print:

```text
logbook: worn for 16 to 96 whole hours
```

### A late note
If a note turns up after you've drawn a sample, revise the sample. Where it can, that keeps a history unchanged and at its position, so you only have to look again at the ones that were replaced. Add these lines at the end of `main` too, with or without the logbook's:

```stet
  late = Observation { at: monday + 3 * day, seen: :certainly("worn") }
  revision = sample.revise(late, seed: 2)
  Console.print("{revision.replaced.size} histories were replaced")
  for position in revision.replaced.first_items(2) {
    hours = revision.sample.histories[position].time_in("broken") / 1h
    Console.print("history {position} is new, and broken for {hours} whole hours")
  }
```

They print:

```text
709 histories were replaced
history 0 is new, and broken for 23 whole hours
history 1 is new, and broken for 6 whole hours
```

The new histories are drawn from all the evidence, and the revised sample has the same odds as a fresh one. It can be revised in turn, and the original is left as it was. Any seed will do, even one that you've used already. Samples that were drawn with different seeds, or revised with different ones earlier, get independent new histories, so you can revise several batches with one seed and still pool them.

A history that agrees with the note is kept, with two exceptions:
- **A note that lengthens the period replaces every history,** even if it says `:nothing`, since none of them covers the new period. An entry at the very start does that too, by a microsecond. If you expect such notes, draw the sample with `:nothing` at the latest time that you'll need, and at the earliest, though an earlier start changes the odds (see Observations).
- **`:likelihoods` replace some of the histories in the less likely states,** or those would be too common. With 0.1 for working and 0.7 for worn, all the worn ones are kept, and one in seven of the working ones. The comparison is with the likeliest state that all the evidence leaves possible at that moment.

## Calls
| Call | What it does |
|-|-|
| `Model(states, rates)` | Checks a model, or fails with a `ModelError`. A jump is permitted only if it has a rate above 0. |
| `model.permits(from, to)` | Says whether the jump from one state to another is permitted. It's false if either isn't one of the model's states. |
| `Posterior(model, observations)` | Weighs observations, given in any order, or fails with an `EvidenceError`. `:impossible(index)` gives the position in your list of the first one that no history can explain, together with all those before it. For that, a `:throughout` is dated at its start and an `:at_some_time` at its end, and ties go by position. |
| `posterior.start()`, `posterior.end()` | Gives the Moment at which every history starts, or ends. |
| `posterior.draw(edit rng)` | Draws one `History`, with a `random.Rng` of yours. |
| `Sample(posterior, count, seed)` | Draws `count` independent `histories`, which has to be at least 1. The same seed gives the same ones, and keeps them from one version of the package to the next. |
| `sample.revise(observation, seed)` | Adds an observation at the end of the sample's list, and gives a `Revision`, which has a `sample` of the same size and the positions that were `replaced`, in rising order. It fails as a `Posterior` of that longer list would. The same sample, observation and seed give the same revision. |
| `sample.ranges(percent)`, `sample.ranges_for(state, percent)` | Gives a `Range` of `time` and of `visits`, for every state or for one. A range has `min`, `low`, `median`, `high` and `max`, and at least `percent` of the histories lie from `low` to `high`. That's from 1 to 100, and 90 if it's left out. |
| `history.stays`, `stay.length()` | Gives a history's stays, in order. Each has a `state`, a `start` and an `end`, and its length is the Duration between those. |
| `history.start()`, `history.end()` | Gives the Moment at which a history starts, or ends. |
| `history.state_at(moment)` | Gives the state at a moment, or none if that's outside the history's period. |
| `history.time_in(state)`, `history.visits_to(state)` | Gives the total length of a state's stays, or their number. The first stay counts as a visit. A misspelled state fails with `UnknownState`, as it does in `ranges_for`. |

## Observations
An `Observation` has a Moment, `at`, and says what was `seen`.

| What was `seen` | Meaning |
|-|-|
| `:certainly("worn")` | It was in this state. |
| `:one_of(["working", "worn"])` | It was in one of these. |
| `:likelihoods([("working", 0.1), ("worn", 0.7)])` | How likely each state was to produce what was seen. Only the ratios matter, and **a state that's left out is ruled out.** |
| `:nothing` | Nothing is known. Use it to make histories start earlier or end later. |
| `:throughout(["working", "worn"], until: end)` | It was in these states for the whole stretch, though it may have jumped among them. |
| `:at_some_time(["worn"], until: end)` | It was in one of these for at least one moment of the stretch. Being there at the start counts, and one visit can satisfy several. At most three of these stretches may include any one moment, or they're refused as `:too_many_open`. |
| `:entered("broken")` | It jumped into this state, from another, at exactly that moment. A history's first stay isn't a jump. |

**Likelihoods that are given twice count as two readings,** whether they're in one list or the second comes in a revision. So 0.1 for working and 0.7 for worn favors worn by 7 to 1, and giving it again makes that 49 to 1.

A `:throughout` and an `:at_some_time` are stretches. A stretch includes its start but not its end, so "working throughout, until 14:05" agrees with "entered worn at 14:05". One that doesn't end later than it starts is refused as `:ends_too_soon`.

Histories run from the earliest time that any observation gives to the latest. That period counts both ends of each stretch, and the microsecond before an entry. A stay includes its start but not its end, apart from the last, which includes both.

All states are equally likely at the period's start, so to give other starting odds, add them as `:likelihoods` at that time. It follows that **an earlier start changes the later odds,** even if its observation says `:nothing`. Say that a mild case dies once a day, and a severe one 3 times. Given only the moment of death, 75% of histories are severe. Start them a day earlier, and 29% are, since a severe case seldom lasts that long.

## How it works
The package draws the states at the observations, and at a few points between them, by forward filtering and backward sampling. It then halves each gap that has jumps until every jump has its time. During a `:throughout`, it drops the jumps out of those states. During an `:at_some_time`, each state has two copies, for whether or not the visit is still owed. No draw is rejected, so rare evidence and very uneven rates cost nothing extra. MAP.md is a guide to the code and its checks.

## Limits
- Times are whole microseconds, as a Moment's are, and a history jumps at most once in each. So a state has to last for more than a microsecond on average, and one that lasts for only a few is visibly rounded. Evidence that needs two jumps in one microsecond is impossible.
- Seeds that differ by a small multiple of 8,709,371,129,873,690,708, modulo 2^64, draw the same histories at other positions. So count your seeds or pick them at random. Don't spread them out by multiplying by 0x9E3779B97F4A7C15, since every fourth would then be that far apart.
- A Duration holds about 36,000 years, and a Moment about 18,000 on each side of 1970. Stet's arithmetic stops at those limits, so a `per` or a date that has reached one is refused. Write a slower rate with a small `times`: 50 failures in a billion hours is `times: 50e-9, per: 1h`. For a jump that never happens, give no rate, since `per: forever` means about 31 years.
- Odds are kept as logarithms, so unlikely evidence never rounds to impossible. But the odds of each choice are only good to about the logarithm's size times 10^-16, which starts to show once a state has had to outlast 10^12 of its mean stays.

## Time and memory
Nothing is refused for its size, so estimate the cost of a large job before you run it. The times here are from the machine that the package was written on.

**A `Model`** takes time in proportion to the cube of its number of states, so make one and reuse it. One of 200 states takes about 3 seconds, and one of 500 about 40.

**A `Posterior`** holds all its work for as long as you keep it, and two things add up. Each different time in the logbook has a dozen or more lists of odds, even for a plain sighting. And each different combination of stretches that are open together needs tables of its own, which is much like making another `Model`:
- A `:throughout` takes at most as long as the model did, and less if it leaves out many states.
- Each `:at_some_time` that's open doubles the states, so it takes up to 8 times as long, and up to 4 times the memory. So large models suit few overlaps. With three open, 200 states would take about ten minutes.
- An entry adds little, since its tables only concern one microsecond.

A combination that comes up again is reused, if it has the same states and the same visits may still be owed. It makes no difference what their dates are, which of them started first, or where they are in your list. But **even a small model is costly if its combinations are all different.**

**A `Sample`** holds every history, and a history holds every jump. A jump takes about 60 bytes if the states have short names. Long names take more, and with 35 letters it's about 90 bytes. So even with short names, 1,000 histories of two jumps an hour for ten years take 10 GB. `posterior.draw` lets you keep one at a time. With two states, a million jumps or 100,000 short histories take under a second to draw.

**A revision** weighs all the evidence again, so it takes about as long as making a `Posterior` and drawing the new histories. While it runs, it needs a `Posterior`'s memory again, so first let go of yours, which a `Sample` doesn't need. It holds its own copy of the histories that it keeps.

**Ranges** are cheap, since `ranges` reads each history once, however many states there are. For 100,000 histories of 500 states, it takes a tenth of a second.

### A rule of thumb
Call the **size** the number of states, doubled for each `:at_some_time` that's open at that point, and for an entry. So 20 states with three open have a size of 160. Then add up these rows, and the memory of the jumps that you keep.

| For each | Memory | Time, more roughly |
|-|-|-|
| Different combination of stretches that are open together, even of just one | 400 bytes × size² | 70 ns × size³ |
| Different time in the logbook. Count an entry twice, and also a time when a stretch starts or ends | 150 bytes × size, plus 1,500 | 25 ns × size² |
| `Model` | 400 bytes × states² | 3 seconds for 200 states, and 8 times that for twice as many |

If you can't tell which combinations will come up again, count each time that the open stretches change, which errs on the high side. The rule is usually within a factor of two of the peak. Here it is for a queue, whose states are its lengths:

| Logbook | By the rule | Measured |
|-|-|-|
| 20 states, and on each day of a year, a random length at some time in the next three days | 365 × 400 × 160² = 3.7 GB | 2.8 GB and 56 seconds |
| 100 states, and 100 `:at_some_time` notes, each for another length and another day | 100 × 400 × 200² = 1.6 GB | 1.8 GB and 72 seconds |
| 200 states, and 50,000 hourly sightings | 50,000 × (150 × 200 + 1,500) = 1.6 GB | 1.4 GB and 55 seconds |
| 5 states, and the same five `:at_some_time` notes in turn, one a day for 20,000 days | 40,000 × (150 × 10 + 1,500) = 120 MB | 160 MB and 0.3 seconds |

## What's proved
Stet's prover checks these rules for every input, where a test tries only some. They hold for any model, observations and seed, with a `count` of 1 or more and a `percent` from 1 to 100. Any other `count` or `percent` panics in the code that passes it.

**Each history that's drawn**
- Each jump goes to a different state, has a rate above 0, and comes later than the one before.
- At each observation's time, the history is in a state that the observation allows. For a certain observation, that's the state that was seen.
- It's in a `:throughout`'s states at every moment of its stretch, and in an `:at_some_time`'s at one moment or more. At an entry's moment it's in that state, and a microsecond earlier it's in another.
- The stays run from the period's start to its end, without gaps or overlaps.
- `time_in` and `visits_to` are the total length and the number of a state's stays. Over all the states, the times add up to exactly the period, and the visits to the number of stays.

**Evidence**
- Evidence that some history can explain is never called impossible, however unlikely it is.
- An observation that's reported as impossible is the first, in the order given under Calls. Some history agrees with all those before it, but none of those histories agrees with it too. An earlier stretch counts in full, even if it ends later.
- If evidence is accepted, some history agrees with all of it, and drawing one finishes without a panic.
- Models and observations that NOTES.md calls malformed are always refused, and no others are refused as malformed. A well-formed model may still be refused as too fast.
- When input is refused as malformed, the state, rate or observation that's named does have that fault. For `:too_many_open`, it's the first that does, by start and then by position.

**A revision**
- It has as many histories as the original, and each whose position isn't reported as replaced is exactly the one that was there. The reported positions are all in the sample, and in rising order.
- Every history, kept or new, follows the rules above for a drawn history, and so agrees with the new observation and all the earlier ones. That's so after any number of revisions.
- A history is replaced if it disagrees with the new observation, or doesn't cover its times. All the others are kept, unless the observation gives likelihoods.
- A revision is accepted or refused by the rules above for evidence, with the new observation at the end of the list.

**Ranges,** of both time and visits
- They're of the sample's own histories, for the state that was asked for, and each of the five values is one that some history has.
- `min` and `max` are the extremes, and `median` is the middle value, or the lower of two.
- At least `percent` of the histories lie from `low` to `high`. Each end leaves out as many as it can, up to half of the rest. So at 90, at most 5% lie below `low`, and at most 5% above `high`.

**None of these panics:** making a `Model`, a `Posterior` or a `Sample`, revising a sample, or asking for ranges.

### Where the proofs stop
- They're about what's possible, and say nothing of how likely it is.
- They only count histories that jump at most once in a microsecond, so evidence that needs faster jumps is impossible.
- They don't cover how long a call takes, or running out of memory or stack. Evidence can be accepted though its histories have too many jumps to hold. Filling in jumps recurses at most 61 calls deep.

## What's only tested
Tests check the following on some inputs, and no proof covers them:
- That histories are drawn with the right odds. They're compared with a listing of every history in small worlds, and with textbook formulas for unbroken time, where a jump takes from seconds to thousands of years. Other tests use likelihoods from 10^-300 to 10^300, and check that the odds recover after extremely unlikely evidence.
- That the odds are right with stretches and entries. They're compared with a listing of every history in small logbooks, and with exact shares and means for logbooks of a few days.
- That a revised sample has the right odds, as do its new histories alone, even if a seed is reused. They're compared with a listing of every history in small logbooks, and with exact shares.
- Which histories likelihoods keep, of those that they allow. The proofs alone would let them keep all, or none.
- That a seed repeats its revision, and that samples with different seeds in their past are revised independently.
- Which observation is named, if several have faults of their own.
- That a seed repeats its histories, and keeps them from one version to the next. Those of some seeds and revisions are written out in the tests. Only early versions differ, in their revisions and where `:at_some_time` notes overlap.
- That a sample's histories are drawn separately from each other and from another seed's, apart from the rare pairs of seeds under Limits.
- That the order of the observations hardly changes the cost, that ranges are quick for many states, and the rule of thumb for memory. The largest cases are in slow/, which the gate doesn't run.
- That the examples above print what's shown, and that a program or a package that adds this one can be released (test/release.sh). A release proves some of these claims again, which takes about a minute the first time.
- That the percentage is 90 if it's left out.
- Which states are too fast, and the wording of the messages. The proofs alone would let any model be refused as too fast.
