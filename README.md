# histories
A machine was working on Monday and broken on Friday. What may have happened between? Give this package the states, the rates of jumping between them and some dated observations, which may be vague. It draws complete histories, each as often as the evidence makes it likely, and gives ranges for the time spent in each state and the number of visits.

Add it to a program with `stet add PATH/TO/THIS/FOLDER local/histories`, and then:

```stet
import local/histories { Model, Observation, Posterior, Rate, Sample }
import time

const day = 24h

fn main() {
  model = Model(["working", "worn", "broken"], [
    Rate { from: "working", to: "worn", per: 3 * day },  // Once in three days, on average.
    Rate { from: "worn", to: "working", per: 2 * day },
    Rate { from: "worn", to: "broken", times: 0.5, per: day },
  ])

  monday = time.Date { year: 2027, month: 1, day: 4 }.start_of_day()
  posterior = Posterior(model, [
    Observation { at: monday, seen: :certainly("working") },
    Observation { at: monday + 2 * day, seen: :likelihoods([("working", 0.1), ("worn", 0.7)]) },
    Observation { at: monday + 4 * day, seen: :certainly("broken") },
  ])

  sample = Sample(posterior, count: 1000, seed: 1)
  for stay in sample.histories[0].stays {
    Console.print("{stay.state} from {stay.start} to {stay.end}")
  }

  broken = sample.ranges_for("broken", percent: 90)
  Console.print("broken for {broken.time.low / 1h} to {broken.time.high / 1h} whole hours")
}
```

demo/main.stet draws the same week as timelines. Build it with `stet build demo/main.stet -o tmp/demo`, and run `tmp/demo`.

## Calls
| Call | What it does |
|-|-|
| `Model(states, rates)` | Checks a model, or fails with a `ModelError`. A jump is permitted only if it has a rate above 0. |
| `Posterior(model, observations)` | Weighs observations, given in any order, or fails with an `EvidenceError`. `:impossible(index)` gives the position in your list of the earliest one that no history can explain. |
| `posterior.draw(edit rng)` | Draws one `History`, with a `random.Rng` of yours. |
| `Sample(posterior, count, seed)` | Draws `count` independent `histories`, which has to be at least 1. The same seed gives the same ones. |
| `sample.ranges(percent)`, `sample.ranges_for(state, percent)` | Gives a `Range` of `time` and of `visits`, for every state or for one. A range has `min`, `low`, `median`, `high` and `max`, and at least `percent` of the histories lie from `low` to `high`. That's from 1 to 100, and 90 if it's left out. |
| `history.stays`, `state_at(moment)`, `time_in(state)`, `visits_to(state)` | Reads a history. Its first stay counts as a visit. A misspelled state fails with `UnknownState`. |

| What was `seen` | Meaning |
|-|-|
| `:certainly("worn")` | It was in this state. |
| `:one_of(["working", "worn"])` | It was in one of these. |
| `:likelihoods([("working", 0.1), ("worn", 0.7)])` | How likely each state was to produce what was seen. Only the ratios matter, and **a state that's left out is ruled out.** |
| `:nothing` | Nothing is known. Use it to make histories start earlier or end later. |

Histories run from the earliest observation to the latest. All states are equally likely to begin with, so to give other starting odds, add them as `:likelihoods` at the earliest time. A stay includes its start but not its end, apart from the last, which includes both.

## How it works, and its limits
The states at the observations, and at a few points between them, are drawn by forward filtering and backward sampling. Each stretch that has jumps is then halved until every jump has its time. No draw is rejected, so rare evidence and very uneven rates cost nothing extra.

- Times are whole microseconds, as a Moment's are, and a history jumps at most once in each. So a state has to last for more than a microsecond on average, and one that lasts for only a few is visibly rounded. Evidence that needs two jumps in one microsecond is impossible.
- A Duration holds about 36,000 years, and a Moment about 18,000 on each side of 1970. Stet's arithmetic stops at those limits, so a `per` or a date that has reached one is refused. Write a slower rate with a small `times`: 50 failures in a billion hours is `times: 50e-9, per: 1h`. For a jump that never happens, give no rate, since `per: forever` means about 31 years.
- Odds are kept as logarithms, so unlikely evidence never rounds to impossible. But the odds of each choice are only good to about the logarithm's size times 10^-16, which starts to show once a state has had to outlast 10^12 of its mean stays.
- A history holds every jump, at about 60 bytes each, and a `Sample` holds every history. So 1,000 histories of two jumps an hour for ten years take 10 GB. `posterior.draw` lets you keep one at a time.
- Making a `Model` takes time in proportion to the cube of its number of states, so make one and reuse it.

On the machine that it was written on, a model of 200 states took about 3 seconds to make, and one of 500 took about 40. A history of a million jumps, 100,000 short histories, and 10 histories through 50,000 observations each took under a second (test/large.stet).

## What's proved
These hold for any model, observations and seed, with a `count` of 1 or more and a `percent` from 1 to 100. Any other `count` or `percent` panics in the code that passes it.

**Each history that's drawn**
- Each jump goes to a different state, has a rate above 0, and comes later than the one before.
- At each observation's time, the history is in a state that the observation allows. For a certain observation, that's the state that was seen.
- The stays run from the earliest observation to the latest, without gaps or overlaps.
- `time_in` and `visits_to` are the total length and the number of a state's stays. Over all the states, the times add up to exactly the period, and the visits to the number of stays.

**Evidence**
- If an observation is reported as impossible, it's the first: some history of the model agrees with all those before it, and none agrees with it as well. So unlikely evidence is never called impossible.
- If evidence is accepted, some history agrees with all of it, and drawing one finishes without a panic.
- Observations are refused as malformed just when they are, by the rules in NOTES.md. So are a model's states and rates, which may also be refused as too fast.
- When input is refused as malformed, the state, rate or observation that's named does have that fault.

**Ranges,** of both time and visits
- They're of the sample's own histories, for the state that was asked for, and each of the five values is one that some history has.
- `min` and `max` are the extremes, and `median` is the middle value, or the lower of two.
- At least `percent` of the histories lie from `low` to `high`. Each end leaves out as many as it can, up to half of the remaining percentage.

Making a `Model`, a `Posterior` or a `Sample`, and asking for ranges, never panics either.

### Where the proofs stop
- They're about what's possible, and say nothing of how likely it is.
- Their histories jump at most once in a microsecond. Where they say that some history exists, it's written out as a state for each microsecond (timeline.stet), and may be too long to draw.
- They don't cover running out of memory, or of stack. Filling in jumps recurses at most 61 calls deep.

## What's only tested
- That histories are drawn with the right odds. They're compared with a listing of every history in small worlds, and with textbook formulas for unbroken time, where a jump takes from seconds to thousands of years. Other tests use likelihoods from 10^-300 to 10^300, and check that the odds recover after extremely unlikely evidence.
- That a seed repeats its histories, and that a sample's histories are drawn separately from each other and from another seed's.
- That the percentage is 90 if it's left out.
- Which states are too fast, and the wording of the messages. The proofs alone would let any model be refused as too fast.
