# A map of the package
README.md is for its users, and NOTES.md has the rules that it has to keep. This page is for whoever changes it.

## The code
histories.stet lists what callers can use. A call goes through these steps:

1. **A `Model` makes a ladder** (model.stet, engine/span.stet). A **span** holds the chances of getting from each state to each other in a fixed time. A **ladder** is the spans of 1, 2, 4, 8 … microseconds, so any gap is a sum of a few. Each chance is a **weight**, which is kept as a logarithm (engine/weight.stet).
2. **A `Posterior` checks the observations, and splits their period into legs** (posterior.stet, observation.stet, leg.stet). Within a **leg**, the observations ask the same of every jump. With only sightings, there's just one.
3. **Each leg gets a stage** (stage.stet). A **situation** is a state together with the debts that are still owed. A **stage** is a leg, its situations, and a ladder that takes those as its states. situation.stet finds them, ordering.stet puts them in order, and ladders.stet shares a ladder among the stages that are alike.
4. **Filtering goes forward through the stages, and leaves waypoints** (filter.stet). A **waypoint** is a moment, its stage, and a weight for each situation. There's one after each span, observation and change of leg. A `Posterior` keeps the list.
5. **Drawing goes back through the waypoints** (drawing.stet), and picks a situation at each. Then it halves each span that has jumps, down the ladder, until each has its microsecond. That gives a `History` (history.stet).
6. **A `Sample` draws many histories** (sample.stet). revision.stet revises it, and ranges.stet works out its ranges.

These words are about evidence:
- A **stretch** is a `:throughout` or an `:at_some_time`, and an **entry** is an `:entered`.
- A **window** is an `:at_some_time`. A **visit** is always one of a history's stays.
- A **debt** is a window or an entry, which is owed from its start until the visit or the jump that it calls for.

Two more kinds of history exist only in claims and proofs, and are never built:
- A **timeline** is a state for each microsecond of a period (timeline.stet). Claims use it to say that some history exists, even one that's too long to hold.
- A **course** is a state for every Moment, with no ends (proofs/course.stet). The proofs follow a course along the waypoints, and carry what they find over to histories and timelines.

A seed's histories have to stay as they are. They depend on the order of the situations, on the waypoints, on the order of the options in each draw, and on how a revision mixes its seeds. tests/seeds.tests and ordering.tests pin them.

## The checks
| Where | What goes there | How it's run |
|-|-|-|
| In the code | Claims, with the spec functions that they use at the end of each file | `stet prove` |
| proofs/ | Lemmas for those claims. Stet itself writes proofs/found/ | `stet prove` |
| NAME.tests, beside NAME.stet | Tests of that module, which can use its private names | `stet test` |
| tests/ | Tests of the whole package, which see only what a caller does, with a file for each subject | `stet test` |
| test/ | Scripts, for what only a built program shows: time, memory, large inputs and releasing. Stet requires this folder's name | `stet test --scripts` |
| slow/ | Scripts that are too slow for the gate | By hand, as each one says |
| support/ | What several checks share: models, observations, slow models, meters and the program that checks memory. Scripts can use only its .stet files | By the others |

The gate is .ci/run. Keep each spec function and slow model apart from the code that it checks, even where they look alike, as `still_owed` and `unsettled` do. Otherwise one slip would change both.
