// Callers may have published what a seed gave them, so these histories must never change.
import histories { Model, Observation, Posterior, Rate, Sample }
import ../support/models { repairable }
import ../support/observations { at_some_time, day, entered, saw, throughout }

test "sightings give the same histories from a seed as they always have" {
  model = Model(
    ["a", "b", "c"],
    [
      Rate { from: "a", to: "b", per: 30h },
      Rate { from: "b", to: "a", per: 48h },
      Rate { from: "b", to: "c", per: 20h },
      Rate { from: "c", to: "a", per: 24h },
    ],
  )

  posterior = Posterior(model, [
    Observation { at: day(2) + 1us, seen: :likelihoods([("a", 0.1), ("b", 0.7)]) },
    Observation { at: day(0), seen: :one_of(["a", "c"]) },
    Observation { at: day(4), seen: :nothing },
    saw("c", day(3)),
    Observation { at: day(3), seen: :one_of(["b", "c"]) },
  ])

  drawn = Sample(posterior, 3, 7).histories.map(history => {
    history.stays.map(stay => "{stay.state} {stay.start.micros()}").join(", ")
  })

  expect drawn == [
    "c 0, a 73339010236, b 148193918268, c 194110885898, a 198296544714, b 217813236798, "
      + "c 248241343037",
    "c 0, a 5430802944, b 41610160056, a 44028433385, b 55115229041, c 198864650540, "
      + "a 209515998735, b 234753932315, c 244783519503, a 310096675734, b 316799276677, "
      + "c 332536876660",
    "c 0, a 96087708615, b 149516808446, c 190589696195",
  ]
}

// Each visit may be owed together with an entry, which is listed before it or after it.
test "stretches and entries give the same histories too, if no two visits overlap" {
  logbook: List<Observation> = [
    entered("worn", day(2) + 12h),
    at_some_time(["broken"], day(1), day(2)),
    at_some_time(["worn", "broken"], day(2), day(3)),
    entered("working", day(1) + 6h),
    throughout(["working", "worn"], day(2), day(3)),
    at_some_time(["broken"], day(0), day(1)),
    entered("worn", day(0) + 1us),
    entered("worn", day(0) + 1us),
  ]

  totals = [logbook, logbook.reversed()].map(notes => {
    histories = Sample(Posterior(repairable(), notes), 200, 7).histories
    histories.sum(history => history.stays.sum(stay => stay.start.micros()))
  })

  expect totals == [91_815_077_618_947, 91_140_692_142_154]
}
