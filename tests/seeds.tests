// Callers may have published what a seed gave them, so these histories must never change.
import histories { Model, Observation, Posterior, Rate, Sample }
import random
import ../support/models { machine_states, repairable }
import ../support/observations { at_some_time, day, entered, hint, saw, throughout }
import ../support/overlaps { open_model, overlapping_logbook }
import ../support/week { sample_of_week }

// The number of stays in all the histories, and the sum of their starts.
fn fingerprint(sample: Sample) -> (Int, Int) {
  stays = sample.histories.flat_map(history => history.stays)
  (stays.size, stays.sum(stay => stay.start.micros()))
}

test "sightings give the same histories from a seed as they always have" {
  model = Model(
    ["a", "b", "c"],
    [
      Rate { from: "a", to: "b", per: 30h },
      Rate { from: "b", to: "a", per: 48h },
      Rate { from: "b", to: "c", per: 20h },
      Rate { from: "c", to: "a", per: 24h },
    ],
  )

  posterior = Posterior(model, [
    Observation { at: day(2) + 1us, seen: :likelihoods([("a", 0.1), ("b", 0.7)]) },
    Observation { at: day(0), seen: :one_of(["a", "c"]) },
    Observation { at: day(4), seen: :nothing },
    saw("c", day(3)),
    Observation { at: day(3), seen: :one_of(["b", "c"]) },
  ])

  drawn = Sample(posterior, 3, 7).histories.map(history => {
    history.stays.map(stay => "{stay.state} {stay.start.micros()}").join(", ")
  })

  expect drawn == [
    "c 0, a 73339010236, b 148193918268, c 194110885898, a 198296544714, b 217813236798, "
      + "c 248241343037",
    "c 0, a 5430802944, b 41610160056, a 44028433385, b 55115229041, c 198864650540, "
      + "a 209515998735, b 234753932315, c 244783519503, a 310096675734, b 316799276677, "
      + "c 332536876660",
    "c 0, a 96087708615, b 149516808446, c 190589696195",
  ]
}

// Each window may be owed together with an entry, which is listed before it or after it.
test "stretches and entries give the same histories too, if no two windows overlap" {
  logbook: List<Observation> = [
    entered("worn", day(2) + 12h),
    at_some_time(["broken"], day(1), day(2)),
    at_some_time(["worn", "broken"], day(2), day(3)),
    entered("working", day(1) + 6h),
    throughout(["working", "worn"], day(2), day(3)),
    at_some_time(["broken"], day(0), day(1)),
    entered("worn", day(0) + 1us),
    entered("worn", day(0) + 1us),
  ]

  totals = [logbook, logbook.reversed()].map(notes => {
    fingerprint(Sample(Posterior(repairable(), notes), 200, 7)).1
  })

  expect totals == [91_815_077_618_947, 91_140_692_142_154]
}

test "overlapping notes give the same histories too, in either order" {
  logbook: List<Observation> = [
    saw("working", day(0)),
    at_some_time(["broken"], day(0), day(2)),
    at_some_time(["worn"], day(1), day(3)),
    at_some_time(["working"], day(1), day(2)),
  ]

  posterior = Posterior(repairable(), each(logbook, logbook.reversed()))
  expect fingerprint(Sample(posterior, 10, 1)) == (48, 4_902_500_424_098)
}

test "generated logbooks with many overlaps give the same histories too" {
  var rng = random.new(1), prints = List<(Int, Int)>()
  model = open_model()
  for seed in 0..100 {
    logbook = overlapping_logbook(edit rng)
    posterior = Posterior(model, rng.sample(logbook, logbook.size)) catch :impossible(_) {
      continue
    }

    prints.push(fingerprint(Sample(posterior, 10, seed)))
  }

  expect prints.size == 88
  expect prints.sum(each => each.0) == 14_772 and prints.sum(each => each.1) == 260_084
}

test "a series of revisions gives the same histories too" {
  first = sample_of_week(10, 1).revise(saw("worn", day(2)), 2)
  expect first.replaced == [0, 1, 3, 4, 5, 7, 8]

  second = first.sample.revise(hint(machine_states, [0.1, 0.7, 0.2], day(3)), 2)
  expect second.replaced == [4]
  expect fingerprint(second.sample) == (39, 5_593_732_774_964)
}

test "the rare pair of seeds that README.md warns of still share their histories" {
  (first, second) = (sample_of_week(10, 1), sample_of_week(10, 8_709_371_129_873_690_709))
  expect second.histories[..9] == first.histories[1..]
}
