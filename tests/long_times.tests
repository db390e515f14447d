// A Duration holds about 36,000 years, and a Moment about 18,000 on each side of 1970. A caller's
// arithmetic stops at those limits without a word, so the package may be handed the wrong time.
import histories { Model, Observation, Posterior, Rate, Sample, Stay }
import ../support/observations { day, saw, year }
import ../support/odds { expect_percent }

fn years_from_1970(years: Int) -> Moment { Moment.epoch() + years * year }

fn climate() -> Model {
  Model(
    ["warm", "cold"],
    [
      Rate { from: "warm", to: "cold", per: 10_000 * year },
      Rate { from: "cold", to: "warm", per: 10_000 * year },
    ],
  )
}

test "a rate in each billion hours is refused, since a Duration can't hold them" {
  rate = Rate { from: "working", to: "broken", times: 1000.0, per: 1_000_000_000 * 1h }
  expect Model(["working", "broken"], [rate]) fails :per_too_long(0)
}

test "a rate of once per `forever` is a real one, of once in about 31 years" {
  model = Model(["a", "b"], [Rate { from: "a", to: "b", per: forever }])
  expect model.permits("a", "b")

  observations = [saw("a", day(0)), Observation { at: day(3_650), seen: :nothing }]
  drawn = Sample(Posterior(model, observations), 10_000, 1).histories
  expect_percent(drawn.count(history => history.stays.size == 2), drawn.size, 27.0)
}

test "dates that are too early for a Moment aren't mistaken for one moment" {
  observations = [
    saw("warm", day(0)),
    saw("warm", years_from_1970(-30_000)),
    saw("cold", years_from_1970(-20_000)),
  ]

  expect Posterior(climate(), observations) fails :date_too_far(1)
}

// Some histories of a part that fails once in a million hours, however that's written.
fn lives(times: F64, per: Duration) -> List<List<Stay>> {
  model = Model(["working", "broken"], [Rate { from: "working", to: "broken", times, per }])
  posterior = Posterior(model, [saw("working", day(0)), saw("broken", years_from_1970(300))])
  Sample(posterior, 10, 1).histories.map(history => history.stays)
}

test "a rate gives the same histories in any unit of time, unless that's too long and is refused" {
  hours = each(1..=9) * Int(10).pow(each(0..=15))
  drawn = lives(F64(hours) / 1e6, hours * 1h) catch :per_too_long(0) {
    expect hours > 36_000 * 365 * 24
    return
  }

  expect drawn == lives(1.0, 1_000_000h)
}

test "histories run between the dates that were meant, unless one is too far off and is refused" (
  first: i16,
  gap: u16,
) {
  last = Int(first) + gap + 1
  observations = [saw("warm", years_from_1970(first)), saw("cold", years_from_1970(last))]
  posterior = Posterior(climate(), observations) catch :date_too_far(_) {
    expect first < -18_000 or last > 18_000
    return
  }

  history = Sample(posterior, 1, 1).histories[0]
  expect history.start().micros() == year.micros() * first
  expect history.end().micros() == year.micros() * last
}
