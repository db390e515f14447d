// A Duration holds about 36,000 years, and a Moment about 18,000 on each side of 1970. A caller's
// arithmetic stops at those limits without a word, so the package may be handed the wrong time.
import histories { Model, Posterior, Rate }
import ./machine { day, saw }

const year = 365 * 24h

fn years_from_1970(years: Int) -> Moment { Moment.epoch() + years * year }

fn climate() -> Model {
  Model(
    ["warm", "cold"],
    [
      Rate { from: "warm", to: "cold", per: 10_000 * year },
      Rate { from: "cold", to: "warm", per: 10_000 * year },
    ],
  )
}

test "a rate in each billion hours is refused, since a Duration can't hold them" {
  rate = Rate { from: "working", to: "broken", times: 1000.0, per: 1_000_000_000 * 1h }
  expect Model(["working", "broken"], [rate]) fails _
}

test "dates that are too early for a Moment aren't mistaken for one moment" {
  observations = [
    saw("warm", day(0)),
    saw("warm", years_from_1970(-30_000)),
    saw("cold", years_from_1970(-20_000)),
  ]

  _ = Posterior(climate(), observations) catch e { expect e is not :impossible(_) }
}
