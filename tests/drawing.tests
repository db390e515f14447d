// Histories that are drawn between sightings, against listings of every history and exact formulas.
import histories { Model, Observation, Posterior, Rate, Sample }
import random
import ../support/models { machine }
import ../support/observations { day, saw, year }
import ../support/odds { draw_many, expect_mean, expect_odds, is_plausible, path_of }
import ../support/rules { expect_sound }
import ../support/worlds { World }

fn expect_fair_draws(world: World, draws: Int, seed: Int, tick: Duration = 1us) {
  var rng = random.new(seed)
  posterior = Posterior(world.model(tick), world.observations(tick))
  expect_odds(draw_many(posterior, draws, edit rng), world.explanations(tick), tick)
}

test "in any small world, each history is drawn as often as it should be" (
  world: World,
  seed: Int,
) {
  if world.first_impossible() is none { expect_fair_draws(world, 500, seed) }
}

test "the odds hold up over many draws, with vague evidence at both ends and between" {
  world = World {
    jumps: [[0, 2, 1], [1, 0, 2], [1, 0, 0]],
    first: (0, :likelihoods([2, 1, 1])),
    rest: [(6, :anything_but(0)), (each(1, 4), :likelihoods([1, 0, 2]))],
  }

  expect_fair_draws(world, 50_000, 1)
}

test "the odds are those of unbroken time, whether a jump takes seconds or thousands of years" {
  world = World {
    jumps: [[0, 2, 1], [1, 0, 2], [1, 0, 0]],
    first: (0, :likelihoods([2, 1, 1])),
    rest: [(4, :anything_but(0)), (3, :likelihoods([1, 0, 2]))],
  }

  expect_fair_draws(world, 10_000, 1, tick: each(1s, 24h, 3 * year, 200 * year, 3_000 * year))
}

test "histories keep the rules when a small world's gaps are stretched" (
  world: World,
  stretch: u32,
) {
  tick = (Int(stretch) + 1) * 1us
  posterior = Posterior(world.model(tick), world.observations(tick)) catch :impossible(_) {
    // Longer gaps only give more room for jumps.
    expect world.first_impossible() is not none
    return
  }

  var rng = random.new(stretch)
  for _ in 0..20 { expect_sound(posterior.draw(edit rng), posterior) }
}

test "a state's totals are what you'd get by looking at every microsecond" (
  world: World,
  seed: Int,
) {
  if world.first_impossible() is not none { return }
  var rng = random.new(seed)
  history = Posterior(world.model(), world.observations()).draw(edit rng)
  path = path_of(history, 1us)
  for position, state in worlds.states {
    // The last moment ends the period, and so takes no time.
    expect history.time_in(state) == 1us * path[..path.size - 1].count(each => each == position)
    expect history.visits_to(state) == path.chunks_by(each => each).count(run => run[0] == position)
  }
}

test "a breakdown's time follows an exponential that's cut off at the sighting" {
  life = each(48h, 1_000 * year)
  model = Model(["working", "broken"], [Rate { from: "working", to: "broken", per: life }])
  posterior = Posterior(model, [saw("working", day(0)), saw("broken", day(0) + 2 * life)])
  mean = life.float_seconds() * (1.0 - 2.0 / (2.0).expm1())
  expect_mean(posterior, mean, history => history.stays[0].length().float_seconds())
}

test "a switch that ends as it began makes an even number of a Poisson's jumps" {
  model = Model(
    ["on", "off"],
    [
      Rate { from: "on", to: "off", times: 1.5, per: 24h },
      Rate { from: "off", to: "on", times: 1.5, per: 24h },
    ],
  )

  posterior = Posterior(model, [saw("on", day(0)), saw("on", day(1))])
  expect_mean(posterior, 1.5 * (1.5).tanh(), history => F64(history.stays.size - 1))
}

test "in a ring of nine states, starts are equally likely and the jumps are a Poisson's" {
  states = List.filled_by(9, position => "s{position}")
  rates =
    List.filled_by(9, from => Rate { from: states[from], to: states[(from + 1) % 9], per: 8h })
  unseen = [Observation { at: day(0), seen: :nothing }, Observation { at: day(1), seen: :nothing }]

  // These are drawn as a Sample, since it has its own way of making random numbers.
  var counts = Map<(Text, Int), Int>()
  for history in Sample(Posterior(Model(states, rates), unseen), 20_000, 1).histories {
    counts.increment((history.stays[0].state, history.stays.size - 1))
  }

  var poisson = (-3.0).exp()
  for jumps in 0..20 {
    for state in states {
      expect is_plausible(counts.get((state, jumps)) else 0, 20_000.0 * poisson / 9.0)
    }

    poisson *= 3.0 / F64(jumps + 1)
  }
}

test "only the ratios of likelihoods matter, however large or small they are" {
  scale = each(1e-300, 1.0, 1e300)
  heard = Observation {
    at: day(0),
    seen: :likelihoods([("working", scale), ("worn", 2.0 * scale)]),
  }

  // Three observations that each favor it by 2 to 1 make it 8 to 1.
  expect_mean(Posterior(machine(), [heard, heard, heard]), 8.0 / 9.0, history => {
    if history.stays[0].state == "worn" { 1.0 } else { 0.0 }
  })
}

test "one observation gives a history of one moment" {
  var rng = random.new(1)
  history = Posterior(machine(), [saw("worn", day(3))]).draw(edit rng)
  expect history.stays == [histories.Stay { state: "worn", start: day(3), end: day(3) }]
}

test "the unlikeliest evidence still gets sound histories" {
  first = Moment.epoch() - 1us * ((1 << 59) - 1)
  last = Moment.epoch() + 1us * ((1 << 59) - 1)
  posterior =
    Posterior(machine(), [saw("working", first), saw("working", last - 2us), saw("broken", last)])
  var rng = random.new(1)
  history = posterior.draw(edit rng)
  expect_sound(history, posterior)
  expect history.time_in("worn") == 1us
}

test "the odds recover after evidence that's too unlikely for a logarithm to be precise" {
  model = Model(
    ["spark", "out", "fire"],
    [Rate { from: "spark", to: "out", per: 2us }, Rate { from: "spark", to: "fire", per: 6us }],
  )

  // The spark outlasts 10^17 of its mean stays, and then ends as any other would.
  ended = Observation { at: day(1), seen: :likelihoods([("out", 0.5), ("fire", 1.0)]) }
  posterior = Posterior(model, [saw("spark", day(0) - 15_000 * year), saw("spark", day(0)), ended])
  expect_mean(posterior, 0.4, history => if history.stays[1].state == "fire" { 1.0 } else { 0.0 })
}

test "a fast state that's seldom visited doesn't slow down a long gap" {
  model = Model(
    ["up", "glitch"],
    [Rate { from: "up", to: "glitch", per: year }, Rate { from: "glitch", to: "up", per: 10us }],
  )

  // Stepping at the fastest rate would take 10^13 steps for each history.
  posterior = Posterior(model, [saw("up", day(0)), saw("up", day(0) + 3 * year)])
  expect_mean(posterior, 3.0, history => F64(history.stays.size / 2))
  expect_mean(posterior, 30.0, history => F64(history.stays.sum(stay => if stay.state == "up" {
    0
  } else {
    stay.length().micros()
  })))
}
