// Runs inputs that are large in each way, checks what comes back, and prints how long each took.
import histories { Model, Observation, Posterior, Rate, Sample }

fn main() {
  timed("200 states, 100 histories", many_states)
  timed("50,000 observations, 10 histories", many_observations)
  timed("one history of a million jumps", many_jumps)
  timed("100,000 histories, with their ranges", many_histories)
}

fn timed<E>(title: Str, run: fn() fails E) {
  start = Clock.monotonic()
  run()
  Console.print("{title}: {(Clock.monotonic() - start).ms()} ms")
}

fn insist(is_true: Bool, what: Str) {
  if not is_true { panic("expected {what}") }
}

fn saw(state: Str, after: Duration) -> Observation {
  Observation { at: Moment.epoch() + after, seen: :certainly(state) }
}

fn switch(stay: Duration) -> Model {
  Model(
    ["on", "off"],
    [Rate { from: "on", to: "off", per: stay }, Rate { from: "off", to: "on", per: stay }],
  )
}

// A queue has to grow from empty to full in a day, one arrival at a time.
fn many_states() {
  states = List.filled_by(200, length => "{length}")
  var rates = List<Rate>()
  for length in 1..states.size {
    rates.push(Rate { from: states[length - 1], to: states[length], per: 1h })
    rates.push(Rate { from: states[length], to: states[length - 1], per: 1h })
  }

  sample = Sample(Posterior(Model(states, rates), [saw("0", 0s), saw("199", 24h)]), 100, 1)
  insist(sample.ranges().all(each => each.visits.min >= 1), "a visit to every length")
}

fn many_observations() {
  states = ["on", "off"]
  observations = List.filled_by(50_000, hour => saw(states[hour / 3 % 2], hour * 1h))
  for history in Sample(Posterior(switch(5h), observations), 10, 1).histories {
    for each in observations {
      insist(history.state_at(each.at) is some(state) and each.seen.allows(state), "agreement")
    }
  }
}

fn many_jumps() {
  sample = Sample(Posterior(switch(1s), [saw("on", 0s), saw("off", 1_000_000 * 1s)]), 1, 1)

  // The standard deviation is 1,000.
  insist((sample.histories[0].stays.size - 1_000_000).abs() < 4_000, "about a million stays")
}

fn many_histories() {
  sample = Sample(Posterior(switch(24h), [saw("on", 0s), saw("off", 96h)]), 100_000, 1)
  insist((sample.ranges_for("on").time.median - 48h).abs() < 30m, "an even share, by symmetry")
}
