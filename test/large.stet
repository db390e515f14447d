// Runs inputs that are large in each way, checks what comes back, and prints how long each took.
import histories { Model, Observation, Posterior, Rate, Sample }
import ./inputs/queues { insist, queue, saw, visited }

fn main() {
  timed("200 states, 100 histories", many_states)
  timed("50,000 observations, 10 histories", many_observations)
  timed("one history of a million jumps", many_jumps)
  timed("100,000 histories, with their ranges", many_histories)
  timed("a year with a visit each day, 100 histories", unlikely_year)
  timed("50,000 stretches and entries, 10 histories", long_logbook)
  timed("100,000 notes of one stretch and one entry", repeated_notes)
  timed("30 states with three visits open, 100 histories", open_visits)
  timed("100,000 histories, revised by a hint", revise_many_histories)
  timed("50,000 observations, 10 histories, revised", revise_many_observations)
  timed("one history of a million jumps, revised", revise_many_jumps)
  timed("100 histories, revised 1,000 times", many_revisions)
}

fn timed<E>(title: Str, run: fn() fails E) {
  start = Clock.monotonic()
  run()
  Console.print("{title}: {(Clock.monotonic() - start).ms()} ms")
}

fn throughout(states: List<Text>, start: Duration, end: Duration) -> Observation {
  Observation { at: Moment.epoch() + start, seen: :throughout(states, Moment.epoch() + end) }
}

fn entered(state: Str, after: Duration) -> Observation {
  Observation { at: Moment.epoch() + after, seen: :entered(state) }
}

fn switch(stay: Duration) -> Model {
  Model(
    ["on", "off"],
    [Rate { from: "on", to: "off", per: stay }, Rate { from: "off", to: "on", per: stay }],
  )
}

// A queue has to grow from empty to full in a day, one arrival at a time.
fn many_states() {
  sample = Sample(Posterior(queue(200), [saw("0", 0s), saw("199", 24h)]), 100, 1)
  insist(sample.ranges().all(each => each.visits.min >= 1), "a visit to every length")
}

fn many_observations() {
  states = ["on", "off"]
  observations = List.filled_by(50_000, hour => saw(states[hour / 3 % 2], hour * 1h))
  for history in Sample(Posterior(switch(5h), observations), 10, 1).histories {
    for each in observations {
      insist(history.state_at(each.at) is some(state) and each.seen.allows(state), "agreement")
    }
  }
}

fn many_jumps() {
  sample = Sample(Posterior(switch(1s), [saw("on", 0s), saw("off", 1_000_000 * 1s)]), 1, 1)

  // The standard deviation is 1,000.
  insist((sample.histories[0].stays.size - 1_000_000).abs() < 4_000, "about a million stays")
}

fn many_histories() {
  sample = Sample(Posterior(switch(24h), [saw("on", 0s), saw("off", 96h)]), 100_000, 1)
  insist((sample.ranges_for("on").time.median - 48h).abs() < 30m, "an even share, by symmetry")
}

fn unlikely_year() {
  start = Clock.monotonic()
  model = Model(
    ["working", "worn", "broken"],
    [
      Rate { from: "working", to: "worn", per: 72h },
      Rate { from: "worn", to: "working", per: 48h },
      Rate { from: "worn", to: "broken", per: 48h },
      Rate { from: "broken", to: "working", per: 24h },
    ],
  )

  logbook = [saw("working", 0s), throughout(["working", "worn"], 0s, 365 * 24h)]
    + List.filled_by(365, day => visited("worn", day * 24h, (day + 1) * 24h))
  sample = Sample(Posterior(model, logbook), 100, 1)
  insist(Clock.monotonic() - start < 10s, "100 histories within 10 seconds")
  for history in sample.histories {
    insist(history.time_in("broken") == 0s, "no breakdown")
    worn = history.stays.filter(stay => stay.state == "worn")
    for day in 0..365 {
      midnight = Moment.epoch() + day * 24h
      insist(worn.any(stay => stay.start < midnight + 24h and midnight < stay.end), "daily wear")
    }
  }
}

// Every three hours the switch comes on, stays on for an hour, and is then off at some time.
fn long_logbook() {
  logbook = List.filled_by(50_000, note => {
    start = note / 3 * 3h
    match note % 3 {
      0 => entered("on", start)
      1 => throughout(["on"], start, start + 1h)
      else => visited("off", start + 30m, start + 2h)
    }
  })

  for history in Sample(Posterior(switch(5h), logbook), 10, 1).histories {
    insist(history.visits_to("on") > 50_000 / 3, "a visit for each entry")
  }
}

fn repeated_notes() {
  logbook =
    List.filled(50_000, throughout(["on"], 0s, 1h)) + List.filled(50_000, entered("off", 1h))
  insist(Sample(Posterior(switch(5h), logbook), 1, 1).histories[0].stays.size == 2, "one jump")
}

fn open_visits() {
  lengths = ["0", "12", "29"]
  logbook = [saw("5", 0s)] + lengths.map(length => visited(length, 0s, 24h))
  sample = Sample(Posterior(queue(30), logbook), 100, 1)
  for length in lengths {
    insist(sample.ranges_for(length).time.min > 0s, "each visit")
  }
}

fn hint(on: F64, off: F64, after: Duration) -> Observation {
  Observation { at: Moment.epoch() + after, seen: :likelihoods([("on", on), ("off", off)]) }
}

fn revise_many_histories() {
  sample = Sample(Posterior(switch(24h), [saw("on", 0s), saw("off", 96h)]), 100_000, 1)
  revision = sample.revise(hint(3.0, 1.0, 48h), 1)

  // Half were off, by symmetry, and a third of those are kept. The standard deviations are
  // under 150.
  insist((revision.replaced.size - 33_333).abs() < 600, "a third to be replaced")
  on = revision.sample.histories.count(history => history.state_at(Moment.epoch() + 48h) == "on")
  insist((on - 75_000).abs() < 600, "odds of three to one")
}

// The hint is about the first hours, so all the later evidence has a say in what's possible then.
fn revise_many_observations() {
  states = ["on", "off"]
  observations = List.filled_by(50_000, hour => saw(states[hour / 3 % 2], hour * 1h))
  sample = Sample(Posterior(switch(5h), observations), 10, 1)
  insist(sample.revise(hint(1.0, 9.0, 1h), 2).replaced.is_empty(), "a known state to outweigh it")
}

fn revise_many_jumps() {
  end = 1_000_000 * 1s
  sample = Sample(Posterior(switch(1s), [saw("on", 0s), saw("off", end)]), 1, 1)
  revision = sample.revise(throughout(["on", "off"], 0s, end), 2)
  insist(revision.replaced.is_empty(), "the history to be kept")
}

fn many_revisions() {
  var sample = Sample(Posterior(switch(5h), [saw("on", 0s), saw("off", 1_001 * 1h)]), 100, 1)
  for hour in 1..=1_000 { sample = sample.revise(saw("on", hour * 1h), 1).sample }
  for history in sample.histories {
    for hour in 1..=1_000 {
      insist(history.state_at(Moment.epoch() + hour * 1h) == "on", "every note to count")
    }
  }
}
