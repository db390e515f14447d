// Runs inputs that are large in each way, checks what comes back, and prints how long each took.
import histories { Model, Posterior, Rate, Sample }
import ../support/models { queue, repairable }
import ../support/observations { at_some_time, day, entered, hint, hour, saw, throughout }
import ../support/scripts { insist }

const on_off: List<Text> = ["on", "off"]

fn main() {
  timed("200 states, 100 histories", many_states)
  timed("50,000 observations, 10 histories", many_observations)
  timed("one history of a million jumps", many_jumps)
  timed("100,000 histories, with their ranges", many_histories)
  timed("a year with a visit each day, 100 histories", unlikely_year)
  timed("50,000 stretches and entries, 10 histories", long_logbook)
  timed("100,000 notes of one stretch and one entry", repeated_notes)
  timed("30 states with three windows open, 100 histories", open_windows)
  timed("100,000 histories, revised by a hint", revise_many_histories)
  timed("50,000 observations, 10 histories, revised", revise_many_observations)
  timed("one history of a million jumps, revised", revise_many_jumps)
  timed("100 histories, revised 1,000 times", many_revisions)
}

fn timed<E>(title: Str, run: fn() fails E) {
  start = Clock.monotonic()
  run()
  Console.print("{title}: {(Clock.monotonic() - start).ms()} ms")
}

fn switch(stay: Duration) -> Model {
  Model(on_off, [
    Rate { from: "on", to: "off", per: stay },
    Rate { from: "off", to: "on", per: stay },
  ])
}

// A queue has to grow from empty to full in a day, one arrival at a time.
fn many_states() {
  sample = Sample(Posterior(queue(200), [saw("0", day(0)), saw("199", day(1))]), 100, 1)
  insist(sample.ranges().all(each => each.visits.min >= 1), "a visit to every length")
}

fn many_observations() {
  observations = List.filled_by(50_000, number => saw(on_off[number / 3 % 2], hour(number)))
  for history in Sample(Posterior(switch(5h), observations), 10, 1).histories {
    for each in observations {
      insist(history.state_at(each.at) is some(state) and each.seen.allows(state), "agreement")
    }
  }
}

fn many_jumps() {
  sample =
    Sample(Posterior(switch(1s), [saw("on", day(0)), saw("off", day(0) + 1_000_000 * 1s)]), 1, 1)

  // The standard deviation is 1,000.
  insist((sample.histories[0].stays.size - 1_000_000).abs() < 4_000, "about a million stays")
}

fn many_histories() {
  sample = Sample(Posterior(switch(24h), [saw("on", day(0)), saw("off", day(4))]), 100_000, 1)
  insist((sample.ranges_for("on").time.median - 48h).abs() < 30m, "an even share, by symmetry")
}

fn unlikely_year() {
  start = Clock.monotonic()
  logbook = [saw("working", day(0)), throughout(["working", "worn"], day(0), day(365))]
    + List.filled_by(365, number => at_some_time(["worn"], day(number), day(number + 1)))
  sample = Sample(Posterior(repairable(), logbook), 100, 1)
  insist(Clock.monotonic() - start < 10s, "100 histories within 10 seconds")
  for history in sample.histories {
    insist(history.time_in("broken") == 0s, "no breakdown")
    worn = history.stays.filter(stay => stay.state == "worn")
    for number in 0..365 {
      midnight = day(number)
      insist(worn.any(stay => stay.start < midnight + 24h and midnight < stay.end), "daily wear")
    }
  }
}

// Every three hours the switch comes on, stays on for an hour, and is then off at some time.
fn long_logbook() {
  logbook = List.filled_by(50_000, note => {
    start = hour(note / 3 * 3)
    match note % 3 {
      0 => entered("on", start)
      1 => throughout(["on"], start, start + 1h)
      else => at_some_time(["off"], start + 30m, start + 2h)
    }
  })

  for history in Sample(Posterior(switch(5h), logbook), 10, 1).histories {
    insist(history.visits_to("on") > 50_000 / 3, "a visit for each entry")
  }
}

fn repeated_notes() {
  logbook = List.filled(50_000, throughout(["on"], hour(0), hour(1)))
    + List.filled(50_000, entered("off", hour(1)))
  insist(Sample(Posterior(switch(5h), logbook), 1, 1).histories[0].stays.size == 2, "one jump")
}

fn open_windows() {
  lengths = ["0", "12", "29"]
  logbook = [saw("5", day(0))] + lengths.map(length => at_some_time([length], day(0), day(1)))
  sample = Sample(Posterior(queue(30), logbook), 100, 1)
  for length in lengths {
    insist(sample.ranges_for(length).time.min > 0s, "each visit")
  }
}

fn revise_many_histories() {
  sample = Sample(Posterior(switch(24h), [saw("on", day(0)), saw("off", day(4))]), 100_000, 1)
  revision = sample.revise(hint(on_off, [3.0, 1.0], day(2)), 1)

  // Half were off, by symmetry, and a third of those are kept. The standard deviations are
  // under 150.
  insist((revision.replaced.size - 33_333).abs() < 600, "a third to be replaced")
  on = revision.sample.histories.count(history => history.state_at(day(2)) == "on")
  insist((on - 75_000).abs() < 600, "odds of three to one")
}

// The hint is about the first hours, so all the later evidence has a say in what's possible then.
fn revise_many_observations() {
  observations = List.filled_by(50_000, number => saw(on_off[number / 3 % 2], hour(number)))
  sample = Sample(Posterior(switch(5h), observations), 10, 1)
  insist(
    sample.revise(hint(on_off, [1.0, 9.0], hour(1)), 2).replaced.is_empty(),
    "a known state to outweigh it",
  )
}

fn revise_many_jumps() {
  end = day(0) + 1_000_000 * 1s
  sample = Sample(Posterior(switch(1s), [saw("on", day(0)), saw("off", end)]), 1, 1)
  revision = sample.revise(throughout(on_off, day(0), end), 2)
  insist(revision.replaced.is_empty(), "the history to be kept")
}

fn many_revisions() {
  var sample = Sample(Posterior(switch(5h), [saw("on", day(0)), saw("off", hour(1_001))]), 100, 1)
  for number in 1..=1_000 { sample = sample.revise(saw("on", hour(number)), 1).sample }
  for history in sample.histories {
    for number in 1..=1_000 {
      insist(history.state_at(hour(number)) == "on", "every note to count")
    }
  }
}
