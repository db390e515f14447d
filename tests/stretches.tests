// Logbooks whose answers are known, over days and years.
import histories { History, Model, Observation, Posterior, Rate, Sample, Stay }
import ../support/models { queue, repairable }
import ../support/observations { at_some_time, day, entered, saw, throughout }
import ../support/rules { expect_sound }

// Draws enough histories to check a share or a mean, and checks each against the rules.
fn many_of(posterior: Posterior) -> List<History> {
  drawn = Sample(posterior, 4_000, 1).histories
  for history in drawn { expect_sound(history, posterior) }
  drawn
}

// The answers are rounded to one decimal place, and a mean may be off by four standard errors.
fn expect_near(values: [F64], answer: F64) {
  count = F64(values.size)
  mean = values.sum() / count
  variance = values.sum(value => (value - mean).powi(2)) / count
  expect (mean - answer).abs() < 0.05 + 4.0 * (variance / count).sqrt()
}

fn expect_hours(drawn: [History], state: Str, hours: F64) {
  expect_near(drawn.map(history => history.time_in(state).float_seconds() / 3600.0), hours)
}

fn expect_in_state(drawn: [History], state: Str, at: Moment, percent: F64) {
  expect_near(
    drawn.map(history => if history.state_at(at) == state { 100.0 } else { 0.0 }),
    percent,
  )
}

test "a throughout rules a state out inside its stretch, but not at its end" {
  ran = throughout(["working"], day(0), day(4))
  expect Posterior(repairable(), [ran, saw("worn", day(2))]) fails :impossible(1)

  posterior = Posterior(repairable(), [ran, saw("worn", day(4))])
  for history in Sample(posterior, 20, 1).histories {
    expect_sound(history, posterior)
    expect history.time_in("working") == 96h
  }
}

test "a stretch with no states is impossible" {
  nowhere = each(throughout([], day(0), day(1)), at_some_time([], day(0), day(1)))
  expect Posterior(repairable(), [nowhere]) fails :impossible(0)
}

test "a throughout can last from the first date that's allowed to the last" {
  far = 1us * ((1 << 59) - 1)
  posterior = Posterior(repairable(), [throughout(["worn"], day(0) - far, day(0) + far)])
  history = Sample(posterior, 1, 1).histories[0]
  expect_sound(history, posterior)
  expect history.time_in("worn") == 2 * far
}

test "a machine that was broken at some time in a day may have been so already, or still be" {
  logbook = [
    saw("working", day(0)),
    saw("working", day(4)),
    at_some_time(["broken"], day(1), day(2)),
  ]
  drawn = many_of(Posterior(repairable(), logbook))
  expect_in_state(drawn, "broken", day(1), 28.1)
  expect_in_state(drawn, "broken", day(2), 55.9)
  expect_hours(drawn, "broken", 23.3)
}

fn three_windows() -> List<Observation> {
  [
    saw("working", day(0)),
    at_some_time(["broken"], day(0), day(2)),
    at_some_time(["worn"], day(1), day(3)),
    at_some_time(["working"], day(1), day(2)),
  ]
}

test "three windows can be owed at once" {
  drawn = many_of(Posterior(repairable(), three_windows()))
  expect drawn[0].end() == day(3)
  expect_hours(drawn, "working", 41.8)
  expect_hours(drawn, "worn", 15.6)
  expect_hours(drawn, "broken", 14.6)
}

test "a fourth window can only start once another has ended" {
  early = three_windows() + [at_some_time(["worn"], day(1) + 12h, day(4))]
  expect Posterior(repairable(), early) fails :too_many_open(4)
  late = three_windows() + [at_some_time(["worn"], day(2), day(4))]
  expect Posterior(repairable(), late) succeeds
}

fn no_time_to_break() -> List<Observation> {
  [
    at_some_time(["broken"], day(1), day(3)),
    throughout(["working", "worn"], day(2), day(5)),
    throughout(["working"], day(0), day(2)),
  ]
}

test "a throughout is dated at its start, and an at-some-time at its end" {
  expect Posterior(repairable(), no_time_to_break()) fails :impossible(0)
  expect Posterior(repairable(), no_time_to_break() + [saw("worn", day(1))]) fails :impossible(3)
}

test "of windows that are due together, the first impossible one in the caller's list is named" {
  (lengths, first) = each((["0", "15", "29"], 2), (["29", "15", "0"], 0), (["15", "29", "0"], 1))
  model = queue(30)
  windows = lengths.map(length => at_some_time([length], day(0), day(1)))
  short = throughout(copy model.states[..20], day(0), day(1))
  expect Posterior(model, windows + [short]) fails :impossible(first)
}

test "a malformed stretch or entry is reported before impossible evidence" {
  backward = each(throughout(["working"], day(2), day(2)), at_some_time(["worn"], day(3), day(1)))
  expect Posterior(repairable(), no_time_to_break() + [backward]) fails :ends_too_soon(3)
  expect Posterior(
    repairable(),
    no_time_to_break() + [entered("rusty", day(1))],
  ) fails :unknown_state(3, "rusty")
}

test "a year with a chance of 10^-107 is drawn like any other" {
  logbook = [saw("working", day(0)), throughout(["working", "worn"], day(0), day(365))]
    + List.filled_by(365, number => at_some_time(["worn"], day(number), day(number + 1)))
  posterior = Posterior(repairable(), logbook)
  for history in Sample(posterior, 3, 1).histories { expect_sound(history, posterior) }
}

test "a machine that ran for four days and then broke was worn just before" {
  logbook = [
    saw("working", day(0)),
    throughout(["working", "worn"], day(0), day(4)),
    entered("broken", day(4)),
  ]
  drawn = many_of(Posterior(repairable(), logbook))
  for history in drawn {
    expect history.start() == day(0) and history.visits_to("broken") == 1
    expect history.stays.last() == Stay { state: "broken", start: day(4), end: day(4) }
    expect history.state_at(day(4) - 1us) == "worn"
  }

  expect_hours(drawn, "worn", 31.1)
  expect_in_state(drawn, "worn", day(2), 25.2)
}

test "an entry favors the states that jump to it fastest, and an earlier start changes that" {
  model = Model(
    ["mild", "severe", "dead"],
    [
      Rate { from: "mild", to: "dead", per: 24h },
      Rate { from: "severe", to: "dead", times: 3.0, per: 24h },
    ],
  )

  sudden = many_of(Posterior(model, [entered("dead", day(1))]))
  expect sudden[0].start() == day(1) - 1us and sudden[0].end() == day(1)
  expect_in_state(sudden, "severe", day(1) - 1us, 75.0)

  slow =
    many_of(Posterior(model, [entered("dead", day(1)), Observation { at: day(0), seen: :nothing }]))
  expect slow[0].start() == day(0) and slow[0].end() == day(1)
  expect_in_state(slow, "severe", day(0), 28.9)
}

test "an entry can end a throughout, but only by a permitted jump" {
  ran = throughout(["working"], day(0), day(4))
  expect Posterior(repairable(), [ran, entered("worn", day(4))]) succeeds
  expect Posterior(repairable(), [ran, entered("broken", day(4))]) fails :impossible(1)
  expect Posterior(repairable(), [entered("broken", day(4)), ran]) fails :impossible(0)
}

test "an entry that's noted twice is one jump, and two states can't be entered at once" {
  wore = entered("worn", day(1))
  expect Sample(Posterior(repairable(), [wore, wore]), 1, 1).histories[0].stays.size == 2
  expect Posterior(repairable(), [wore, entered("broken", day(1))]) fails :impossible(1)
  expect Posterior(repairable(), [wore, entered("broken", day(1) + 1us)]) succeeds
  expect Posterior(repairable(), [wore, entered("worn", day(1) + 1us)]) fails :impossible(1)
}
