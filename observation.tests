const states: List<Text> = ["on", "off", "lost"]

fn allowed_by(seen: Evidence) -> List<Text> { states.filter(state => seen.allows(state)) }

// Checks some evidence as the second of two observations.
fn check_second(seen: Evidence) {
  at = Moment.epoch()
  check([Observation { at, seen: :nothing }, Observation { at, seen }], states)
}

test "each kind of evidence allows the states that it should" {
  expect allowed_by(:certainly("off")) == ["off"]
  expect allowed_by(:one_of(["lost", "on"])) == ["on", "lost"]
  expect allowed_by(:likelihoods([("on", 0.0), ("off", 5e-324)])) == ["off"]
  expect allowed_by(:nothing) == states
  expect allowed_by(:throughout(["lost", "on"], Moment.epoch())) == ["on", "lost"]
  expect allowed_by(:at_some_time(["on"], Moment.epoch())) == states
  expect allowed_by(:entered("off")) == ["off"]
}

test "a state's likelihood is the one that was given, or else 1 or 0" {
  expect Evidence.likelihoods([("on", 0.2), ("off", 7.0)]).likelihood("off") == Weight.of(7.0)
  expect Evidence.likelihoods([("on", 0.2)]).likelihood("off") == :zero
  expect Evidence.one_of(["on", "off"]).likelihood("off") == Weight.of(1.0)
  expect Evidence.certainly("on").likelihood("off") == :zero
}

test "there has to be an observation" { expect check([], states) fails :no_observations }

test "an observation can be at any Moment but the first and the last" {
  direction = each(-1us, 1us)
  at = Moment.epoch() + direction * (1 << 59)
  expect check([Observation { at, seen: :nothing }], states) fails :date_too_far(0)
  check([Observation { at: at - direction, seen: :nothing }], states)
}

test "evidence can only name the model's states" {
  expect check_second(:certainly("of")) fails :unknown_state(1, "of")
  expect check_second(:entered("of")) fails :unknown_state(1, "of")
  expect check_second(:one_of(["on", "of"])) fails :unknown_state(1, "of")
  expect check_second(:likelihoods([("of", 0.0)])) fails :unknown_state(1, "of")
}

test "a state has at most one likelihood, which is a real number of 0 or more" {
  expect check_second(:likelihoods([("on", 0.1), ("on", 0.2)])) fails :repeated_state(1, "on")
  likelihood = each(-0.1, F64.nan(), F64.infinity())
  expect check_second(:likelihoods([("on", likelihood)])) fails :invalid_likelihood(1, "on")
}

fn any_stretch(names: List<Text>, until: Moment) -> Evidence {
  each(:throughout(names, until), :at_some_time(names, until))
}

test "a stretch has to name the model's states, and end after it starts" {
  epoch = Moment.epoch()
  expect check_second(any_stretch(["on", "of"], epoch + 1s)) fails :unknown_state(1, "of")
  expect check_second(any_stretch(["on"], epoch - each(0s, 1us, 24h))) fails :ends_too_soon(1)
  check_second(any_stretch([], epoch + 1us))
}

test "a stretch can reach any Moment but the first and the last" {
  (first, last) = (Moment.epoch() - farthest_from_epoch, Moment.epoch() + farthest_from_epoch)
  (at, until) = each((first, last - 1us), (first + 1us, last), (last, last), (first + 1us, first))
  expect check([Observation { at, seen: any_stretch(["on"], until) }], states) fails :date_too_far(
    0
  )
  check([Observation { at: first + 1us, seen: any_stretch(["on"], last - 1us) }], states)
}

test "neither an entry nor the microsecond before it can be the first Moment or the last" {
  (first, last) = (Moment.epoch() - farthest_from_epoch, Moment.epoch() + farthest_from_epoch)
  entry = Observation { at: each(first, first + 1us, last), seen: :entered("on") }
  expect check([entry], states) fails :date_too_far(0)
  check([Observation { ..entry, at: each(first + 2us, last - 1us) }], states)
}

fn windows(stretches: [(Int, Int)]) -> List<Observation> {
  stretches.map(((start, end)) => Observation {
    at: Moment.from_seconds(start),
    seen: :at_some_time(["on"], Moment.from_seconds(end)),
  })
}

test "the first window to start while three others are open is named, by start and then by position" {
  expect check(windows([(5, 9), (3, 9), (0, 9), (1, 9), (2, 9)]), states) fails :too_many_open(1)
  expect check(windows([(0, 9), (0, 9), (1, 2), (1, 2)]), states) fails :too_many_open(2)
  expect check(windows([(0, 9), (0, 9), (0, 9), (0, 9)]), states) fails :too_many_open(0)
  check(windows([(0, 9), (0, 9), (1, 2), (2, 3)]), states)
}

test "the first observation in the list with a fault of its own is reported, before any overlap" {
  expect check(windows([(9, 9), (0, 0)]), states) fails :ends_too_soon(0)
  expect check(windows([(0, 9), (0, 9), (0, 9), (0, 9), (9, 0)]), states) fails :ends_too_soon(4)
}

test "a refusal's message says which observation is at fault" {
  (error, message) = each(
    (
      EvidenceError.no_observations,
      "a history needs at least one observation, to give it a period",
    ),
    (
      :date_too_far(2),
      "observations[2] is too far from 1970 for a Moment, which holds about 18,000 years",
    ),
    (:unknown_state(2, "of"), `observations[2] names "of", which isn't a state`),
    (:repeated_state(2, "on"), `observations[2] has two likelihoods for "on"`),
    (
      :invalid_likelihood(2, "on"),
      `observations[2] needs a finite likelihood of 0 or more for "on"`,
    ),
    (:ends_too_soon(2), "observations[2] needs an end that's later than its start"),
    (
      :too_many_open(2),
      `observations[2] starts while three other "at some time" stretches are open`,
    ),
    (:impossible(2), "observations[2] is the first that no history can explain"),
  )

  expect "{error}" == message
}
