const on_off: List<Text> = ["on", "off"]
const turns_off = Rate { from: "on", to: "off", per: 1h }

test "a jump is permitted only if its rate is above 0" {
  model = Model(on_off, [turns_off, Rate { from: "off", to: "on", times: 0.0, per: 1h }])
  expect model.permits("on", "off")
  expect not model.permits("off", "on") and not model.permits("on", "on")
}

test "the smallest rate still makes a jump possible" {
  model = Model(on_off, [Rate { ..turns_off, times: 5e-324 }])
  expect model.spans[0].moves[0][1] is :log(log) and log.is_finite()
}

test "the chance of lasting through each span is exact, however slow the rate" {
  rate = Rate { ..turns_off, times: each(1.0, 1e-3, 1e-7, 1e-12, 1e-100) }
  for span in Model(on_off, [rate]).spans {
    mean_stays = rate.times * span.length.float_seconds() / 3600.0
    expect span.stays[0] is :log(log) and (log / -mean_stays - 1.0).abs() < 1e-9
    expect span.moves[0][1] is :log(log) and (log - (-(-mean_stays).expm1()).ln()).abs() < 1e-9
  }
}

test "states have to be listed once each" {
  expect Model([], []) fails :no_states
  expect Model(["on", "off", "on"], []) fails :repeated_state("on")
}

test "a rate has to be the only one between two different states" {
  expect Model(on_off, [Rate { ..turns_off, from: "up" }]) fails :unknown_state(0, "up")
  expect Model(on_off, [turns_off, Rate { ..turns_off, to: "of" }]) fails :unknown_state(1, "of")
  expect Model(on_off, [Rate { ..turns_off, to: "on" }]) fails :jump_to_itself(0)
  expect Model(on_off, [turns_off, Rate { ..turns_off, per: 2h }]) fails :repeated_rate(1)
}

test "a rate has to be a real number of times in some length of time" {
  times = each(-1.0, F64.nan(), F64.infinity())
  expect Model(on_off, [Rate { ..turns_off, times }]) fails :invalid_rate(0)
  expect Model(on_off, [Rate { ..turns_off, per: each(0s, -1h) }]) fails :invalid_rate(0)
}

test "a rate's `per` can be any Duration but the longest" {
  per = (1 << 60) * 1us
  expect Model(on_off, [Rate { ..turns_off, per }]) fails :per_too_long(0)
  expect Model(on_off, [Rate { ..turns_off, per: per - 1us }]).permits("on", "off")
}

test "a state has to last for more than a microsecond on average" {
  to_b = Rate { from: "a", to: "b", per: 2us }
  expect Model(["a", "b", "c"], [to_b]).permits("a", "b")
  expect Model(["a", "b", "c"], [to_b, Rate { ..to_b, to: "c" }]) fails :too_fast("a")
  expect Model(["a", "b"], [Rate { ..to_b, times: 1.999_999_999 }]).permits("a", "b")
  expect Model(["a", "b"], [Rate { ..to_b, times: F64.max_value() }]) fails :too_fast("a")
}

test "the state that's named as too fast is the one that is" {
  rates = [turns_off, Rate { from: "off", to: "on", per: 1us }]
  expect Model(on_off, rates) fails :too_fast("off")
}

test "a refusal's message says which state or rate is at fault" {
  (error, message) = each(
    (ModelError.no_states, "a model needs at least one state"),
    (:repeated_state("on"), `the state "on" is listed twice`),
    (:unknown_state(2, "of"), `rates[2] names "of", which isn't a state`),
    (:jump_to_itself(2), "rates[2] jumps from a state to itself"),
    (:repeated_rate(2), "rates[2] is for the same jump as an earlier rate"),
    (:invalid_rate(2), "rates[2] needs a finite `times` of 0 or more, and a `per` over 0"),
    (
      :per_too_long(2),
      "rates[2] has a `per` that's too long for a Duration, so scale it and `times` down",
    ),
    (:too_fast("on"), `"on" is left once a microsecond or more, which is too fast to date`),
  )

  expect "{error}" == message
}
