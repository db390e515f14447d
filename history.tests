import ./support/observations { at_some_time, entered, saw, throughout }

fn second(count: Int) -> Moment { Moment.from_seconds(count) }

// It's on from second 0 to 10, off until 12, and on until it turns off at 15.
fn flicker() -> History {
  var history = History.starting(Frozen.of(["on", "off", "lost"]), "on", second(0))
  for (length, next) in [(10s, "off"), (2s, "on"), (3s, "off")] {
    history.stay_for(length - 1us)
    history.jump_to(next)
  }

  history
}

test "each stay starts where the one before it ends" {
  expect flicker().stays == [
    Stay { state: "on", start: second(0), end: second(10) },
    Stay { state: "off", start: second(10), end: second(12) },
    Stay { state: "on", start: second(12), end: second(15) },
    Stay { state: "off", start: second(15), end: second(15) },
  ]
}

test "at the moment of a jump, the system is in its new state" {
  history = flicker()
  expect history.state_at(second(0)) == "on"
  expect history.state_at(second(10) - 1us) == "on"
  expect history.state_at(second(10)) == "off"
  expect history.state_at(second(15)) == "off"
}

test "there's no state outside the period" {
  expect flicker().state_at(each(second(0) - 1us, second(15) + 1us)) is none
}

test "time and visits are added up for each state" {
  history = flicker()
  expect history.time_in("on") == 13s and history.visits_to("on") == 2
  expect history.time_in("off") == 2s and history.visits_to("off") == 2
  expect history.time_in("lost") == 0s and history.visits_to("lost") == 0
}

test "a misspelled state has no totals" {
  expect flicker().time_in("of") fails UnknownState { name: "of" }
  expect flicker().visits_to("of") fails UnknownState { name: "of" }
  expect UnknownState { name: "of" }.text() == `"of" isn't one of the model's states`
}

test "a history fits a sighting if its state then is allowed" {
  history = flicker()
  expect history.fits(saw("off", second(each(10, 11, 15))))
  expect not history.fits(saw("off", each(second(10) - 1us, second(12))))

  rattle = Observation { at: second(11), seen: :likelihoods([("on", 0.0), ("off", 1e-300)]) }
  expect history.fits(rattle) and not history.fits(Observation { ..rattle, at: second(12) })
}

test "a history fits a stretch by its start, and not by its end" {
  history = flicker()
  expect history.fits(throughout(["off"], second(10), second(12)))
  expect not history.fits(throughout(["off"], second(10) - 1us, second(12)))
  expect not history.fits(throughout(["off"], second(10), second(12) + 1us))

  expect not history.fits(at_some_time(["off"], second(0), second(10)))
  expect not history.fits(at_some_time(["off"], second(12), second(15)))
  expect history.fits(at_some_time(["off"], second(0), second(10) + 1us))
  expect history.fits(at_some_time(["off"], second(12) - 1us, second(15)))
}

test "a history fits an entry only by a jump at just that moment" {
  history = flicker()
  expect history.fits(entered("off", second(each(10, 15))))
  expect not history.fits(entered("off", second(10) + each(-1, 1) * 1us))
  expect not history.fits(entered("on", second(each(0, 10))))
}

test "a history doesn't fit an observation that reaches outside its period" {
  expect not flicker().fits(
    each(
      Observation { at: second(0) - 1us, seen: :nothing },
      Observation { at: second(15) + 1us, seen: :nothing },
      throughout(["on", "off"], second(0), second(15) + 1us),
      at_some_time(["on"], second(0) - 1us, second(15)),
    )
  )
}
