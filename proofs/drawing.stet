// Why a history that's drawn agrees with every observation.
part of drawing

// Whether a history ends in one of a stage's situations.
spec fn ends_in(
  history: History,
  during: Stage,
  position: Int,
  model: Model,
  observations: [Observation],
) -> Bool {
  history.states == model.states
    and history.follows(model.rates)
    and during.leg.start <= history.end()
    and filter.bears_out(course.of(history), during, position, history.end(), model, observations)
}

proof fn can_stay(
  history: History,
  during: Stage,
  position: Int,
  model: Model,
  observations: [Observation],
) {
  require ends_in(history, during, position, model, observations)
  claim every later: History {
    if rests_after(later, history) and later.follows(model.rates) {
      ends_in(later, during, position, model, observations)
    }
  } by {
    filter.follows_stay(
      course.of(history),
      course.of(later),
      during,
      position,
      history.end(),
      later.end(),
      model,
      observations,
    )
  }
}

spec fn rests_after(later: History, history: History) -> Bool {
  later.continues(history) and history.end() <= later.end() and every at: Moment {
    if history.end() <= at <= later.end() { later.state_at(at) == history.last_state() }
  }
}

proof fn has_jumped(
  history: History,
  later: History,
  during: Stage,
  from: Int,
  to: Int,
  model: Model,
  observations: [Observation],
) {
  require during.fits(model, observations),
    during.spans[0].can_move(from, to),
    observation.run_forward(observations)
  require ends_in(history, during, from, model, observations),
    later.continues(history),
    later.follows(model.rates)
  require later.end() - history.end() == 1us, later.end() <= during.leg.end
  require later.last_state() == model.states[during.situations[to].state]
  claim ends_in(later, during, to, model, observations)

  filter.follows_jump(
    course.of(history),
    course.of(later),
    during,
    from,
    to,
    history.end(),
    later.end(),
    model,
    observations,
  )
}

proof fn agrees_with_all(
  history: History,
  waypoints: [Waypoint],
  position: Int,
  model: Model,
  observations: [Observation],
) {
  require filter.is_chain(waypoints, model, observations), filter.heeds_all(waypoints, observations)
  require history.start() == waypoints[0].at, history.end() == waypoints[waypoints.size - 1].at
  require filter.has_followed(
    course.of(history),
    waypoints,
    waypoints.size - 1,
    position,
    model,
    observations,
  )
  claim every each in observations { history.agrees_with(each) }

  prove every index, each in observations {
    filter.have_weighed(waypoints, index) and course.of(history).agrees_with(each)
  }

  prove every each in observations { history.agrees_with(each) } by {
    course.history_agrees(history, each)
  }
}
