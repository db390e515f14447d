// The rules that every history has to keep, written out apart from the package's claims.
import histories { History, Observation, Posterior }

// The times that an observation counts toward the period.
pub fn times_of(observation: Observation) -> List<Moment> {
  match observation.seen {
    :throughout(_, until) | :at_some_time(_, until) => [observation.at, until]
    :entered(_) => [observation.at - 1us, observation.at]
    else => [observation.at]
  }
}

fn states_during(history: History, start: Moment, end: Moment) -> List<Text> {
  history.stays.filter(stay => stay.start < end and start < stay.end).map(stay => stay.state)
}

// Checks the spec's rules for a history, against what the posterior was made from.
pub fn expect_sound(history: History, posterior: Posterior) {
  stays = history.stays
  times = posterior.observations.flat_map(times_of)
  expect stays[0].start == times.min() and stays[stays.size - 1].end == times.max()
  for index in 1..stays.size {
    (before, after) = (stays[index - 1], stays[index])
    expect before.start < after.start and before.end == after.start
    expect posterior.model.permits(before.state, after.state)
  }

  for observation in posterior.observations {
    expect history.state_at(observation.at) is some(state) and observation.seen.allows(state)
    if observation.seen is :throughout(names, until) {
      expect states_during(history, observation.at, until).all(state => names.has(state))
    } else if observation.seen is :at_some_time(names, until) {
      expect states_during(history, observation.at, until).any(state => names.has(state))
    } else if observation.seen is :entered(name) {
      expect stays[1..].any(stay => stay.start == observation.at and stay.state == name)
    }
  }

  var time = 0s, visits = 0
  for state in posterior.model.states {
    time += history.time_in(state)
    visits += history.visits_to(state)
  }

  expect time == posterior.end() - posterior.start() and visits == stays.size
}
