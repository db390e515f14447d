import histories { History, Posterior }

// Checks the spec's rules for a history, against what the posterior was made from.
pub fn expect_sound(history: History, posterior: Posterior) {
  stays = history.stays
  expect stays[0].start == posterior.observations.map(each => each.at).min()
  expect stays[stays.size - 1].end == posterior.observations.map(each => each.at).max()
  for index in 1..stays.size {
    (before, after) = (stays[index - 1], stays[index])
    expect before.start < after.start and before.end == after.start
    expect posterior.model.permits(before.state, after.state)
  }

  for observation in posterior.observations {
    expect history.state_at(observation.at) is some(state) and observation.seen.allows(state)
  }

  var time = 0s, visits = 0
  for state in posterior.model.states {
    time += history.time_in(state)
    visits += history.visits_to(state)
  }

  expect time == posterior.end() - posterior.start() and visits == stays.size
}
