// Worlds that are too large to list, with up to 12 states, few jumps and many observations. Their
// gaps are often just too short for a route, and sometimes last for centuries. What's possible in
// them is worked out from the spec, a microsecond at a time.
import histories { Model, Observation, Posterior, Rate }
import random { Rng }
import ../support/rules { expect_sound }

data Maze { states: List<Text>, rates: List<Rate>, observations: List<Observation> }

fn random_maze(edit rng: Rng) -> Maze {
  states = List.filled_by(2 + rng.below(11), position => "s{position}")
  var rates = List<Rate>()
  for from in 0..states.size {
    for to in 0..states.size {
      // Most states lead to the next, which makes for long routes.
      odds = if to == from + 1 { 0.9 } else { 0.08 }
      if to == from or rng.float() > odds { continue }
      times = [0.0, 1e-300, 1e-9, 1.0, 1.0, 3.0][rng.below(6)]
      rates.push(Rate { from: states[from], to: states[to], times, per: 1_000_000h })
    }
  }

  var observations = List<Observation>(), at = Moment.epoch() - 1_000_000h
  for _ in 0..=rng.below(40) {
    at += 1us * if rng.below(8) == 0 { rng.below(1 << rng.below(54)) } else { rng.below(6) }
    odds = if rng.below(4) == 0 { 0.3 } else { 0.9 }
    observations.push(Observation { at, seen: :one_of(states.filter(_ => rng.float() < odds)) })
  }

  rng.shuffle(edit observations)
  Maze { states, rates, observations }
}

// The position of the first observation, in order of time, that leaves no state.
fn Maze.first_impossible(self) -> Int? {
  order = List.filled_by(@observations.size, index => (@observations[index].at, index)).sorted()
  var possible = Set.of(@states), now = order[0].0
  for (at, index) in order {
    // No state is more jumps away than there are states.
    for _ in 0..min((at - now).micros(), @states.size) {
      exits = @rates.filter(rate => rate.times > 0.0 and possible.has(rate.from))
      possible.extend(exits.map(rate => rate.to))
    }

    :one_of(names) = @observations[index].seen else panic("a maze has no other evidence")
    possible = possible.intersection(Set.of(names))
    if possible.is_empty() { return index }
    now = at
  }

  none
}

// Returns whether the evidence was possible.
fn expect_right_verdict(seed: Int) -> Bool {
  var rng = random.new(seed)
  maze = random_maze(edit rng)
  model = Model(maze.states, maze.rates)
  if maze.first_impossible() is some(index) {
    expect Posterior(model, maze.observations) fails :impossible(index)
    return false
  }

  posterior = Posterior(model, maze.observations)
  for _ in 0..3 { expect_sound(posterior.draw(edit rng), posterior) }
  true
}

test "in any maze, evidence is refused where it first leaves no state, or else drawn from" (
  seed: Int,
) {
  _ = expect_right_verdict(seed)
}

test "possible and impossible mazes are both common" {
  var possible = 0
  for seed in 0..100 {
    if expect_right_verdict(seed) { possible += 1 }
  }

  expect 25 <= possible <= 75
}
