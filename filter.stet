// Forward filtering, which weighs each state by the observations up to each point in time.
import ./engine/span
import ./engine/weight { Weight }
import ./model { Model }
import ./observation { EvidenceError, Observation }

// What happened since the previous waypoint. A wait lasts for the model's span at that level.
pub type Step = started | waited(Int) | observed

// The belief has a weight for each state, which only takes account of the steps so far.
pub data Waypoint { at: Moment, step: Step, belief: List<Weight> }

// Returns a waypoint for each observation, and for each of the spans that make up the gaps.
pub fn forward(model: Model, observations: [Observation]) -> List<Waypoint> fails EvidenceError {
  require not observations.is_empty()

  order = observations.sorted_indexes((a, b) => a.at < b.at)
  belief = model.states.map(_ => Weight.of(1.0))
  var waypoints: List<Waypoint> = [
    Waypoint { at: observations[order[0]].at, step: :started, belief },
  ]
  for index in order {
    observation = observations[index]
    wait_until(edit waypoints, model, observation.at)
    weighed =
      observed(waypoints[waypoints.size - 1], model, observation) else fail :impossible(index)
    waypoints.push(weighed)
  }

  waypoints
}

// Fills the gap with as few spans as possible, which is one for each bit of its length.
fn wait_until(edit waypoints: List<Waypoint>, model: Model, end: Moment) {
  for level in reverse 0..=span.longest_level {
    latest = waypoints[waypoints.size - 1]
    if model.spans[level].length <= end - latest.at { waypoints.push(waited(latest, model, level)) }
  }
}

fn waited(before: Waypoint, model: Model, level: Int) -> Waypoint {
  wait = model.spans[level]
  Waypoint { at: before.at + wait.length, step: :waited(level), belief: wait.carry(before.belief) }
}

// Returns none if the observation rules out every state that was possible.
fn observed(before: Waypoint, model: Model, observation: Observation) -> Waypoint? {
  weights = List.filled_by(model.states.size, state => {
    before.belief[state].times(observation.seen.likelihood(model.states[state]))
  })

  sum = weight.total(weights.size, state => weights[state])
  if not sum.is_possible() { return none }

  // Without rescaling, the logarithms would grow with each observation, and lose their precision.
  Waypoint { at: before.at, step: :observed, belief: weights.map(each => each.share_of(sum)) }
}
