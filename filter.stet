// Forward filtering, which weighs each state by the observations up to each point in time.
part proofs/filter, proofs/timelines

import ./engine/span
import ./engine/weight { Weight }
import ./history { History }
import ./leg { Leg }
import ./model { Model }
import ./observation { EvidenceError, Observation }
import ./stage { Ladders, Stage }
import ./timeline { Timeline }

// What happened since the previous waypoint. A wait lasts for the stage's span at that level.
pub type Step = started | waited(Int) | observed | turned

// The belief has a weight for each of the stage's situations, which only takes account of the steps
// so far.
pub data Waypoint { at: Moment, step: Step, stage: Frozen<Stage>, belief: List<Weight> }

// Returns a waypoint for each observation, each leg, and each of the spans that make up the gaps.
//
// A "throughout" that's possible at its start is possible as a whole, since the system may stay
// where it is. So one pass finds the first impossible observation, without looking ahead.
pub fn forward(model: Model, observations: [Observation]) -> List<Waypoint> fails EvidenceError {
  require not observations.is_empty()
  proved require observation.run_forward(observations)
  claim succeeds or fails :impossible(_)
  claim if succeeds {
    is_chain(result, model)
      and heeds_all(result, model, observations)
      and are_explicable(model, observations)
  }

  claim if fails :impossible(index) {
    is_inexplicable(model, observations, index)
      and are_explicable_before(model, observations, index)
  }

  order = observations.sorted_indexes((a, b) => a.date() < b.date())
  legs = leg.split(observations, model.states)
  var ladders = Ladders(legs[legs.size - 1].end - legs[0].start)
  var waypoints: List<Waypoint> = [started(model, legs[0])], done = 0
  for number, next in legs {
    if number > 0 {
      waypoints.push(turned(latest(waypoints), next, model, observations, edit ladders))
    }

    while done < order.size and observations[order[done]].date() <= next.end {
      index = order[done]
      wait_until(edit waypoints, model, observations[index].date())
      weighed = observed(latest(waypoints), model, observations, index) else fail :impossible(index)
      waypoints.push(weighed)
      done += 1
    }

    wait_until(edit waypoints, model, next.end)
  }

  waypoints
}

fn started(model: Model, first: Leg) -> Waypoint {
  belief = model.states.map(_ => Weight.of(1.0))
  Waypoint { at: first.start, step: :started, stage: Frozen.of(Stage.first(model, first)), belief }
}

// Moves on to the next leg.
fn turned(
  before: Waypoint,
  next: Leg,
  model: Model,
  observations: [Observation],
  edit ladders: Ladders,
) -> Waypoint {
  following = before.stage.next(before.belief, next, model, observations, edit ladders)
  belief = following.origins.map(origin => if origin is some(from) {
    before.belief[from]
  } else {
    Weight.zero
  })

  Waypoint { at: before.at, step: :turned, stage: Frozen.of(following), belief }
}

fn latest(waypoints: [Waypoint]) -> read Waypoint {
  require not waypoints.is_empty()

  waypoints[waypoints.size - 1]
}

// Fills the gap with as few spans as possible, which is one for each bit of its length.
fn wait_until(edit waypoints: List<Waypoint>, model: Model, end: Moment) {
  proved require is_chain(waypoints, model) and latest(waypoints).at <= end
  claim is_chain(waypoints, model) and latest(waypoints).at == end
  claim keeps(waypoints, old waypoints)
  claim latest(waypoints).loses_nothing_of(latest(old waypoints), model)

  for level in reverse 0..latest(waypoints).stage.spans.size {
    invariant 0 <= (end - latest(waypoints).at).micros() < 1 << level

    before = latest(waypoints)
    if before.stage.spans[level].length <= end - before.at {
      waypoints.push(waited(before, model, level))
    }
  }
}

fn waited(before: Waypoint, model: Model, level: Int) -> Waypoint {
  require 0 <= level <= span.longest_level
  claim result.at == before.at + model.spans[level].length and result.step == :waited(level)
  claim result.belief.size == model.states.size
    and result.is_reached_from(before, model.spans[level])
  claim if before.has_a_state() { result.has_a_state() }
  claim if result.at - before.at == model.spans[level].length {
    result.loses_nothing_of(before, model)
  }

  wait = before.stage.spans[level]
  belief = wait.carry(before.belief)
  Waypoint { at: before.at + wait.length, step: :waited(level), stage: before.stage, belief }
}

// Returns none if the observation rules out every situation that was possible.
fn observed(before: Waypoint, model: Model, observations: [Observation], index: Int) -> Waypoint? {
  require 0 <= index < observations.size
  claim if result is some(after) {
    after.at == before.at
      and after.step == :observed
      and after.belief.size == model.states.size
      and after.has_a_state()
  }

  claim every state in 0..model.states.size {
    (result is some(after) and after.may_be_in(state))
      == (before.may_be_in(state) and observations[index].seen.allows(model.states[state]))
  }

  weights = List.filled_by(before.belief.size, position => {
    situation = before.stage.situations[position]
    if not before.belief[position].is_possible() or situation.owed.has(index) { return Weight.zero }
    before.belief[position].times(
      observations[index].seen.likelihood(model.states[situation.state])
    )
  })

  sum = weight.total(weights.size, position => weights[position])
  if not sum.is_possible() { return none }

  // Without rescaling, the logarithms would grow with each observation, and lose their precision.
  belief = weights.map(each => each.share_of(sum))
  Waypoint { at: before.at, step: :observed, stage: before.stage, belief }
}

// These are the terms of the claims.

pub spec fn Waypoint.may_be_in(self, state: Int) -> Bool {
  @belief.get(state) is some(chance) and chance.is_possible()
}

// Whether this waypoint is at an observation's time, and rules out all that it does.
pub spec fn Waypoint.heeds(self, model: Model, observation: Observation) -> Bool {
  @at == observation.at and every state in 0..model.states.size {
    if @may_be_in(state) { observation.seen.allows(model.states[state]) }
  }
}

// Whether a wait takes as long as its span, and only leads to states that the span can reach. Any
// other step takes no time, and only rules states out.
pub spec fn Waypoint.comes_after(self, before: Waypoint, model: Model) -> Bool {
  if @step is :waited(level) {
    0 <= level < model.spans.size
      and @at - before.at == model.spans[level].length
      and @is_reached_from(before, model.spans[level])
  } else {
    @at == before.at and every state in 0..model.states.size {
      if @may_be_in(state) { before.may_be_in(state) }
    }
  }
}

pub spec fn Waypoint.is_reached_from(self, before: Waypoint, wait: span.Span) -> Bool {
  every to in 0..@belief.size {
    @may_be_in(to)
      == any from in 0..before.belief.size { before.may_be_in(from) and wait.can_reach(from, to) }
  }
}

pub spec fn Waypoint.has_a_state(self) -> Bool {
  any state in 0..@belief.size { @may_be_in(state) }
}

pub spec fn is_chain(waypoints: [Waypoint], model: Model) -> Bool {
  waypoints.size > 0
    and (every waypoint in waypoints {
      waypoint.belief.size == model.states.size and waypoint.has_a_state()
    })
    and every i in 1..waypoints.size { waypoints[i].comes_after(waypoints[i - 1], model) }
}

// Whether the waypoints run from one observation to another, and heed them all.
pub spec fn heeds_all(waypoints: [Waypoint], model: Model, observations: [Observation]) -> Bool {
  waypoints.size > 0
    and (any observation in observations { observation.at == waypoints[0].at })
    and (any observation in observations { observation.at == latest(waypoints).at })
    and every observation in observations {
      any waypoint in waypoints { waypoint.heeds(model, observation) }
    }
}

// Whether some history of the model agrees with all the observations.
pub spec fn are_explicable(model: Model, observations: [Observation]) -> Bool {
  any timeline: Timeline {
    timeline.obeys(model)
      and every observation in observations { timeline.agrees_with(observation) }
  }
}

// Whether some history of the model agrees with all the observations before one of them.
pub spec fn are_explicable_before(model: Model, observations: [Observation], index: Int) -> Bool {
  any timeline: Timeline {
    timeline.obeys(model) and timeline.agrees_before(observations, index)
  }
}

// Whether no history of the model agrees with an observation and all those before it.
pub spec fn is_inexplicable(model: Model, observations: [Observation], index: Int) -> Bool {
  0 <= index < observations.size and every history: History {
    not (history.obeys(model) and history.agrees_through(observations, index))
  }
}
