// The histories that a model and some observations leave possible, and how likely each one is.
import random { Rng }
import ./drawing
import ./engine/weight { Weight }
import ./filter { Waypoint }
import ./history { History }
import ./model { Model }
import ./observation { EvidenceError, Observation }

// All that a posterior is made from.
pub data Inputs { model: Model, observations: List<Observation> }

pub type Posterior {
  pub readonly model: Model,
  pub readonly observations: List<Observation>,
  // A copy of those two for samples to share, so that drawing one doesn't have to copy them.
  internal readonly inputs: Frozen<Inputs>,
  waypoints: List<Waypoint>,
}
  claim identical(@inputs.model, @model) and identical(@inputs.observations, @observations)
  claim filter.is_chain(@waypoints, @model, @observations)
    and filter.heeds_all(@waypoints, @observations)

// The observations can be in any order. Those with the same date are taken in the order given.
pub fn Posterior.new(take model: Model, take observations: List<Observation>) -> Posterior
    fails EvidenceError {
  // Evidence that's well formed is accepted just if it can be explained. Otherwise the observation
  // that's reported can't be, though all those before it can.
  claim (succeeds or fails :impossible(_))
    == observation.are_well_formed(old observations, (old model).states)
  claim if fails :impossible(index) {
    filter.is_inexplicable(old model, old observations, index)
      and filter.are_explicable_before(old model, old observations, index)
  }

  claim if fails fault { fault.is_true_of(old observations, (old model).states) }
  claim if succeeds { filter.are_explicable(old model, old observations) }
  claim if succeeds {
    identical(result.model, old model) and identical(result.observations, old observations)
  }

  claim never panics
  claim terminates

  observation.check(observations, model.states)
  waypoints = filter.forward(model, observations)
  inputs = Frozen.of(Inputs { model, observations })
  Posterior { model, observations, inputs, waypoints }
}

// The earliest time that an observation gives, where every history starts.
pub fn Posterior.start(self) -> Moment {
  claim any observation in @observations { observation.start() == result }
  claim every observation in @observations { result <= observation.start() }

  @waypoints[0].at
}

// The latest time that an observation gives, where every history ends.
pub fn Posterior.end(self) -> Moment {
  claim any observation in @observations { observation.end() == result }
  claim every observation in @observations { observation.end() <= result }

  @waypoints[@waypoints.size - 1].at
}

// Draws one history, each as often as the model and the observations make it likely.
pub fn Posterior.draw(self, edit rng: Rng) -> History {
  claim @is_explained_by(result) and result.start() == @start() and result.end() == @end()

  // The recursion halves a span, and so is at most 61 calls deep.
  claim never panics except ["deep recursion"]
  claim terminates

  drawing.draw(edit rng, @model, @observations, @waypoints)
}

// The highest likelihood that the observation at a position gives to any history that's possible.
internal fn Posterior.highest_likelihood(self, index: Int) -> Weight {
  require 0 <= index < @observations.size
  claim never panics

  seen = @observations[index].seen
  states = filter.possible_states(@waypoints, index, @model, @observations)
  weight.largest(states.size, option => seen.likelihood(@model.states[states[option]]))
}

// The rules for a drawn history. That its stays have no gaps or overlaps is a claim of its type.
pub spec fn Inputs.are_explained_by(self, history: History) -> Bool {
  history.states == @model.states
    and history.obeys(@model)
    and (every observation in @observations { history.agrees_with(observation) })
    and observation.is_start(history.start(), @observations)
    and observation.is_end(history.end(), @observations)
}

pub spec fn Posterior.is_explained_by(self, history: History) -> Bool {
  @inputs.are_explained_by(history)
}
