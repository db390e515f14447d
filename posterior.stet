// The histories that a model and some observations leave possible, and how likely each one is.
import random { Rng }
import ./drawing
import ./filter { Waypoint }
import ./history { History }
import ./model { Model }
import ./observation { EvidenceError, Observation }

pub type Posterior {
  pub readonly model: Model,
  pub readonly observations: List<Observation>,
  waypoints: List<Waypoint>,
}

// The observations can be in any order. Those at the same moment are taken in the order given.
pub fn Posterior.new(take model: Model, take observations: List<Observation>) -> Posterior
    fails EvidenceError {
  observation.check(observations, model.states)
  waypoints = filter.forward(model, observations)
  Posterior { model, observations, waypoints }
}

// The time of the earliest observation, where every history starts.
pub fn Posterior.start(self) -> Moment { @waypoints[0].at }

// The time of the latest observation, where every history ends.
pub fn Posterior.end(self) -> Moment { @waypoints[@waypoints.size - 1].at }

// Draws one history, each as often as the model and the observations make it likely.
pub fn Posterior.draw(self, edit rng: Rng) -> History { drawing.draw(edit rng, @model, @waypoints) }
