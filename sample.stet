// Draws many histories. revision.stet revises them, and ranges.stet works out their ranges.
part revision

import random { Rng }
import ./engine/weight { Weight }
import ./filter
import ./history { History, UnknownState }
import ./observation { EvidenceError, Observation }
import ./posterior { Inputs, Posterior }
import ./ranges { Percent, StateRanges }

pub type HistoryCount = Int where it >= 1

const default_percent = 90

pub type Sample {
  inputs: Frozen<Inputs>,
  // The seed of its newest histories, which depends on every seed that drew or revised it.
  seed: Int,
  pub readonly histories: List<History>,
} where not histories.is_empty()
  claim every history in @histories { @inputs.are_explained_by(history) }

// Draws independent histories. A seed always gives the same ones, and a larger count adds to them.
pub fn Sample.new(posterior: Posterior, count: HistoryCount, seed: Int) -> Sample {
  claim result.histories.size == count and identical(result.inputs, posterior.inputs)
  claim every history in result.histories { posterior.is_explained_by(history) }
  claim never panics except ["deep recursion"]
  claim terminates

  var histories = List<History>()
  for index in 0..count {
    var rng = random.stream(seed, index)
    histories.push(posterior.draw(edit rng))
  }

  Sample { inputs: posterior.inputs, seed, histories }
}

// Returns the ranges for each state, in the model's order.
pub fn Sample.ranges(self, percent: Percent = default_percent) -> List<StateRanges> {
  claim result.size == @inputs.model.states.size
  claim every i, each in result { each.describes(@histories, @inputs.model.states[i], percent) }
  claim never panics

  ranges.of_states(@inputs.model.states, @histories, percent)
}

pub fn Sample.ranges_for(self, state: Str, percent: Percent = default_percent) -> StateRanges
    fails UnknownState {
  claim succeeds == @inputs.model.states.has(state)
  claim if succeeds { result.describes(@histories, state, percent) }
  claim never panics

  if not @inputs.model.states.has(state) { fail UnknownState { name: state } }
  ranges.of_state(state, @histories, percent)
}
