// A history written out as its state at every microsecond, for the claims that say one exists.
//
// They can't say so of a History, which has to fit in memory, since some evidence takes more jumps
// than any list can hold. Like a History, a timeline has at most one jump in a microsecond.
import ./model { Model }
import ./observation { Observation }

pub spec data Timeline { start: Moment, states: List<Text> }

// Whether a model could produce this timeline.
pub spec fn Timeline.obeys(self, rules: Model) -> Bool {
  @states.size > 0
    and (every state in @states { rules.states.has(state) })
    and every i in 1..@states.size {
      @states[i - 1] == @states[i] or model.has_rate(rules.rates, @states[i - 1], @states[i])
    }
}

pub spec fn Timeline.agrees_with(self, observation: Observation) -> Bool {
  @states.get((observation.at - @start).micros()) is some(state) and observation.seen.allows(state)
}

// Whether it agrees with all the observations that come before the one at a position.
pub spec fn Timeline.agrees_before(self, observations: [Observation], next: Int) -> Bool {
  observations.get(next) is some(limit) and every index, each in observations {
    if each.at < limit.at or (each.at == limit.at and index < next) { @agrees_with(each) }
  }
}
