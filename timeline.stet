// A history written out as its state at every microsecond, for the claims that say one exists.
//
// They can't say so of a History, which has to fit in memory, since some evidence takes more jumps
// than any list can hold. Like a History, a timeline has at most one jump in a microsecond.
import ./model { Model }
import ./observation { Observation }

pub spec data Timeline { start: Moment, states: List<Text> }

// Whether a model could produce this timeline.
pub spec fn Timeline.obeys(self, rules: Model) -> Bool {
  @states.size > 0
    and (every state in @states { rules.states.has(state) })
    and every i in 1..@states.size {
      @states[i - 1] == @states[i] or model.has_rate(rules.rates, @states[i - 1], @states[i])
    }
}

pub spec fn Timeline.state_at(self, at: Moment) -> Str? { @states.get((at - @start).micros()) }

pub spec fn Timeline.agrees_with(self, observation: Observation) -> Bool {
  match observation.seen {
    :throughout(names, until) => every at: Moment {
      if observation.at <= at < until { @is_among(names, at) }
    }
    :at_some_time(names, until) => any at: Moment {
      observation.at <= at < until and @is_among(names, at)
    }
    :entered(name) => @state_at(observation.at) == name
      and @state_at(observation.at - 1us) is some(before)
      and before != name
    else => @state_at(observation.at) is some(state) and observation.seen.allows(state)
  }
}

pub spec fn Timeline.is_among(self, names: [Text], at: Moment) -> Bool {
  @state_at(at) is some(state) and names.has(state)
}

// Whether it agrees with all the observations that come before the one at a position.
pub spec fn Timeline.agrees_before(self, observations: [Observation], next: Int) -> Bool {
  0 <= next < observations.size and every index, each in observations {
    if observation.comes_before(observations, index, next) { @agrees_with(each) }
  }
}
