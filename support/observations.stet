// Short ways to write times and observations.
import histories { Observation }

pub const year = 365 * 24h

pub fn day(number: Int) -> Moment { Moment.epoch() + number * 24h }

pub fn hour(number: Int) -> Moment { Moment.epoch() + number * 1h }

pub fn saw(state: Str, at: Moment) -> Observation { Observation { at, seen: :certainly(state) } }

// Gives each of some states the likelihood at the same position.
pub fn hint(states: [Text], likelihoods: [F64], at: Moment) -> Observation {
  require likelihoods.size == states.size

  Observation {
    at,
    seen: :likelihoods(List.filled_by(states.size, i => (states[i], likelihoods[i]))),
  }
}

pub fn throughout(states: List<Text>, start: Moment, end: Moment) -> Observation {
  Observation { at: start, seen: :throughout(states, until: end) }
}

pub fn at_some_time(states: List<Text>, start: Moment, end: Moment) -> Observation {
  Observation { at: start, seen: :at_some_time(states, until: end) }
}

pub fn entered(state: Str, at: Moment) -> Observation { Observation { at, seen: :entered(state) } }
