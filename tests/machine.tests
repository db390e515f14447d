// The spec's machine, which wears out and then breaks for good.
import histories { Model, Observation, Rate }

pub fn machine() -> Model {
  Model(
    ["working", "worn", "broken"],
    [Rate { from: "working", to: "worn", per: 48h }, Rate { from: "worn", to: "broken", per: 24h }],
  )
}

pub fn day(number: Int) -> Moment { Moment.epoch() + number * 24h }

pub fn saw(state: Str, at: Moment) -> Observation { Observation { at, seen: :certainly(state) } }

pub fn throughout(states: List<Text>, start: Moment, end: Moment) -> Observation {
  Observation { at: start, seen: :throughout(states, until: end) }
}

pub fn at_some_time(states: List<Text>, start: Moment, end: Moment) -> Observation {
  Observation { at: start, seen: :at_some_time(states, until: end) }
}

pub fn entered(state: Str, at: Moment) -> Observation { Observation { at, seen: :entered(state) } }

// The machine of the logbooks, which can recover and be repaired.
pub fn repairable() -> Model {
  Model(
    ["working", "worn", "broken"],
    [
      Rate { from: "working", to: "worn", per: 72h },
      Rate { from: "worn", to: "working", per: 48h },
      Rate { from: "worn", to: "broken", times: 0.5, per: 24h },
      Rate { from: "broken", to: "working", per: 24h },
    ],
  )
}
