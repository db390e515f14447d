// The spec's machine, which wears out and then breaks for good.
import histories { Model, Observation, Rate }

pub fn machine() -> Model {
  Model(
    ["working", "worn", "broken"],
    [Rate { from: "working", to: "worn", per: 48h }, Rate { from: "worn", to: "broken", per: 24h }],
  )
}

pub fn day(number: Int) -> Moment { Moment.epoch() + number * 24h }

pub fn saw(state: Str, at: Moment) -> Observation { Observation { at, seen: :certainly(state) } }
