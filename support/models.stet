// The models that several checks use.
import histories { Model, Rate }

pub const machine_states: List<Text> = ["working", "worn", "broken"]

// The spec's machine, which wears out and then breaks for good.
pub fn machine() -> Model {
  Model(machine_states, [
    Rate { from: "working", to: "worn", per: 48h },
    Rate { from: "worn", to: "broken", per: 24h },
  ])
}

// The machine of the logbooks, which can recover and be repaired.
pub fn repairable() -> Model {
  Model(machine_states, [
    Rate { from: "working", to: "worn", per: 72h },
    Rate { from: "worn", to: "working", per: 48h },
    Rate { from: "worn", to: "broken", times: 0.5, per: 24h },
    Rate { from: "broken", to: "working", per: 24h },
  ])
}

// A queue's states are its lengths, from "0" up. It grows by one once an hour, and shrinks as
// often.
pub fn queue(lengths: Size) -> Model {
  states = List.filled_by(lengths, length => "{length}")
  var rates = List<Rate>()
  for length in 1..states.size {
    rates.push(Rate { from: states[length - 1], to: states[length], per: 1h })
    rates.push(Rate { from: states[length], to: states[length - 1], per: 1h })
  }

  Model(states, rates)
}
