// Why `reachable` finds every situation that a leg's jumps can lead to.
part of situation

// Whether a jump into any of the first few states leads from one of these sets of debts to another.
spec fn are_closed(
  debts: [List<Int>],
  count: Int,
  leg: Leg,
  model: Model,
  observations: [Observation],
) -> Bool {
  require count <= model.states.size, leg.may_enter.size == model.states.size

  every state in 0..count {
    every owed in debts {
      if leg.may_enter[state] {
        any left in debts {
          left == still_owed(owed, observations, model.states[state], leg.end)
        }
      }
    }
  }
}

proof fn stay_closed(
  before: [List<Int>],
  after: [List<Int>],
  state: Int,
  leg: Leg,
  model: Model,
  observations: [Observation],
) {
  require 0 <= state < model.states.size, leg.may_enter.size == model.states.size

  spec name = model.states[state]

  require are_closed(before, state, leg, model, observations)
  require every owed in before {
    after.has(owed) and any left in after { left == still_owed(owed, observations, name, leg.end) }
  }

  require every left in after {
    before.has(left) or any owed in before { left == still_owed(owed, observations, name, leg.end) }
  }

  claim are_closed(after, state + 1, leg, model, observations)

  prove every other in 0..=state {
    every owed in before {
      still_owed(
        still_owed(owed, observations, name, leg.end),
        observations,
        model.states[other],
        leg.end,
      )
        == still_owed(
          still_owed(owed, observations, model.states[other], leg.end),
          observations,
          name,
          leg.end,
        )
    }
  } by {
    settling_commutes(owed, observations, name, model.states[other], leg.end)
  }
}

proof fn settling_commutes(owed: [Int], observations: [Observation], a: Str, b: Str, at: Moment) {
  // A proof's text has no limit, but these are passed to code, which does.
  require a.size <= Size.max_items(), b.size <= Size.max_items()
  claim still_owed(still_owed(owed, observations, a, at), observations, b, at)
    == still_owed(still_owed(owed, observations, b, at), observations, a, at)
  claim still_owed(still_owed(owed, observations, a, at), observations, a, at)
    == still_owed(owed, observations, a, at)
}
