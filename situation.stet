// Finds the situations that a leg can be in, and the jumps between them.
part proofs/situation

import ./leg { Leg }
import ./model { Model }
import ./observation { Observation }

// A state, and the observations that have started but haven't yet had what they call for. Each is
// known by its position in its list.
pub data Situation { state: Int, owed: List<Int> }

// Takes on the debts that start with a leg, unless being in this state already settles them.
pub fn Situation.starting(self, leg: Leg, model: Model, observations: [Observation]) -> Situation {
  require 0 <= @state < model.states.size
  claim result.starts_from(self, leg, model, observations)

  debts = unsettled(leg.debts, observations, model.states[@state], leg.start)
  Situation { state: @state, owed: @owed + debts }
}

// Whether one jump during a leg can lead from this situation to each of some others.
pub fn Situation.links(
  self,
  others: [Situation],
  leg: Leg,
  model: Model,
  observations: [Observation],
) -> List<Bool> {
  require 0 <= @state < model.states.size, leg.may_enter.size == model.states.size
  proved require every each in others { 0 <= each.state < model.states.size }
  claim result.size == others.size and every position, to in others {
    result[position]
      == (model.spans[0].can_move(@state, to.state)
        and leg.may_enter[to.state]
        and to.owed == still_owed(@owed, observations, model.states[to.state], leg.end))
  }

  claim never panics

  others.map(
    to => model.spans[0].moves[@state][to.state].is_possible()
      and leg.may_enter[to.state]
      and to.owed == unsettled(@owed, observations, model.states[to.state], leg.end)
  )
}

// What's still owed after arriving in a state. All the moments of a leg are alike in this. The
// claims have their own `still_owed`, so that a slip here can't change them too.
fn unsettled(owed: [Int], observations: [Observation], state: Str, at: Moment) -> List<Int> {
  claim result == still_owed(owed, observations, state, at)

  owed.filter(
    index => not (observations.get(index) is some(each) and each.is_settled_by(state, at))
  )
}

// The situations that a leg starts with, and all that its jumps might lead to. ordering.stet puts
// them in order.
pub fn reachable(
  starts: [Situation],
  leg: Leg,
  model: Model,
  observations: [Observation],
) -> List<Situation> {
  require leg.may_enter.size == model.states.size
  proved require every each in starts { 0 <= each.state < model.states.size }
  claim are_complete(result, leg, model, observations) and every each in starts { result.has(each) }

  // Neither a second visit nor the order of visits matters, so one pass finds every set of debts.
  var debts = List<List<Int>>()
  for each in starts { debts.push_unique(each.owed) }
  for state, name in model.states {
    invariant every each in starts { debts.has(each.owed) }
    invariant are_closed(debts, state, leg, model, observations)

    if not leg.may_enter[state] { continue }
    spec before = debts
    for left in debts.map(owed => unsettled(owed, observations, name, leg.end)) {
      debts.push_unique(left)
    }

    proof stay_closed(before, debts, state, leg, model, observations)
  }

  var situations = copy starts
  for state, name in model.states {
    invariant every each in starts { situations.has(each) }
    invariant every each in situations {
      0 <= each.state < model.states.size and debts.has(each.owed)
    }

    invariant every earlier in 0..state {
      every owed in debts {
        if leg.may_enter[earlier] {
          any to in situations {
            to.state == earlier
              and to.owed == still_owed(owed, observations, model.states[earlier], leg.end)
          }
        }
      }
    }

    if not leg.may_enter[state] { continue }
    for owed in debts {
      situations.push_unique(Situation {
        state,
        owed: unsettled(owed, observations, name, leg.end),
      })
    }
  }

  prove every state, name in model.states {
    every owed in debts {
      if leg.may_enter[state] {
        any to in situations {
          to.state == state and to.owed == still_owed(owed, observations, name, leg.end)
        }
      }
    }
  }

  situations
}

// These are the terms of the claims.

// Whether every jump that a leg permits leads from one of these situations to another.
pub spec fn are_complete(
  situations: [Situation],
  leg: Leg,
  model: Model,
  observations: [Observation],
) -> Bool {
  opaque

  leg.may_enter.size == model.states.size and every from in situations {
    0 <= from.state < model.states.size and every state, name in model.states {
      if leg.may_enter[state] {
        any to in situations {
          to.state == state and to.owed == still_owed(from.owed, observations, name, leg.end)
        }
      }
    }
  }
}

pub spec fn Situation.starts_from(
  self,
  before: Situation,
  leg: Leg,
  model: Model,
  observations: [Observation],
) -> Bool {
  @state == before.state
    and model.states.get(@state) is some(name)
    and @owed == before.owed + still_owed(leg.debts, observations, name, leg.start)
}

pub spec fn still_owed(owed: [Int], observations: [Observation], state: Str, at: Moment) -> [Int] {
  owed.filter(
    index => not (observations.get(index) is some(each) and each.is_settled_by(state, at))
  )
}
