// What can happen during a leg. It's the model without the jumps that the leg rules out, and with a
// copy of each state for each set of observations that may still be owed something.
part proofs/stage

import ./engine/span { Span }
import ./engine/weight { Weight }
import ./ladders { Ladders }
import ./leg { Leg }
import ./model { Model }
import ./observation { Observation }

// A state, and the observations that have started but haven't yet had what they call for. Each is
// known by its position in its list.
pub data Situation { state: Int, owed: List<Int> }

Situation is Ordered

// The spans take these situations as their states.
pub type Stage {
  pub readonly leg: Leg,
  pub readonly situations: List<Situation>,
  // For each situation, the one at the end of the previous stage that turns into it, if any.
  pub readonly origins: List<Int?>,
  pub readonly spans: Frozen<List<Span>>,
}
  claim @origins.size == @situations.size
  claim span.is_ladder(@spans, @situations.size) and span.can_fill(@spans, @leg.length())

// No stretch or entry has a say in the first leg, so the model's own spans serve.
pub fn Stage.first(model: Model, leg: Leg) -> Stage {
  claim identical(result.leg, leg) and result.is_plain(model)
  claim every observations: List<Observation> {
    if leg.fits(observations, model.states) and leg.is_first(observations) {
      result.fits(model, observations)
    }
  }

  situations = List.filled_by(model.states.size, state => Situation { state, owed: [] })
  Stage { leg, situations, origins: situations.map(_ => none), spans: model.spans }
}

// The stage for the next leg, given the weight of each situation at the end of this one.
pub fn Stage.next(
  self,
  belief: [Weight],
  leg: Leg,
  model: Model,
  observations: [Observation],
  edit ladders: Ladders,
) -> Stage {
  require belief.size == @situations.size
  proved require @fits(model, observations) and leg.fits(observations, model.states)
  proved require leg.length() <= ladders.period
  claim never panics
  claim ladders.period == old ladders.period
  claim identical(result.leg, leg) and result.fits(model, observations)

  // The origins are just the situations that were possible.
  claim every to, origin in result.origins {
    if origin is some(from) {
      0 <= from < belief.size
        and belief[from].is_possible()
        and result.takes_over(to, @situations[from], model, observations)
    }
  }

  claim every from in 0..belief.size {
    if belief[from].is_possible() {
      any to, origin in result.origins {
        origin is not none and result.takes_over(to, @situations[from], model, observations)
      }
    }
  }

  // Those that are impossible are left behind, and with them the debts that have fallen due.
  starts = List.filled_by(belief.size, from => {
    if belief[from].is_possible() {
      some(@situations[from].starting(leg, model, observations))
    } else {
      none
    }
  })

  var situations = reachable(starts.filter_map(each => each), leg, model, observations)
  sort_by_windows(edit situations, leg, model, observations)
  origins = situations.map(each => starts.find(some(each)))
  prove every start in starts {
    if start is some(each) { situations.has(each) }
  }

  Stage.among(situations, origins, leg, model, observations, edit ladders)
}

fn Stage.among(
  take situations: List<Situation>,
  take origins: List<Int?>,
  leg: Leg,
  model: Model,
  observations: [Observation],
  edit ladders: Ladders,
) -> Stage {
  require origins.size == situations.size
  proved require leg.fits(observations, model.states) and leg.length() <= ladders.period
  proved require are_complete(situations, leg, model, observations)
  claim identical(result.situations, old situations) and identical(result.origins, old origins)
  claim identical(result.leg, leg) and result.fits(model, observations)
  claim ladders.period == old ladders.period
  claim never panics

  links = situations.map(from => from.links(situations, leg, model, observations))
  spans = ladders.get(model, situations.map(each => each.state), links, leg.length())
  Stage { leg, situations, origins, spans }
}

// Takes on the debts that start with a leg, unless being in this state already settles them.
fn Situation.starting(self, leg: Leg, model: Model, observations: [Observation]) -> Situation {
  require 0 <= @state < model.states.size
  claim result.starts_from(self, leg, model, observations)

  debts = unsettled(leg.debts, observations, model.states[@state], leg.start)
  Situation { state: @state, owed: @owed + debts }
}

// Whether one jump during a leg can lead from this situation to each of some others.
fn Situation.links(
  self,
  others: [Situation],
  leg: Leg,
  model: Model,
  observations: [Observation],
) -> List<Bool> {
  require 0 <= @state < model.states.size, leg.may_enter.size == model.states.size
  proved require every each in others { 0 <= each.state < model.states.size }
  claim result.size == others.size and every position, to in others {
    result[position]
      == (model.spans[0].can_move(@state, to.state)
        and leg.may_enter[to.state]
        and to.owed == still_owed(@owed, observations, model.states[to.state], leg.end))
  }

  claim never panics

  others.map(
    to => model.spans[0].moves[@state][to.state].is_possible()
      and leg.may_enter[to.state]
      and to.owed == unsettled(@owed, observations, model.states[to.state], leg.end)
  )
}

// What's still owed after arriving in a state. All the moments of a leg are alike in this.
fn unsettled(owed: [Int], observations: [Observation], state: Str, at: Moment) -> List<Int> {
  claim result == still_owed(owed, observations, state, at)

  owed.filter(
    index => not (observations.get(index) is some(each) and each.is_settled_by(state, at))
  )
}

// The situations that a leg starts with, and all that its jumps might lead to. They're sorted, so
// that legs which are alike get the same ladder.
fn reachable(
  starts: [Situation],
  leg: Leg,
  model: Model,
  observations: [Observation],
) -> List<Situation> {
  require leg.may_enter.size == model.states.size
  proved require every each in starts { 0 <= each.state < model.states.size }
  claim are_complete(result, leg, model, observations) and every each in starts { result.has(each) }

  // Neither a second visit nor the order of visits matters, so one pass finds every set of debts.
  var debts = List<List<Int>>()
  for each in starts { debts.push_unique(each.owed) }
  for state, name in model.states {
    invariant every each in starts { debts.has(each.owed) }
    invariant are_closed(debts, state, leg, model, observations)

    if not leg.may_enter[state] { continue }
    spec before = debts
    for left in debts.map(owed => unsettled(owed, observations, name, leg.end)) {
      debts.push_unique(left)
    }

    proof stay_closed(before, debts, state, leg, model, observations)
  }

  var situations = copy starts
  for state, name in model.states {
    invariant every each in starts { situations.has(each) }
    invariant every each in situations {
      0 <= each.state < model.states.size and debts.has(each.owed)
    }

    invariant every earlier in 0..state {
      every owed in debts {
        if leg.may_enter[earlier] {
          any to in situations {
            to.state == earlier
              and to.owed == still_owed(owed, observations, model.states[earlier], leg.end)
          }
        }
      }
    }

    if not leg.may_enter[state] { continue }
    for owed in debts {
      situations.push(Situation { state, owed: unsettled(owed, observations, name, leg.end) })
    }
  }

  spec all = situations
  situations.sort()
  situations.dedup()
  prove every each in all { situations.has(each) }
  prove every each in situations { all.has(each) }
  prove every each in situations { debts.has(each.owed) }
  prove every state, name in model.states {
    every owed in debts {
      if leg.may_enter[state] {
        any to in situations {
          to.state == state and to.owed == still_owed(owed, observations, name, leg.end)
        }
      }
    }
  }

  situations
}

// Sorts each state's situations by what their windows call for, and not by where those are in the
// caller's list, so that the same windows always get the same ladder.
fn sort_by_windows(
  edit situations: List<Situation>,
  leg: Leg,
  model: Model,
  observations: [Observation],
) {
  proved require are_complete(situations, leg, model, observations)
  claim are_complete(situations, leg, model, observations)
  claim every each in old situations { situations.has(each) }
  claim never panics

  var windows = List<Int>()
  for each in situations {
    invariant every window in windows { 0 <= window < observations.size }

    for index in each.owed {
      invariant every window in windows { 0 <= window < observations.size }

      if observations.get(index)?.seen is some(:at_some_time(_, _)) { windows.push_unique(index) }
    }
  }

  // The order decides which histories a seed gives, so it's only changed where windows overlap.
  if windows.size < 2 { return }
  ranked = windows.map(index => (rank(observations[index], leg, model), index)).sorted()
  windows = ranked.map(((_, index)) => index)
  situations.sort_with((a, b) => a.sorts_before(b, windows))
}

// Within a state, the first window that only one of them owes decides.
fn Situation.sorts_before(self, other: Situation, windows: [Int]) -> Bool {
  if @state != other.state { return @state < other.state }
  windows.first_where(index => @owed.has(index) != other.owed.has(index)) is some(first)
    and other.owed.has(first)
}

// What matters most of a window is which jumps would settle it. The rest decides which other
// windows may be owed without it.
fn rank(window: Observation, leg: Leg, model: Model) -> (List<Bool>, Moment, List<Bool>) {
  require leg.may_enter.size == model.states.size

  listed = model.states.map(state => window.is_settled_by(state, window.at))
  (List.filled_by(listed.size, state => listed[state] and leg.may_enter[state]), window.at, listed)
}

// These are the terms of the claims.

// Whether one microsecond holds just the jumps that the model and the leg permit, and each of them
// settles the debts that it should.
pub spec fn Stage.fits(self, rules: Model, observations: [Observation]) -> Bool {
  opaque

  @leg.fits(observations, rules.states)
    and (every each in @situations { 0 <= each.state < rules.states.size })
    and (every from, before in @situations {
      every to, after in @situations {
        if @spans[0].can_move(from, to) {
          rules.spans[0].can_move(before.state, after.state)
            and @leg.may_enter[after.state]
            and after.owed
              == still_owed(before.owed, observations, rules.states[after.state], @leg.end)
        }
      }
    })
    and every from, before in @situations {
      every state in 0..rules.states.size {
        if rules.spans[0].can_move(before.state, state) and @leg.may_enter[state] {
          any to, after in @situations { after.state == state and @spans[0].can_move(from, to) }
        }
      }
    }
}

// Whether its situations are the model's states, with nothing owed.
pub spec fn Stage.is_plain(self, model: Model) -> Bool {
  @situations.size == model.states.size
    and every state, each in @situations { each.state == state and each.owed.is_empty() }
}

// Whether the situation at a position is what one from the previous stage turns into.
pub spec fn Stage.takes_over(
  self,
  position: Int,
  before: Situation,
  model: Model,
  observations: [Observation],
) -> Bool {
  @situations.get(position) is some(after) and after.starts_from(before, @leg, model, observations)
}

pub spec fn Situation.starts_from(
  self,
  before: Situation,
  leg: Leg,
  model: Model,
  observations: [Observation],
) -> Bool {
  @state == before.state
    and model.states.get(@state) is some(name)
    and @owed == before.owed + still_owed(leg.debts, observations, name, leg.start)
}

pub spec fn still_owed(owed: [Int], observations: [Observation], state: Str, at: Moment) -> [Int] {
  owed.filter(
    index => not (observations.get(index) is some(each) and each.is_settled_by(state, at))
  )
}
