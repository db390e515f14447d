// What can happen during a leg. It's the model without the jumps that the leg rules out, and with a
// copy of each state for each set of observations that may still be owed something.
import ./engine/span { Span }
import ./engine/weight { Weight }
import ./ladders { Ladders }
import ./leg { Leg }
import ./model { Model }
import ./observation { Observation }
import ./ordering
import ./situation { Situation, are_complete, still_owed }

// The spans take these situations as their states.
pub type Stage {
  pub readonly leg: Leg,
  pub readonly situations: List<Situation>,
  // For each situation, the one at the end of the previous stage that turns into it, if any.
  pub readonly origins: List<Int?>,
  pub readonly spans: Frozen<List<Span>>,
}
  claim @origins.size == @situations.size
  claim span.is_ladder(@spans, @situations.size) and span.can_fill(@spans, @leg.length())

// No stretch or entry has a say in the first leg, so the model's own spans serve.
pub fn Stage.first(model: Model, leg: Leg) -> Stage {
  claim identical(result.leg, leg) and result.is_plain(model)
  claim every observations: List<Observation> {
    if leg.fits(observations, model.states) and leg.is_first(observations) {
      result.fits(model, observations)
    }
  }

  situations = List.filled_by(model.states.size, state => Situation { state, owed: [] })
  Stage { leg, situations, origins: situations.map(_ => none), spans: model.spans }
}

// The stage for the next leg, given the weight of each situation at the end of this one.
pub fn Stage.next(
  self,
  belief: [Weight],
  leg: Leg,
  model: Model,
  observations: [Observation],
  edit ladders: Ladders,
) -> Stage {
  require belief.size == @situations.size
  proved require @fits(model, observations) and leg.fits(observations, model.states)
  proved require leg.length() <= ladders.period
  claim never panics
  claim ladders.period == old ladders.period
  claim identical(result.leg, leg) and result.fits(model, observations)

  // The origins are just the situations that were possible.
  claim every to, origin in result.origins {
    if origin is some(from) {
      0 <= from < belief.size
        and belief[from].is_possible()
        and result.takes_over(to, @situations[from], model, observations)
    }
  }

  claim every from in 0..belief.size {
    if belief[from].is_possible() {
      any to, origin in result.origins {
        origin is not none and result.takes_over(to, @situations[from], model, observations)
      }
    }
  }

  // Those that are impossible are left behind, and with them the debts that have fallen due.
  starts = List.filled_by(belief.size, from => {
    if belief[from].is_possible() {
      some(@situations[from].starting(leg, model, observations))
    } else {
      none
    }
  })

  var situations = situation.reachable(starts.filter_map(each => each), leg, model, observations)
  ordering.arrange(edit situations, leg, model, observations)
  origins = situations.map(each => starts.find(some(each)))
  prove every start in starts {
    if start is some(each) { situations.has(each) }
  }

  Stage.among(situations, origins, leg, model, observations, edit ladders)
}

fn Stage.among(
  take situations: List<Situation>,
  take origins: List<Int?>,
  leg: Leg,
  model: Model,
  observations: [Observation],
  edit ladders: Ladders,
) -> Stage {
  require origins.size == situations.size
  proved require leg.fits(observations, model.states) and leg.length() <= ladders.period
  proved require are_complete(situations, leg, model, observations)
  claim identical(result.situations, old situations) and identical(result.origins, old origins)
  claim identical(result.leg, leg) and result.fits(model, observations)
  claim ladders.period == old ladders.period
  claim never panics

  links = situations.map(from => from.links(situations, leg, model, observations))
  spans = ladders.get(model, situations.map(each => each.state), links, leg.length())
  Stage { leg, situations, origins, spans }
}

// These are the terms of the claims.

// Whether one microsecond holds just the jumps that the model and the leg permit, and each of them
// settles the debts that it should.
pub spec fn Stage.fits(self, rules: Model, observations: [Observation]) -> Bool {
  opaque

  @leg.fits(observations, rules.states)
    and (every each in @situations { 0 <= each.state < rules.states.size })
    and (every from, before in @situations {
      every to, after in @situations {
        if @spans[0].can_move(from, to) {
          rules.spans[0].can_move(before.state, after.state)
            and @leg.may_enter[after.state]
            and after.owed
              == still_owed(before.owed, observations, rules.states[after.state], @leg.end)
        }
      }
    })
    and every from, before in @situations {
      every state in 0..rules.states.size {
        if rules.spans[0].can_move(before.state, state) and @leg.may_enter[state] {
          any to, after in @situations { after.state == state and @spans[0].can_move(from, to) }
        }
      }
    }
}

// Whether its situations are the model's states, with nothing owed.
pub spec fn Stage.is_plain(self, model: Model) -> Bool {
  @situations.size == model.states.size
    and every state, each in @situations { each.state == state and each.owed.is_empty() }
}

// Whether the situation at a position is what one from the previous stage turns into.
pub spec fn Stage.takes_over(
  self,
  position: Int,
  before: Situation,
  model: Model,
  observations: [Observation],
) -> Bool {
  @situations.get(position) is some(after) and after.starts_from(before, @leg, model, observations)
}
