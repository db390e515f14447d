// What can happen during a leg. It's the model without the jumps that the leg rules out, and with a
// copy of each state for each set of observations that may still be owed something.
import ./engine/span { Span }
import ./engine/weight { Weight }
import ./leg { Leg }
import ./model { Model }
import ./observation { Observation }

// A state, and the observations that have started but haven't yet had what they call for. Each is
// known by its position in its list.
pub data Situation { state: Int, owed: List<Int> }

Situation is Ordered

// The spans take these situations as their states.
pub type Stage {
  pub readonly leg: Leg,
  pub readonly situations: List<Situation>,
  // For each situation, the one at the end of the previous stage that turns into it, if any.
  pub readonly origins: List<Int?>,
  pub readonly spans: Frozen<List<Span>>,
}

// No stretch has a say in the first leg, so the model's own spans serve.
pub fn Stage.first(model: Model, leg: Leg) -> Stage {
  situations = List.filled_by(model.states.size, state => Situation { state, owed: [] })
  Stage { leg, situations, origins: situations.map(_ => none), spans: model.spans }
}

// The stage for the next leg, given the weight of each situation at the end of this one.
pub fn Stage.next(
  self,
  belief: [Weight],
  leg: Leg,
  model: Model,
  observations: [Observation],
  edit ladders: Ladders,
) -> Stage {
  require belief.size == @situations.size

  // Those that are impossible are left behind, and with them the debts that have fallen due.
  possible = List.filled_by(belief.size, from => from).filter(from => belief[from].is_possible())
  starts = possible.map(from => @situations[from].starting(leg, model, observations))
  situations = reachable(starts, leg, model, observations)
  origins = situations.map(each => starts.find(each).map(position => possible[position]))

  links = situations.map(from => situations.map(to => from.leads_to(to, leg, model, observations)))
  spans = ladders.get(model, situations.map(each => each.state), links, leg.length())
  Stage { leg, situations, origins, spans }
}

// Takes on the debts that start with a leg, unless being in this state already settles them.
fn Situation.starting(self, leg: Leg, model: Model, observations: [Observation]) -> Situation {
  debts = unsettled(leg.debts, observations, model.states[@state], leg.start)
  Situation { state: @state, owed: @owed + debts }
}

// Whether one jump during a leg can lead from this situation to another.
fn Situation.leads_to(
  self,
  to: Situation,
  leg: Leg,
  model: Model,
  observations: [Observation],
) -> Bool {
  model.spans[0].moves[@state][to.state].is_possible()
    and leg.may_enter[to.state]
    and to.owed == unsettled(@owed, observations, model.states[to.state], leg.end)
}

// What's still owed after arriving in a state. All the moments of a leg are alike in this.
fn unsettled(owed: [Int], observations: [Observation], state: Str, at: Moment) -> List<Int> {
  owed.filter(
    index => not (observations.get(index) is some(each) and each.is_settled_by(state, at))
  )
}

// The situations that a leg starts with, and all that its jumps might lead to. They're sorted, so
// that legs which are alike get the same ladder.
fn reachable(
  starts: [Situation],
  leg: Leg,
  model: Model,
  observations: [Observation],
) -> List<Situation> {
  // Neither a second visit nor the order of visits matters, so one pass finds every set of debts.
  var debts = List<List<Int>>()
  for each in starts { debts.push_unique(each.owed) }
  for state, name in model.states {
    if not leg.may_enter[state] { continue }
    for left in debts.map(owed => unsettled(owed, observations, name, leg.end)) {
      debts.push_unique(left)
    }
  }

  var situations = copy starts
  for state, name in model.states {
    if not leg.may_enter[state] { continue }
    for owed in debts {
      situations.push(Situation { state, owed: unsettled(owed, observations, name, leg.end) })
    }
  }

  situations.sort()
  situations.dedup()
  situations
}

// The ladders that have been made for one period. Each takes as long to make as a model does, and a
// logbook tends to need the same few again and again.
pub type Ladders { period: Duration, made: Map<Shape, Frozen<List<Span>>> = Map() }

// All that a ladder depends on besides the model, which is the state of each situation, and which
// of them lead to which.
data Shape { states: List<Int>, links: List<List<Bool>>, longest: Duration }

pub fn Ladders.new(period: Duration) -> Ladders { Ladders { period } }

fn Ladders.get(
  edit self,
  model: Model,
  take states: List<Int>,
  take links: List<List<Bool>>,
  length: Duration,
) -> Frozen<List<Span>> {
  // Every stretch ends with a leg of one microsecond, which needs no doubling. Longer legs share a
  // ladder, whatever their lengths.
  shape = Shape { states, links, longest: if length == 1us { length } else { @period } }
  if shape.is_whole(model) { return model.spans }
  @made.get_or_insert_by(shape, () => Frozen.of(shape.ladder(model)))
}

// Whether it's the model itself, as it is between stretches.
fn Shape.is_whole(self, model: Model) -> Bool {
  @states == List.filled_by(model.states.size, state => state)
    and @links == model.spans[0].moves.map(row => row.map(chance => chance.is_possible()))
}

// The chance of a jump that's ruled out is dropped, and not shared out among the others. That's
// what keeps the odds of the remaining histories relative to each other.
fn Shape.ladder(self, model: Model) -> List<Span> {
  tick = model.spans[0]
  jumps = List.filled_by(@states.size, from => List.filled_by(@states.size, to => {
    if @links[from][to] { tick.moves[@states[from]][@states[to]] } else { Weight.zero }
  }))

  span.ladder(@states.map(state => tick.stays[state]), jumps, @longest)
}
