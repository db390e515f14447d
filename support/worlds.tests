// Small worlds, which last for so few ticks that every path can be listed. Where a tick is one
// microsecond, a path is a whole history. The listing is written from the spec, and uses only the
// package's plain data.
import histories { Model, Observation, Rate }

pub const states: List<Text> = ["a", "b", "c"]

type State = Int where 0 <= it <= 2
type Tick = Int where 0 <= it <= 6
pub type Strength = Int where 0 <= it <= 2

pub type Glimpse = certainly(State) | anything_but(State) | likelihoods([Strength; 3]) | nothing

// Each jump's rate in a tick is a fifth of its strength. The diagonal is ignored.
pub data World { jumps: [[Strength; 3]; 3], first: (Tick, Glimpse), rest: List<(Tick, Glimpse)> }

// The state at each tick from the start of the period, and how likely that is, before scaling.
pub data Path { states: List<Int>, weight: F64 }

pub fn moment(tick: Int) -> Moment { Moment.epoch() + tick * 1us }

// A longer tick slows the whole world down.
pub fn World.model(self, tick: Duration = 1us) -> Model {
  var rates = List<Rate>()
  for from, row in @jumps {
    for to, strength in row {
      if from == to { continue }
      rates.push(Rate { from: states[from], to: states[to], times: F64(strength), per: 5 * tick })
    }
  }

  Model(states, rates)
}

pub fn World.glimpses(self) -> List<(Tick, Glimpse)> { [@first] + @rest }

pub fn World.observations(self, tick: Duration = 1us) -> List<Observation> {
  @glimpses().map(((ticks, glimpse)) => Observation {
    at: Moment.epoch() + ticks * tick,
    seen: match glimpse {
      :certainly(state) => :certainly(states[state])
      :anything_but(state) => :one_of(states.filter(name => name != states[state]))
      :likelihoods(odds) => :likelihoods(List.filled_by(3, i => (states[i], F64(odds[i]))))
      :nothing => :nothing
    },
  })
}

pub fn World.start(self) -> Int {
  @glimpses().map(each => each.0).min() else panic("it has one")
}

pub fn World.end(self) -> Int {
  @glimpses().map(each => each.0).max() else panic("it has one")
}

// Every path over the period that the jumps allow, before anything is observed.
pub fn World.paths(self, tick: Duration = 1us) -> List<Path> {
  chances = List.filled_by(3, from => List.filled_by(3, to => {
    if tick == 1us { @chance(from, to) } else { @unbroken_chance(from, to) }
  }))

  var paths = List.filled_by(3, state => Path { states: [state], weight: 1.0 })
  for done in 0..@end() - @start() {
    paths = paths.flat_map(path => List.filled_by(3, next => Path {
      states: path.states + [next],
      weight: path.weight * chances[path.states[done]][next],
    }))
  }

  paths.filter(path => path.weight > 0.0)
}

fn World.chance(self, from: Int, to: Int) -> F64 {
  if from != to { return F64(@jumps[from][to]) / 5.0 }
  1.0 - F64(@jumps[from][(from + 1) % 3] + @jumps[from][(from + 2) % 3]) / 5.0
}

// The chance of going between two states in a tick that's long enough to count as unbroken time.
// It's the textbook sum over a Poisson's number of steps, each of which may be a jump.
fn World.unbroken_chance(self, from: Int, to: Int) -> F64 {
  var chances = List.filled_by(3, state => if state == from { 1.0 } else { 0.0 })
  var poisson = (-1.0).exp(), sum = 0.0
  for steps in 1..20 {
    sum += poisson * chances[to]
    poisson /= F64(steps)
    chances =
      List.filled_by(3, next => [0, 1, 2].sum(state => chances[state] * @chance(state, next)))
  }

  sum
}

// Weighs paths by the observation at a position, and drops those that it rules out.
pub fn World.weigh(self, paths: [Path], index: Int) -> List<Path> {
  (tick, glimpse) = @glimpses()[index]
  paths.filter_map(path => {
    state = path.states[tick - @start()]
    likelihood = match glimpse {
      :certainly(seen) => if state == seen { 1 } else { 0 }
      :anything_but(absent) => if state == absent { 0 } else { 1 }
      :likelihoods(odds) => odds[state]
      :nothing => 1
    }

    if likelihood == 0 { none } else { Path { ..path, weight: path.weight * F64(likelihood) } }
  })
}

// Every path that explains all the observations.
pub fn World.explanations(self, tick: Duration = 1us) -> List<Path> {
  var paths = @paths(tick)
  for index in 0..@glimpses().size { paths = @weigh(paths, index) }
  paths
}

// The position of the first observation, in order of time, that leaves no path.
pub fn World.first_impossible(self) -> Int? {
  var paths = @paths()
  for tick in @start()..=@end() {
    for index, (at, _) in @glimpses() {
      if at != tick { continue }
      paths = @weigh(paths, index)
      if paths.is_empty() { return index }
    }
  }

  none
}
