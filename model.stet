// A system's states, and how often it jumps between them.
import ./engine/span { Span }
import ./engine/weight { Weight }

// While the system is in `from`, it jumps to `to` this many times, on average, in each `per`.
pub data Rate { from: Text, to: Text, times: F64 = 1.0, per: Duration }

const longest_duration = (1 << 60) * 1us

// A number is a position in the list of rates.
pub type ModelError =
  | no_states
  | repeated_state(Text)
  | unknown_state(Int, Text)
  | jump_to_itself(Int)
  | repeated_rate(Int)
  | invalid_rate(Int)
  | per_too_long(Int)
  | too_fast(Text)

ModelError is Shown {
  fn text(self) -> Text {
    match self {
      :no_states => "a model needs at least one state"
      :repeated_state(state) => "the state \"{state}\" is listed twice"
      :unknown_state(index, state) => "rates[{index}] names \"{state}\", which isn't a state"
      :jump_to_itself(index) => "rates[{index}] jumps from a state to itself"
      :repeated_rate(index) => "rates[{index}] is for the same jump as an earlier rate"
      :invalid_rate(index) =>
        "rates[{index}] needs a finite `times` of 0 or more, and a `per` over 0"
      :per_too_long(index) =>
        "rates[{index}] has a `per` that's too long for a Duration, so scale it and `times` down"
      :too_fast(state) =>
        "\"{state}\" is left once a microsecond or more, which is too fast to date"
    }
  }
}

pub type Model {
  pub readonly states: Frozen<List<Text>>,
  pub readonly rates: List<Rate>,
  internal readonly spans: Frozen<List<Span>>,
}
  claim is_well_formed(@states, @rates)
  claim span.is_ladder(@spans, @states.size) and span.can_fill(@spans, longest_duration)
  // One microsecond can hold just the jumps that the rates permit.
  claim every from in 0..@states.size {
    every to in 0..@states.size {
      @spans[0].can_move(from, to) == has_rate(@rates, @states[from], @states[to])
    }
  }

// A jump is permitted only if it has a rate, and that rate isn't 0.
pub fn Model.new(take states: List<Text>, take rates: List<Rate>) -> Model fails ModelError {
  claim if succeeds {
    result.states == old states and identical(result.rates, old rates)
  }

  claim (succeeds or fails :too_fast(_)) == is_well_formed(old states, old rates)
  claim if fails fault { fault.is_true_of(old states, old rates) }
  claim never panics
  claim terminates

  check_states(states)
  check_rates(states, rates)

  var stays = List<Weight>()
  for state in states { stays.push(chance_of_staying(state, rates)) }
  jumps = states.map(from => chances_of_jumping(from, states, rates))
  spans = span.ladder(stays, jumps, longest_duration)
  Model { states: Frozen.of(states), rates, spans: Frozen.of(spans) }
}

pub fn Model.permits(self, from: Str, to: Str) -> Bool {
  claim result == has_rate(@rates, from, to)

  @rates.any(rate => rate.from == from and rate.to == to and rate.times > 0.0)
}

fn check_states(states: [Text]) fails ModelError {
  claim succeeds == (states.size > 0 and are_distinct(states))
  claim if fails fault {
    every rates: List<Rate> { fault.is_true_of(states, rates) }
  }

  if states.is_empty() { fail :no_states }
  for index, state in states {
    if states[..index].has(state) { fail :repeated_state(state) }
  }
}

fn check_rates(states: [Text], rates: [Rate]) fails ModelError {
  claim succeeds == are_valid(rates, states)
  claim never (fails :too_fast(_))
  claim if fails fault { fault.is_true_of(states, rates) }

  var jumps = Set<(Text, Text)>()
  for index, rate in rates {
    if not states.has(rate.from) { fail :unknown_state(index, rate.from) }
    if not states.has(rate.to) { fail :unknown_state(index, rate.to) }
    if rate.from == rate.to { fail :jump_to_itself(index) }
    if not (rate.times.is_finite() and rate.times >= 0.0 and rate.per > 0s) {
      fail :invalid_rate(index)
    }

    // Any longer time, such as `1_000_000_000 * 1h`, is clamped to this, which speeds up its rate.
    if rate.per == longest_duration { fail :per_too_long(index) }

    // A second rate might be meant to replace the first, or to add to it.
    if not jumps.add((rate.from, rate.to)) { fail :repeated_rate(index) }
  }
}

// The chance that a state isn't left in one microsecond.
fn chance_of_staying(state: Str, rates: [Rate]) -> Weight fails ModelError {
  claim if succeeds { result.is_possible() }
  claim succeeds or fails :too_fast(_)
  claim if fails :too_fast(name) { name == state }

  var leaving = 0.0
  for rate in rates {
    if rate.from == state { leaving += rate.times / F64(rate.per.micros()) }
  }

  if leaving >= 1.0 { fail :too_fast(state) }
  :log((-leaving).log1p())
}

// The chance of jumping to each of the states in one microsecond.
fn chances_of_jumping(from: Str, states: [Text], rates: [Rate]) -> List<Weight> {
  claim result.size == states.size
  claim every to in 0..states.size {
    result[to].is_possible() == has_rate(rates, from, states[to])
  }

  exits = rates.filter(rate => rate.from == from and rate.times > 0.0)
  states.map(to => {
    rate = exits.first_where(exit => exit.to == to) else return :zero

    // The logarithms are taken first, since the quotient of a tiny rate could round to 0.
    :log(rate.times.ln() - F64(rate.per.micros()).ln())
  })
}

pub spec fn is_well_formed(states: [Text], rates: [Rate]) -> Bool {
  states.size > 0 and are_distinct(states) and are_valid(rates, states)
}

// Whether each rate is a real one between two different states, and the only one for its jump.
pub spec fn are_valid(rates: [Rate], states: [Text]) -> Bool {
  every j, rate in rates {
    states.has(rate.from)
      and states.has(rate.to)
      and rate.from != rate.to
      and rate.times.is_finite()
      and rate.times >= 0.0
      and 0s < rate.per < rate.per + 1us  // It isn't the longest Duration.
      and every i in 0..j { rates[i].from != rate.from or rates[i].to != rate.to }
  }
}

// Whether the state or rate that a refusal names has the fault that it's blamed for.
pub spec fn ModelError.is_true_of(self, states: [Text], rates: [Rate]) -> Bool {
  match self {
    :no_states => states.is_empty()
    :repeated_state(name) => any j, state in states { state == name and states[..j].has(name) }
    :unknown_state(index, name) => rates.get(index) is some(rate)
      and (name == rate.from or name == rate.to)
      and not states.has(name)
    :jump_to_itself(index) => rates.get(index) is some(rate) and rate.from == rate.to
    :repeated_rate(index) => rates.get(index) is some(rate)
      and any i in 0..index { rates[i].from == rate.from and rates[i].to == rate.to }
    :invalid_rate(index) => rates.get(index) is some(rate)
      and (not rate.times.is_finite() or rate.times < 0.0 or rate.per <= 0s)
    :per_too_long(index) => rates.get(index) is some(rate) and rate.per + 1us == rate.per
    // That this state is too fast is only tested.
    :too_fast(name) => states.has(name)
  }
}

pub spec fn has_rate(rates: [Rate], from: Str, to: Str) -> Bool {
  any rate in rates { rate.from == from and rate.to == to and rate.times > 0.0 }
}

pub spec fn are_distinct(states: [Text]) -> Bool {
  every j in 0..states.size {
    every i in 0..j { states[i] != states[j] }
  }
}
