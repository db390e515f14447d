// What the scripts in test/ and slow/ share.
import histories { Model, Observation, Rate }
import unix { Process }

pub fn insist(is_true: Bool, what: Str) {
  if not is_true { panic("expected {what}") }
}

pub fn saw(state: Str, after: Duration) -> Observation {
  Observation { at: Moment.epoch() + after, seen: :certainly(state) }
}

pub fn visited(state: Str, start: Duration, end: Duration) -> Observation {
  Observation { at: Moment.epoch() + start, seen: :at_some_time([state], Moment.epoch() + end) }
}

pub fn queue(lengths: Size) -> Model {
  states = List.filled_by(lengths, length => "{length}")
  var rates = List<Rate>()
  for length in 1..states.size {
    rates.push(Rate { from: states[length - 1], to: states[length], per: 1h })
    rates.push(Rate { from: states[length], to: states[length - 1], per: 1h })
  }

  Model(states, rates)
}

// The most memory that this program has held so far, in bytes.
pub fn peak_memory() -> Int {
  :ok(_, _, bytes) = Process.resource_usage() else panic("the system should say")
  bytes
}

// The processor's time that it has used so far.
pub fn time_used() -> Duration {
  :ok(user, system, _) = Process.resource_usage() else panic("the system should say")
  (user + system) * 1us
}
