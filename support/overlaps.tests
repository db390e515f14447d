// Logbooks whose "at some time" notes overlap, for a model of five states.
import histories { Model, Observation, Rate }
import random { Rng }
import ./observations { at_some_time, entered, throughout }
import ./worlds { moment }

pub const states: List<Text> = ["a", "b", "c", "d", "e"]

// Every jump is permitted, so that most logbooks are possible.
pub fn open_model() -> Model {
  var rates = List<Rate>()
  for from in states {
    for to in states {
      if from != to { rates.push(Rate { from, to, per: 10us }) }
    }
  }

  Model(states, rates)
}

fn some_states(edit rng: Rng) -> List<Text> { rng.sample(states, Size(1 + rng.below(3))) }

// Three series of notes overlap each other, and often start or end together. The last in the
// list is an entry.
pub fn overlapping_logbook(edit rng: Rng) -> List<Observation> {
  var logbook = List<Observation>()
  for _ in 0..3 {
    var end = 0
    for _ in 0..3 {
      start = end + 4 * rng.below(2)
      end = start + 4 * (1 + rng.below(3))
      logbook.push(at_some_time(some_states(edit rng), moment(start), moment(end)))
    }
  }

  start = 2 * rng.below(12)
  logbook.push(throughout(rng.sample(states, 4), moment(start), moment(start + 1 + rng.below(12))))
  logbook.push(entered(states[rng.below(5)], moment(rng.below(30))))
  logbook
}
