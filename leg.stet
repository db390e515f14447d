// Splits the period into legs, in each of which the stretches ask the same of every jump.
import ./observation { Observation }

// A leg has the jumps after its start, up to and including any at its end.
pub data Leg {
  start: Moment,
  end: Moment,
  // For each state, whether every "throughout" lets the system jump into it.
  may_enter: List<Bool>,
  // The positions of the observations that start with this leg, and call for something to happen.
  debts: List<Int>,
}

pub fn Leg.length(self) -> Duration { @end - @start }

// The first leg lasts until the first stretch starts, which may be no time at all. If there are no
// stretches, it's the only one.
pub fn split(observations: [Observation], states: [Text]) -> List<Leg> {
  require not observations.is_empty()

  var start = observations.map(each => each.start()).min() else panic("there are some")
  stretches = stretches_by_start(observations)
  var legs = List<Leg>(), barred_until = states.map(_ => start), begun = 0
  for end in ends_of_legs(observations) {
    var debts = List<Int>()
    while begun < stretches.size and observations[stretches[begun]].start() < end {
      index = stretches[begun]
      bar(edit barred_until, observations[index], states)
      if observations[index].is_debt() { debts.push(index) }
      begun += 1
    }

    legs.push(Leg { start, end, may_enter: barred_until.map(until => until <= end), debts })
    start = end
  }

  legs
}

fn stretches_by_start(observations: [Observation]) -> List<Int> {
  List
    .filled_by(observations.size, index => index)
    .filter(index => observations[index].is_stretch())
    .sorted_by(index => observations[index].start())
}

fn ends_of_legs(observations: [Observation]) -> List<Moment> {
  var ends: List<Moment> = [observations.map(each => each.end()).max() else panic("there are some")]
  for each in observations {
    // A stretch doesn't include its end, so a jump at that moment has a leg to itself.
    if each.is_stretch() { ends.extend([each.start(), each.end() - 1us, each.end()]) }
  }

  ends.sort()
  ends.dedup()
  ends
}

// Keeps the system out of the states that a "throughout" leaves out, until that ends.
fn bar(edit barred_until: List<Moment>, stretch: Observation, states: [Text]) {
  require barred_until.size == states.size

  :throughout(names, until) = stretch.seen else return
  for position, state in states {
    if not names.has(state) { barred_until[position] = max(barred_until[position], until) }
  }
}
