// Splits the period into legs, in each of which the observations ask the same of every jump.
import ./observation { Observation }

// A leg has the jumps after its start, up to and including any at its end.
pub data Leg {
  start: Moment,
  end: Moment,
  // For each state, whether every "throughout" lets the system jump into it.
  may_enter: List<Bool>,
  // The positions of the observations that start with this leg, and call for something to happen.
  debts: List<Int>,
}

pub fn Leg.length(self) -> Duration { @end - @start }

// The first leg lasts until the first stretch or entry starts, which may be no time at all. If
// there are none, it's the only leg.
pub fn split(observations: [Observation], states: [Text]) -> List<Leg> {
  require not observations.is_empty()
  proved require observation.run_forward(observations)
  claim cover(result, observations, states)

  var start = observations.map(each => each.start()).min() else panic("there are some")
  by_start = stretches_and_entries(observations)
  var legs = List<Leg>(), barred_until = states.map(_ => start), begun = 0
  ends = ends_of_legs(observations)
  spec first = start
  for done, end in ends {
    invariant legs.size == done and start == if done == 0 { first } else { ends[done - 1] }
    invariant every i, each in legs {
      each.end == ends[i]
        and each.start == (if i == 0 { first } else { ends[i - 1] })
        and each.fits(observations, states)
    }

    invariant 0 <= begun <= by_start.size
    invariant every k, index in by_start { (k < begun) == (observations[index].start() < start) }
    invariant are_barred(barred_until, by_start, begun, observations, states, first)

    var debts = List<Int>()
    spec earlier = begun
    while begun < by_start.size and observations[by_start[begun]].start() < end {
      invariant earlier <= begun <= by_start.size
      invariant every k in 0..begun { observations[by_start[k]].start() < end }
      invariant are_barred(barred_until, by_start, begun, observations, states, first)
      invariant every index: Int {
        debts.has(index)
          == any k in earlier..begun { by_start[k] == index and observations[index].is_debt() }
      }

      index = by_start[begun]
      bar(edit barred_until, observations[index], states)
      if observations[index].is_debt() { debts.push(index) }
      begun += 1
    }

    legs.push(Leg { start, end, may_enter: barred_until.map(until => until <= end), debts })
    start = end
  }

  legs
}

// Their positions, in order of their starts.
fn stretches_and_entries(observations: [Observation]) -> List<Int> {
  claim every index in result {
    0 <= index < observations.size and observations[index].is_stretch_or_entry()
  }

  claim every index, each in observations {
    if each.is_stretch_or_entry() { result.has(index) }
  }

  claim every j in 0..result.size {
    every i in 0..j {
      observations[result[i]].start() <= observations[result[j]].start()
    }
  }

  indexes = List.filled_by(observations.size, index => index)
  found = indexes.filter(index => observations[index].is_stretch_or_entry())
  starts = found.map(index => observations[index].start())
  starts.sorted_indexes((a, b) => a < b).map(position => found[position])
}

fn ends_of_legs(observations: [Observation]) -> List<Moment> {
  require not observations.is_empty()
  proved require observation.run_forward(observations)
  claim every j in 0..result.size {
    every i in 0..j { result[i] < result[j] }
  }

  claim every each in observations {
    if each.is_stretch_or_entry() {
      result.has(each.start()) and result.has(each.end() - 1us) and result.has(each.end())
    }
  }

  claim every end in result {
    any each in observations { each.start() <= end <= each.end() }
  }

  claim result.size > 0 and every each in observations { each.end() <= result[result.size - 1] }

  var ends: List<Moment> = [observations.map(each => each.end()).max() else panic("there are some")]
  for each in observations {
    // A stretch doesn't include its end, so a jump at that moment has a leg to itself.
    if each.is_stretch_or_entry() { ends.extend([each.start(), each.end() - 1us, each.end()]) }
  }

  ends.sort()
  ends.dedup()
  ends
}

// Keeps the system out of the states that a "throughout" leaves out, until that ends.
fn bar(edit barred_until: List<Moment>, note: Observation, states: [Text]) {
  require barred_until.size == states.size
  claim barred_until.size == states.size and every position, state in states {
    barred_until[position]
      == if note.leaves_out(state) {
        max((old barred_until)[position], note.end())
      } else {
        (old barred_until)[position]
      }
  }

  :throughout(names, until) = note.seen else return
  for position, state in states {
    if not names.has(state) { barred_until[position] = max(barred_until[position], until) }
  }
}

// These are the terms of the claims.

// Whether a leg says just what the observations ask of it, and they ask the same of all its jumps.
pub spec fn Leg.fits(self, observations: [Observation], states: [Text]) -> Bool {
  @start <= @end
    and (every each in observations {
      if each.is_stretch_or_entry() {
        not (@straddles(each.start()) or @straddles(each.end() - 1us) or @straddles(each.end()))
      }
    })
    and @may_enter.size == states.size
    and (every position, state in states {
      @may_enter[position] == every each in observations {
        not (each.leaves_out(state) and each.at < @end < each.end())
      }
    })
    and (every index in @debts { 0 <= index < observations.size })
    and every index, each in observations {
      @debts.has(index) == (each.is_debt() and @start <= each.start() < @end)
    }
}

pub spec fn Leg.straddles(self, at: Moment) -> Bool { @start < at < @end }

// Whether some legs follow one another from the start of the period to its end.
pub spec fn cover(legs: [Leg], observations: [Observation], states: [Text]) -> Bool {
  legs.size > 0
    and (every each in legs { each.fits(observations, states) })
    and (every i in 1..legs.size { legs[i - 1].end == legs[i].start < legs[i].end })
    and (every i in 0..legs.size {
      legs[0].start <= legs[i].start and legs[i].end <= legs[legs.size - 1].end
    })
    and legs[0].is_first(observations)
    and observation.is_end(legs[legs.size - 1].end, observations)
}

pub spec fn Leg.is_first(self, observations: [Observation]) -> Bool {
  observation.is_start(@start, observations) and every each in observations {
    if each.is_stretch_or_entry() { @end <= each.start() }
  }
}

// Whether each state is barred until the latest end of the first few in `by_start` that leave it
// out.
spec fn are_barred(
  barred_until: [Moment],
  by_start: [Int],
  count: Int,
  observations: [Observation],
  states: [Text],
  first: Moment,
) -> Bool {
  require 0 <= count <= by_start.size, every index in by_start { 0 <= index < observations.size }

  barred_until.size == states.size and every position, state in states {
    (every k in 0..count {
      if observations[by_start[k]].leaves_out(state) {
        observations[by_start[k]].end() <= barred_until[position]
      }
    })
      and (barred_until[position] == first or any k in 0..count {
        observations[by_start[k]].leaves_out(state)
          and observations[by_start[k]].end() == barred_until[position]
      })
  }
}
