// Nearly all the cost of a logbook is in its ladders, and one is made for each different pattern of
// situations and jumps. So these tests compare the patterns.
import random
import ./filter
import ./observation { Observation }
import ./stage { Stage }
import ./support/observations { at_some_time, throughout }
import ./support/overlaps { open_model, overlapping_logbook, states }
import ./support/worlds { moment }

data Pattern { states: List<Int>, links: List<List<Bool>> }

// The pattern of each leg that passes a test, by its start.
fn patterns(observations: [Observation], counts: fn(Stage) -> Bool) -> Map<Moment, Pattern> {
  var found = Map<Moment, Pattern>()
  for waypoint in filter.forward(open_model(), observations) {
    during = waypoint.stage
    if waypoint.step != :turned or not counts(during) { continue }
    found[during.leg.start] = Pattern {
      states: during.situations.map(each => each.state),
      links: during.spans[0].moves.map(row => row.map(chance => chance.is_possible())),
    }
  }

  found
}

test "each leg of any logbook needs the same ladder, however the list is shuffled" (seed: Int) {
  var rng = random.new(seed)
  logbook = overlapping_logbook(edit rng)
  shuffled = rng.sample(logbook, logbook.size)

  // An entry's ladder has just one level, and may follow the list, so that seeds keep their
  // histories.
  entry = logbook[logbook.size - 1].at
  expected = patterns(logbook, during => during.leg.end != entry) catch _ {
    expect filter.forward(open_model(), shuffled) fails :impossible(_)
    return
  }

  expect patterns(shuffled, during => during.leg.end != entry) == expected
}

test "windows that come up again share a ladder, whichever starts first or is listed first" (
  seed: Int,
) {
  var rng = random.new(seed)

  // The first two states are ruled out, so it's no matter whether a note lists them.
  var logbook: List<Observation> = [throughout(copy states[2..], moment(0), moment(101))]
  for start in 0..100 by 20 {
    for delay, state in rng.sample(states[2..], 3) {
      names = [state] + rng.sample(states[..2], Size(rng.below(3)))
      logbook.push(
        at_some_time(rng.sample(names, 3), moment(start + 3 * delay), moment(start + 20))
      )
    }
  }

  rng.shuffle(edit logbook)
  all_open = patterns(logbook, during => during.leg.start.micros() % 20 == 6)
  expect all_open.size == 5 and Set.of(all_open.values()).size == 1
}
