import ./history { UnknownState }
import ./model { Model, Rate }
import ./observation { Observation }
import ./posterior { Posterior }
import ./sample { Sample }
import ./support/models { machine, repairable }
import ./support/observations { day, entered, saw, throughout }
import ./support/week { week }

fn wearing_out() -> Posterior { Posterior(machine(), week()) }

// This switch flips so often that its histories differ widely in visits, as well as in time.
fn flickering() -> Posterior {
  model = Model(
    ["on", "off"],
    [Rate { from: "on", to: "off", per: 3m }, Rate { from: "off", to: "on", per: 6m }],
  )

  Posterior(model, [saw("on", day(0)), saw("off", day(1))])
}

test "the middle 90% of a hundred values leaves out five at each end" {
  expect range_of(List.filled_by(100, i => 100 - i), 90)
    == Range { min: 1, low: 6, median: 50, high: 95, max: 100 }
}

test "a range of one value is that value" {
  expect range_of([7], each(1, 90, 100)) == Range { min: 7, low: 7, median: 7, high: 7, max: 7 }
}

test "a range leaves out as much as its percentage allows, and no more" (
  first: u8,
  rest: List<u8>,
  percent: Percent,
) {
  values = [first] + rest
  range = range_of(values, percent)
  expect range.min == values.min() and range.max == values.max()
  expect range.low <= range.median <= range.high
  expect 100 * values.count(value => range.low <= value <= range.high) >= percent * values.size
  expect 200 * values.count(value => value <= range.low) > (100 - percent) * values.size
  expect 200 * values.count(value => value >= range.high) > (100 - percent) * values.size
}

test "each state's ranges are of the sample's own histories" {
  sample = Sample(wearing_out(), 20, 1)
  ranges = sample.ranges()
  expect ranges.map(each => each.state) == ["working", "worn", "broken"]
  for position, each in ranges {
    // This machine passes through each state once, in order.
    times = sample.histories.map(history => history.stays[position].length()).sorted()
    expect each.time
      == Range { min: times[0], low: times[1], median: times[9], high: times[18], max: times[19] }
    expect each.visits == Range { min: 1, low: 1, median: 1, high: 1, max: 1 }
  }

  expect sample.ranges(100).all(each => each.time.low == each.time.min)
}

test "the ranges of both time and visits are for the percentage that was asked for" {
  sample = Sample(flickering(), 40, 1)
  (percent, left_out) = each((100, 0), (90, 2), (80, 4), (50, 10), (1, 19))
  for position, state in ["on", "off"] {
    stays = sample.histories.map(history => history.stays.filter(stay => stay.state == state))
    times = stays.map(own => own.sum(stay => (stay.end - stay.start).micros()) * 1us).sorted()
    visits = stays.map(own => Int(own.size)).sorted()
    (low, high) = (left_out, 39 - left_out)

    ranges = sample.ranges_for(state, percent)
    expect ranges.time == Range {
      min: times[0],
      low: times[low],
      median: times[19],
      high: times[high],
      max: times[39],
    }

    expect ranges.visits == Range {
      min: visits[0],
      low: visits[low],
      median: visits[19],
      high: visits[high],
      max: visits[39],
    }

    expect sample.ranges(percent)[position] == ranges
  }
}

test "a range is the middle 90% unless another percentage is asked for" {
  // With 200 histories, each point of the percentage moves both ends of a range.
  sample = Sample(wearing_out(), 200, 1)
  expect sample.ranges() == sample.ranges(90)
  expect sample.ranges_for("worn") == sample.ranges_for("worn", 90)
  expect sample.ranges_for("worn") != sample.ranges_for("worn", each(89, 91))
}

test "a state that no history visits has ranges of zero, and a misspelled one has none" {
  sample = Sample(Posterior(machine(), [saw("worn", day(0)), saw("broken", day(4))]), 10, 1)
  working = sample.ranges_for("working")
  expect working.time.max == 0s and working.visits.max == 0
  expect sample.ranges_for("wroking") fails UnknownState { name: "wroking" }
}

fn only<T: Copy>(value: T) -> Range<T> {
  Range { min: value, low: value, median: value, high: value, max: value }
}

test "a state that's entered at the very end has a visit, but no time" {
  logbook = [
    saw("working", day(0)),
    throughout(["working", "worn"], day(0), day(4)),
    entered("broken", day(4)),
  ]

  sample = Sample(Posterior(repairable(), logbook), 100, 1)
  broken = StateRanges { state: "broken", time: only(0s), visits: only(1) }
  expect sample.ranges_for("broken") == broken and sample.ranges()[2] == broken
}

test "a period of one moment has no time in any state, and a visit to the one that was seen" {
  sample = Sample(Posterior(repairable(), [saw("worn", day(3))]), 100, 1)
  for position, (state, visits) in [("working", 0), ("worn", 1), ("broken", 0)] {
    expected = StateRanges { state, time: only(0s), visits: only(visits) }
    expect sample.ranges_for(state) == expected and sample.ranges()[position] == expected
  }
}

type StateCount = Int where 1 <= it <= 16
type Hours = Int where 0 <= it <= 40

// The states are in a ring, and listed against the order of their names.
fn ring(size: StateCount) -> Model {
  states = List.filled_by(size, position => "{size - position}")
  rates = List.filled_by(size, i => Rate { from: states[i], to: states[(i + 1) % size], per: 1h })
  Model(states, rates.filter(rate => rate.from != rate.to))
}

test "the ranges of all the states are those of each alone, however many are visited" (
  size: StateCount,
  hours: Hours,
  percent: Percent,
  seed: Int,
) {
  model = ring(size)
  ends = [day(0), day(0) + hours * 1h].map(at => Observation { at, seen: :nothing })
  sample = Sample(Posterior(model, ends), 1 + seed.floor_mod(30), seed)
  expect sample.ranges(percent) == model.states.map(state => sample.ranges_for(state, percent))
}
