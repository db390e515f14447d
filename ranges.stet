// The ranges of the time that some histories spend in a state, and of their visits to it.
part proofs/ranges

import ./history { History, Total }

pub type Percent = Int where 1 <= it <= 100

// Each of these is a value that some history has. At least the percentage that was asked for lie
// from `low` to `high`, and of two middle values, the median is the lower.
pub data Range<T> { min: T, low: T, median: T, high: T, max: T }

pub data StateRanges { state: Text, time: Range<Duration>, visits: Range<Int> }

// Reads each history once, however many states there are.
pub fn of_states(states: [Text], histories: [History], percent: Percent) -> List<StateRanges> {
  require not histories.is_empty()
  proved require every each in histories { each.states == states }
  claim result.size == states.size
  claim every i, each in result { each.describes(histories, states[i], percent) }
  claim never panics

  visited = totals_by_state(histories)
  states.map(state => from_totals(state, visited.get(state) else [], histories, percent))
}

// For one state, it's quicker to leave the others out than to call `of_states`.
pub fn of_state(state: Str, histories: [History], percent: Percent) -> StateRanges {
  require not histories.is_empty()
  proved require every each in histories { each.states.has(state) }
  claim result.describes(histories, state, percent)
  claim never panics

  var totals = List<Total>()
  totals.reserve(histories.size)
  for history in histories {
    total = history.total_in(state)
    if total.visits > 0 { totals.push(total) }
  }

  from_totals(state, totals, histories, percent)
}

// For each state, the totals of the histories that are ever in it. Those that aren't take no room.
fn totals_by_state(histories: [History]) -> Map<Str, List<Total>> {
  claim every state: Text { are_totals(result.get(state) else [], histories, state) }
  claim never panics

  var visited = Map<Str, List<Total>>()
  for position, history in histories {
    invariant every state: Text {
      are_totals(visited.get(state) else [], histories[..position], state)
    }

    for state, total in history.totals() { visited.get_or_insert(state, []).push(total) }
  }

  visited
}

// The totals are of just the histories that are ever in the state. Each of the others counts as 0.
fn from_totals(state: Str, totals: [Total], histories: [History], percent: Percent) -> StateRanges {
  require not histories.is_empty()
  proved require are_totals(totals, histories, state)
  proved require every each in histories { each.states.has(state) }
  claim result.describes(histories, state, percent)
  claim never panics

  absent = histories.size - totals.size
  times = List.filled_by(histories.size, i => if i < absent { 0s } else { totals[i - absent].time })
  visits =
    List.filled_by(histories.size, i => if i < absent { 0 } else { totals[i - absent].visits })
  ranges = StateRanges { state, time: range_of(times, percent), visits: range_of(visits, percent) }
  proof zeros_make_up_the_rest(ranges, totals, histories, percent)
  ranges
}

fn range_of<T: Ordered + Copy>(take values: List<T>, percent: Percent) -> Range<T> {
  require not values.is_empty()
  claim is_range(result.marks(), old values, percent)

  var sorted = values
  sorted.sort()
  last = sorted.size - 1
  tail = sorted.size * (100 - percent) / 200
  proof positions_give_range(old values, sorted, percent, tail)
  Range {
    min: sorted[0],
    low: sorted[tail],
    median: sorted[last / 2],
    high: sorted[last - tail],
    max: sorted[last],
  }
}

// These are the terms of the claims.

pub spec fn StateRanges.describes(self, histories: [History], state: Str, percent: Int) -> Bool {
  // Only a misspelled state fails, and that has no ranges.
  times = histories.map(history => history.time_in(state) catch _ { 0s })
  visits = histories.map(history => history.stays_in(state))
  @state == state
    and is_range(@time.marks(), times, percent)
    and is_range(@visits.marks(), visits, percent)
}

spec fn Range.marks<T: Copy>(self) -> (T, T, T, T, T) { (@min, @low, @median, @high, @max) }

// Whether these are the marks of the range of some values. It counts them, and doesn't sort them.
spec fn is_range<T: Ordered + Exact>(marks: (T, T, T, T, T), values: [T], percent: Int) -> Bool {
  (least, low, median, high, most) = marks

  // Each end leaves out as many values as it can, up to half of the percentage that's spare.
  spare = (100 - percent) * values.size
  (every mark in [least, low, median, high, most] { values.has(mark) })
    and (every value in values { least <= value <= most })
    and low <= median <= high
    and 100 * values.count(value => low <= value <= high) >= percent * values.size
    and 200 * values.count(value => value < low) <= spare
    and 200 * values.count(value => value <= low) > spare
    and 200 * values.count(value => value > high) <= spare
    and 200 * values.count(value => value >= high) > spare
    and 2 * values.count(value => value < median) < values.size
    and 2 * values.count(value => value <= median) >= values.size
}
