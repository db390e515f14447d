// Many histories, and the ranges of what they do in each state.
import random
import ./history { History, UnknownState }
import ./posterior { Posterior }

pub type HistoryCount = Int where it >= 1
pub type Percent = Int where 1 <= it <= 100

const default_percent = 90

pub type Sample { states: Frozen<List<Text>>, pub readonly histories: List<History> }
  where not histories.is_empty()

// Each of these is a value that some history has. At least the percentage that was asked for lie
// from `low` to `high`, and of two middle values, the median is the lower.
pub data Range<T> { min: T, low: T, median: T, high: T, max: T }

pub data StateRanges { state: Text, time: Range<Duration>, visits: Range<Int> }

// Draws independent histories. A seed always gives the same ones, and a larger count adds to them.
pub fn Sample.new(posterior: Posterior, count: HistoryCount, seed: Int) -> Sample {
  claim result.histories.size == count
  claim every history in result.histories { posterior.is_explained_by(history) }

  var histories = List<History>()
  for index in 0..count {
    var rng = random.stream(seed, index)
    histories.push(posterior.draw(edit rng))
  }

  Sample { states: posterior.model.states, histories }
}

// Returns the ranges for each state, in the model's order.
pub fn Sample.ranges(self, percent: Percent = default_percent) -> List<StateRanges> {
  @states.map(state => @ranges_for(state, percent) catch _ {
    panic("it's one of the model's states")
  })
}

pub fn Sample.ranges_for(self, state: Str, percent: Percent = default_percent) -> StateRanges
    fails UnknownState {
  StateRanges {
    state,
    time: range_of(@histories.map(history => history.time_in(state)), percent),
    visits: range_of(@histories.map(history => history.visits_to(state)), percent),
  }
}

fn range_of<T: Ordered + Copy>(values: [T], percent: Percent) -> Range<T> {
  require not values.is_empty()

  sorted = values.sorted()
  last = sorted.size - 1
  tail = sorted.size * (100 - percent) / 200
  Range {
    min: sorted[0],
    low: sorted[tail],
    median: sorted[last / 2],
    high: sorted[last - tail],
    max: sorted[last],
  }
}
