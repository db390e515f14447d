import histories { History, Posterior }
import random
import ./worlds

// The state at each tick, read straight from the stays.
pub fn path_of(history: History, tick: Duration) -> List<Int> {
  var path = List<Int>()
  for index, stay in history.stays {
    state = worlds.states.find(stay.state) else panic("it's one of the world's states")
    end = if index == history.stays.size - 1 { stay.end + 1us } else { stay.end }
    while history.start() + path.size * tick < end { path.push(state) }
  }

  path
}

// By Chernoff's bound, a fair count is this far from its mean less than once in 10^10 tries.
pub fn is_plausible(count: Int, mean: F64) -> Bool {
  surprise = if count == 0 {
    mean
  } else {
    F64(count) * (F64(count) / mean).ln() - F64(count) + mean
  }

  surprise < 24.0
}

// Checks the mean of something over many histories, to within four standard errors.
pub fn expect_mean(posterior: Posterior, expected: F64, measure: fn(History) -> F64) {
  var rng = random.new(1), values = List<F64>()
  for _ in 0..10_000 { values.push(measure(posterior.draw(edit rng))) }
  mean = values.sum() / 10_000.0
  variance = values.sum(value => (value - mean).powi(2)) / 10_000.0
  expect (mean - expected).abs() < 4.0 * (variance / 10_000.0).sqrt()
}
