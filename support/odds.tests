// Checks that histories are drawn as often as they should be.
import histories { History, Posterior }
import random { Rng }
import ./worlds { Path }

pub fn draw_many(posterior: Posterior, count: Int, edit rng: Rng) -> List<History> {
  var drawn = List<History>()
  for _ in 0..count { drawn.push(posterior.draw(edit rng)) }
  drawn
}

// The state at each tick, read straight from the stays.
pub fn path_of(history: History, tick: Duration) -> List<Int> {
  var path = List<Int>()
  for index, stay in history.stays {
    state = worlds.states.find(stay.state) else panic("it's one of the world's states")
    end = if index == history.stays.size - 1 { stay.end + 1us } else { stay.end }
    while history.start() + path.size * tick < end { path.push(state) }
  }

  path
}

// By Chernoff's bound, a fair count is this far from its mean less than once in 10^10 tries.
pub fn is_plausible(count: Int, mean: F64) -> Bool {
  surprise = if count == 0 {
    mean
  } else {
    F64(count) * (F64(count) / mean).ln() - F64(count) + mean
  }

  surprise < 24.0
}

// Checks that some histories are just the listed paths, each about as often as it should be.
pub fn expect_odds(drawn: [History], paths: [Path], tick: Duration = 1us) {
  var counts = Map<List<Int>, Int>()
  for history in drawn { counts.increment(path_of(history, tick)) }

  sum = paths.sum(path => path.weight)
  for path in paths {
    expect is_plausible(counts.swap_remove(path.states) else 0, F64(drawn.size) * path.weight / sum)
  }

  expect counts.is_empty()  // Nothing was drawn that isn't an explanation.
}

// Checks the mean of something over many histories, to within four standard errors.
pub fn expect_mean(posterior: Posterior, expected: F64, measure: fn(History) -> F64) {
  var rng = random.new(1)
  values = draw_many(posterior, 10_000, edit rng).map(measure)
  mean = values.sum() / 10_000.0
  variance = values.sum(value => (value - mean).powi(2)) / 10_000.0
  expect (mean - expected).abs() < 4.0 * (variance / 10_000.0).sqrt()
}

// The answer is rounded to one decimal place, and the share may be off by four standard errors.
pub fn expect_percent(part: Int, whole: Int, percent: F64) {
  error = (percent * (100.0 - percent) / F64(whole)).sqrt()
  expect (100.0 * F64(part) / F64(whole) - percent).abs() < 0.05 + 4.0 * error
}
