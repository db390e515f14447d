import random

fn total_of(weights: [Weight]) -> Weight { total(weights.size, option => weights[option]) }

test "weights add and multiply as numbers do" (numbers: List<u8>, factor: u8) {
  sum = total_of(numbers.map(number => Weight.of(F64(number))))
  expected = F64(numbers.sum(number => Int(number)) * factor)
  match sum.times(Weight.of(F64(factor))) {
    :zero => expect expected == 0.0
    :log(log) => expect (log.exp() / expected - 1.0).abs() < 1e-12
  }
}

test "weights that are too small for a float still add up" {
  expect total_of([:log(-5000.0), :zero, :log(-9000.0), :log(-5000.0)])
    == :log(-5000.0 + (2.0).ln())
}

test "a small term still counts, as long as a float can show it" {
  small = each(1e-6, 1e-10, 1e-14)
  weights = each([Weight.of(1.0), Weight.of(small)], [Weight.of(small), Weight.of(1.0)])
  expect total_of(weights) is :log(log) and (log - small.log1p()).abs() <= F64.epsilon()
}

test "options are picked in proportion to their weights" {
  weights = [0.0, 1.0, 0.0, 3.0, 0.0].map(number => Weight.of(number).times(:log(-5000.0)))
  var rng = random.new(1), counts = [0; 5]
  for _ in 0..10_000 {
    counts[pick(edit rng, 5, total_of(weights), option => weights[option])] += 1
  }

  expect counts[0] == 0 and counts[2] == 0 and counts[4] == 0
  expect (counts[1] - 2500).abs() < 170  // This is four standard deviations.
}

test "an impossible option isn't picked when the shares fall short of the sum" {
  weights = [Weight.of(1e-30), :zero]
  var rng = random.new(1)
  expect pick(edit rng, 2, Weight.of(1.0), option => weights[option]) == 0
}

test "when the shares fall short of the sum, the likeliest option makes up the difference" {
  weights = [Weight.of(1e-90), Weight.of(1e-30), Weight.of(1e-60)]
  var rng = random.new(1)
  expect pick(edit rng, 3, Weight.of(1.0), option => weights[option]) == 1
}
