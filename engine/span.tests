// Two states, which are left at these rates for each microsecond.
fn two_states(there: F64, back: F64, longest: Duration = 1us * (1 << 60)) -> List<Span> {
  ladder(
    [:log((-there).log1p()), :log((-back).log1p())],
    [[:zero, Weight.of(there)], [Weight.of(back), :zero]],
    longest,
  )
}

fn is_close(weight: Weight, expected: F64) -> Bool {
  weight is :log(log) and (log.exp() / expected - 1.0).abs() < 1e-8
}

test "two states follow the textbook formula for continuous time" {
  there = 1e-11
  back = 3e-11
  span = two_states(there, back)[each(1..=45)]
  time = F64(span.length.micros())
  moved = there / (there + back) * -(-(there + back) * time).expm1()
  expect is_close(span.moves[0][1], moved)
  expect is_close(span.moves[1][0], moved * back / there)
  expect is_close(weight.total(2, i => [span.stays[0], span.moves[0][0]][i]), 1.0 - moved)
}

test "the longest span reaches from the first Moment to the last" {
  expect two_states(0.5, 0.5)[longest_level].length.micros() == 1 << 60
}

test "a ladder stops at the last span that fits in the time that it's made for" {
  (longest, levels) = each((1us, 1), (2us, 2), (7us, 3), (8us, 4), (24h, 37))
  expect two_states(0.5, 0.5, longest).size == levels
}

test "a state that can't be left never is, and one that can may always be kept" {
  for span in two_states(0.5, 0.0) {
    expect span.stays[0].is_possible() and span.stays[1] == :log(0.0)
    expect span.moves[0][0] == :zero and span.moves[1] == [:zero, :zero]
  }
}
