// Why positions in a sorted list give the counts that a range is defined by.
part of ranges

proof fn position_gives_counts<T: Ordered + Exact>(
  values: [T],
  sorted: [T],
  position: Int,
  mark: T,
) {
  require is_sorted_from(sorted, values), 0 <= position < sorted.size, mark == sorted[position]
  claim values.count(value => value < mark) <= position < values.count(value => value <= mark)
  claim values.count(value => value > mark)
    < values.size - position
    <= values.count(value => value >= mark)

  // The values below the mark are a run at the start of the sorted list.
  count_of_run(values, sorted, 0, position, value => value < mark)

  // So are those up to and including it.
  count_of_run(values, sorted, 0, position + 1, value => value <= mark)

  // Those above it are a run at the end.
  count_of_run(values, sorted, position + 1, sorted.size, value => value > mark)

  // So are those from the mark on.
  count_of_run(values, sorted, position, sorted.size, value => value >= mark)
}

proof fn positions_give_range<T: Ordered + Exact>(
  values: [T],
  sorted: [T],
  percent: Int,
  tail: Int,
) {
  require is_sorted_from(sorted, values), 0 <= 2 * tail < sorted.size
  require 200 * tail <= (100 - percent) * values.size < 200 * (tail + 1)

  spec last = sorted.size - 1
  claim is_range(
    (sorted[0], sorted[tail], sorted[last / 2], sorted[last - tail], sorted[last]),
    values,
    percent,
  )

  (low, high) = (sorted[tail], sorted[last - tail])
  position_gives_counts(values, sorted, tail, low)
  position_gives_counts(values, sorted, last / 2, sorted[last / 2])
  position_gives_counts(values, sorted, last - tail, high)
  count_of_run(values, sorted, tail, sorted.size - tail, value => low <= value <= high)
}

spec fn is_sorted_from<T: Ordered + Exact>(sorted: [T], values: [T]) -> Bool {
  sorted.size == values.size and is_permutation(sorted, values) and every j in 0..sorted.size {
    every i in 0..=j { sorted[i] <= sorted[j] }
  }
}

// Bounds how many values pass a test, if all of a run of them do, or none outside it.
proof fn count_of_run<T: Exact>(
  values: [T],
  sorted: [T],
  start: Int,
  end: Int,
  passes: fn(T) -> Bool,
) {
  require is_permutation(sorted, values), 0 <= start <= end <= sorted.size
  claim if every i in start..end { passes(sorted[i]) } { values.count(passes) >= end - start }
  claim if every i, value in sorted { start <= i < end or not passes(value) } {
    values.count(passes) <= end - start
  }

  // The proof is found much sooner if it's told to count in three parts.
  (before, run, after) = (sorted[..start], sorted[start..end], sorted[end..])
  prove values.count(passes) == sorted.count(passes)
  prove identical(sorted, before + run + after)
  count_join(before, run, passes)
  count_join(before + run, after, passes)
  count_range(before, passes)
  count_range(run, passes)
  count_range(after, passes)
}

// Whether these are the totals for a state of just the histories that are ever in it, in order.
spec fn are_totals(totals: [Total], histories: [History], state: Str) -> Bool {
  visitors = histories.filter(each => each.stays_in(state) > 0)
  totals.size == visitors.size
    and every i, total in totals { history.is_total_of(total, visitors[i].stays, state) }
}

// Those totals, and a zero for each of the other histories, are the same values in another order.
proof fn zeros_make_up_the_rest(
  ranges: StateRanges,
  totals: [Total],
  histories: [History],
  percent: Int,
) {
  spec state = ranges.state
  spec absent = histories.size - totals.size

  require are_totals(totals, histories, state), every each in histories { each.states.has(state) }
  require is_range(
    ranges.time.marks(),
    List.filled(absent, 0s) + totals.map(total => total.time),
    percent,
  )
  require is_range(
    ranges.visits.marks(),
    List.filled(absent, 0) + totals.map(total => total.visits),
    percent,
  )

  claim ranges.describes(histories, state, percent)

  others = histories.filter(each => each.stays_in(state) == 0)
  visitors = histories.filter(each => each.stays_in(state) > 0)
  permutation_partition(
    histories,
    each => each.stays_in(state) == 0,
    each => each.stays_in(state) > 0,
  )
  permutation_size(others + visitors, histories)
  permutation_map(others + visitors, histories, each => each.time_in(state) catch _ { 0s })
  permutation_map(others + visitors, histories, each => each.stays_in(state))
  times = (others + visitors).map(each => each.time_in(state) catch _ { 0s })
  visits = (others + visitors).map(each => each.stays_in(state))
  prove every each in others { each.states.has(state) and each.micros_in(state) == 0 }
  prove every each in visitors { each.states.has(state) }
  prove every i in 0..absent { times[i] == 0s }
  prove every i, total in totals { times[absent + i] == total.time }
  prove identical(times, List.filled(absent, 0s) + totals.map(total => total.time))
  prove identical(visits, List.filled(absent, 0) + totals.map(total => total.visits))
  shuffling_keeps_range(
    ranges.time.marks(),
    times,
    histories.map(each => each.time_in(state) catch _ { 0s }),
    percent,
  )
  shuffling_keeps_range(
    ranges.visits.marks(),
    visits,
    histories.map(each => each.stays_in(state)),
    percent,
  )
}

proof fn shuffling_keeps_range<T: Ordered + Exact>(
  marks: (T, T, T, T, T),
  values: [T],
  others: [T],
  percent: Int,
) {
  require is_permutation(values, others), is_range(marks, values, percent)
  claim is_range(marks, others, percent)
}
