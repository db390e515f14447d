// Why positions in a sorted list give the counts that a range is defined by.
part of sample

proof fn position_gives_counts<T: Ordered + Exact>(
  values: [T],
  sorted: [T],
  position: Int,
  mark: T,
) {
  require is_sorted_from(sorted, values), 0 <= position < sorted.size, mark == sorted[position]
  claim values.count(value => value < mark) <= position < values.count(value => value <= mark)
  claim values.count(value => value > mark)
    < values.size - position
    <= values.count(value => value >= mark)

  // The values on each side of the mark are a run at one end of the sorted list.
  count_of_run(values, sorted, 0, position, value => value < mark)
  count_of_run(values, sorted, 0, position + 1, value => value <= mark)
  count_of_run(values, sorted, position + 1, sorted.size, value => value > mark)
  count_of_run(values, sorted, position, sorted.size, value => value >= mark)
}

proof fn positions_give_range<T: Ordered + Exact>(
  values: [T],
  sorted: [T],
  percent: Int,
  tail: Int,
) {
  require is_sorted_from(sorted, values), 0 <= 2 * tail < sorted.size
  require 200 * tail <= (100 - percent) * values.size < 200 * (tail + 1)

  spec last = sorted.size - 1
  claim is_range(
    (sorted[0], sorted[tail], sorted[last / 2], sorted[last - tail], sorted[last]),
    values,
    percent,
  )

  (low, high) = (sorted[tail], sorted[last - tail])
  position_gives_counts(values, sorted, tail, low)
  position_gives_counts(values, sorted, last / 2, sorted[last / 2])
  position_gives_counts(values, sorted, last - tail, high)
  count_of_run(values, sorted, tail, sorted.size - tail, value => low <= value <= high)
}

spec fn is_sorted_from<T: Ordered + Exact>(sorted: [T], values: [T]) -> Bool {
  sorted.size == values.size and is_permutation(sorted, values) and every j in 0..sorted.size {
    every i in 0..=j { sorted[i] <= sorted[j] }
  }
}

// Bounds how many values pass a test, if all of a run of them do, or none outside it.
proof fn count_of_run<T: Exact>(
  values: [T],
  sorted: [T],
  start: Int,
  end: Int,
  passes: fn(T) -> Bool,
) {
  require is_permutation(sorted, values), 0 <= start <= end <= sorted.size
  claim if every i in start..end { passes(sorted[i]) } { values.count(passes) >= end - start }
  claim if every i, value in sorted { start <= i < end or not passes(value) } {
    values.count(passes) <= end - start
  }

  // The proof is found much sooner if it's told to count in three parts.
  (before, run, after) = (sorted[..start], sorted[start..end], sorted[end..])
  prove values.count(passes) == sorted.count(passes)
  prove identical(sorted, before + run + after)
  count_join(before, run, passes)
  count_join(before + run, after, passes)
  count_range(before, passes)
  count_range(run, passes)
  count_range(after, passes)
}
