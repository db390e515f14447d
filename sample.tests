import ./support/models { machine }
import ./support/week { week }

test "a seed repeats its histories, and a larger count adds to them" {
  posterior = Posterior(machine(), week())
  few = Sample(posterior, 3, 1).histories
  expect few.size == 3 and few[0] != few[1]
  expect Sample(posterior, 5, 1).histories.starts_with(few)
  expect Sample(posterior, 3, each(2, -1)).histories.all(history => not few.has(history))
}
