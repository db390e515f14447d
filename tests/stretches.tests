// Logbooks whose answers are known, over days and years.
import histories { Posterior, Sample }
import ./machine { day, repairable, saw, throughout }
import ./rules { expect_sound }

test "a throughout rules a state out inside its stretch, but not at its end" {
  ran = throughout(["working"], day(0), day(4))
  expect Posterior(repairable(), [ran, saw("worn", day(2))]) fails :impossible(1)

  posterior = Posterior(repairable(), [ran, saw("worn", day(4))])
  for history in Sample(posterior, 20, 1).histories {
    expect_sound(history, posterior)
    expect history.time_in("working") == 96h
  }
}

test "a throughout with no states is impossible" {
  expect Posterior(repairable(), [throughout([], day(0), day(1))]) fails :impossible(0)
}

test "a throughout can last from the first date that's allowed to the last" {
  far = 1us * ((1 << 59) - 1)
  posterior = Posterior(repairable(), [throughout(["worn"], day(0) - far, day(0) + far)])
  history = Sample(posterior, 1, 1).histories[0]
  expect_sound(history, posterior)
  expect history.time_in("worn") == 2 * far
}
