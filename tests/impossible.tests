// Which sightings are impossible, and which of them is reported.
import histories { Observation, Posterior }
import ../support/models { machine }
import ../support/observations { day, saw }
import ../support/worlds { World }

test "evidence is refused just where listing every history finds none" (world: World) {
  if world.first_impossible() is some(index) {
    expect Posterior(world.model(), world.observations()) fails :impossible(index)
  } else {
    posterior = Posterior(world.model(), world.observations())
    expect posterior.start() == worlds.moment(world.start())
    expect posterior.end() == worlds.moment(world.end())
  }
}

test "the first impossible observation is the earliest, wherever it is in the list" {
  observations = [
    saw("worn", day(9)),
    saw("working", day(0)),
    saw("working", day(7)),
    saw("broken", day(4)),
  ]
  expect Posterior(machine(), observations) fails :impossible(2)
}

test "of two observations that disagree about one moment, the second is reported" {
  expect Posterior(machine(), [saw("worn", day(1)), saw("working", day(1))]) fails :impossible(1)
}

test "an observation can be impossible by itself" {
  nowhere = Observation { at: day(0), seen: each(:one_of([]), :likelihoods([("worn", 0.0)])) }
  expect Posterior(machine(), [nowhere, saw("worn", day(1))]) fails :impossible(0)
}

test "vague observations can be impossible together, though any two in a row are possible" {
  observations = [
    Observation { at: day(0), seen: :one_of(["worn", "broken"]) },
    Observation { at: day(1), seen: :nothing },
    Observation { at: day(2), seen: :likelihoods([("working", 1.0), ("worn", 0.0)]) },
  ]

  expect Posterior(machine(), observations) fails :impossible(2)
}

test "a malformed observation is reported before an impossible one" {
  observations = [saw("broken", day(0)), saw("working", day(1)), saw("wron", day(2))]
  expect Posterior(machine(), observations) fails :unknown_state(2, "wron")
}

test "two jumps need two microseconds" {
  start = saw("working", day(0))
  expect Posterior(machine(), [start, saw("broken", day(0) + 1us)]) fails :impossible(1)
  expect Posterior(machine(), [start, saw("broken", day(0) + 2us)]).end() == day(0) + 2us
}

test "evidence that's too unlikely for a float isn't impossible" {
  // The chance of working for this long is e to the power of -500,000.
  observations = [saw("working", day(0)), saw("working", day(1_000_000))]
  expect Posterior(machine(), observations).end() == day(1_000_000)
}
