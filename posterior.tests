import ./support/models { machine, machine_states, repairable }
import ./support/observations { at_some_time, day, hint, saw, throughout }

test "the highest likelihood is the largest that's given, if every state is possible" {
  observations = [
    saw("working", day(0)),
    hint(machine_states, [0.1, 0.7, 0.2], day(2)),
    saw("broken", day(4)),
  ]
  expect Posterior(repairable(), observations).highest_likelihood(1) == Weight.of(0.7)
}

test "the highest likelihood leaves out a state that other evidence rules out, earlier or later" {
  no_breakdown = each(
    saw("worn", day(2)),
    saw("worn", day(4)),
    throughout(["working", "worn"], day(1), day(3)),
    throughout(["working", "worn"], day(3), day(4)),
    at_some_time(["worn"], day(3), day(4)),
  )

  observations = [hint(machine_states, [0.1, 0.2, 0.7], day(2)), no_breakdown]
  expect Posterior(machine(), observations).highest_likelihood(0) == Weight.of(0.2)
}

test "the highest likelihood leaves out a state that's too late for a visit that's owed" {
  // The machine can't have been worn yet, so if it's broken now, it never will be.
  observations = [
    throughout(["working", "broken"], day(0), day(2)),
    at_some_time(["worn"], day(0), day(4)),
    hint(machine_states, [0.1, 0.2, 0.7], day(1)),
  ]

  expect Posterior(machine(), observations).highest_likelihood(2) == Weight.of(0.1)
}
