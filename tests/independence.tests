// Samples whose seeds differ at any step have nothing to do with each other from then on.
import histories { History, Observation, Posterior, Sample }
import random
import ../support/models { repairable }
import ../support/observations { at_some_time, day, saw, throughout }

// Every history has two jumps or more, each at any of billions of moments, so none recurs by
// chance.
fn breakdown() -> Posterior {
  Posterior(repairable(), [saw("working", day(0)), saw("broken", day(4))])
}

fn jumps_of(history: History) -> List<Int> { history.stays.map(stay => stay.start.micros()) }

fn rattle() -> Observation {
  Observation { at: day(1), seen: :likelihoods([("working", 1.0), ("worn", 2.0), ("broken", 2.0)]) }
}

// Each of these replaces some histories, all or none.
fn notes() -> List<Observation> {
  [
    saw("worn", day(2)),
    rattle(),
    throughout(["working", "worn"], day(0), day(3)),
    at_some_time(["worn"], day(0), day(1)),
    Observation { at: day(5), seen: :nothing },
    saw("broken", day(4)),
  ]
}

// Draws with each seed, revises each result with each seed, and so on for each of the notes.
fn expect_all_new(seeds: [Int], series: [Observation]) {
  posterior = breakdown()
  var samples = seeds.map(seed => Sample(posterior, 4, seed))
  var drawn = samples.flat_map(sample => sample.histories)
  for note in series {
    revisions = samples.flat_map(sample => seeds.map(seed => sample.revise(note, seed)))
    for each in revisions {
      drawn.extend(each.replaced.map(at => each.sample.histories[at]))
    }

    samples = revisions.map(revision => revision.sample)
  }

  expect Set.of(drawn.map(jumps_of)).size == drawn.size
}

test "no history is drawn twice, in any series of revisions by any seeds" (
  first: Int,
  second: Int,
  shuffle: Int,
) {
  var rng = random.new(shuffle)
  expect_all_new(Set.of([first, second]).keys(), rng.sample(notes(), 3))
}

test "no history is drawn twice, with seeds that are alike or were made from each other" {
  var from_one = random.new(1), from_two = random.new(2)
  seeds: List<Int> = each(
    [0, 1, 2, 3, -1],
    [0, 1 << 32, 1 << 62, Int.min_value(), Int.max_value()],
    [1, 2, Int.wrap(from_one.next()), Int.wrap(from_two.next())],
  )

  expect_all_new(seeds, [saw("worn", day(2)), Observation { at: day(5), seen: :nothing }])
}

test "likelihoods choose which histories to keep separately for each sample" {
  samples = [1, 7].map(seed => Sample(breakdown(), 10_000, seed))
  replaced = samples.map(sample => Set.of(sample.revise(rattle(), 2).replaced))
  both_working = List.filled_by(10_000, position => position).filter(position => {
    samples.all(sample => sample.histories[position].state_at(day(1)) == "working")
  })

  // Each is kept with a chance of a half, so the two agree half of the time.
  alike = both_working.count(position => replaced[0].has(position) == replaced[1].has(position))
  expect F64((2 * alike - both_working.size).abs()) < 4.0 * F64(both_working.size).sqrt()
}
