// Samples whose seeds differ at any step have nothing to do with each other from then on.
import histories { History, Observation, Posterior, Sample }
import random
import ../support/models { machine, machine_states }
import ../support/observations { at_some_time, day, entered, hint, saw, throughout }
import ../support/odds { expect_percent }
import ../support/week { positions_where, sample_of_week, week }

// Every history of the week has two jumps or more, each at any of billions of moments, so none
// recurs by chance.
fn jumps_of(history: History) -> List<Int> { history.stays.map(stay => stay.start.micros()) }

test "no history is repeated in a large sample, or by a seed that differs in one bit" {
  posterior = Posterior(machine(), week())
  var histories = copy Sample(posterior, 5_000, 0).histories
  for bit in 0..63 { histories.extend(Sample(posterior, 2, 1 << bit).histories) }
  jumps = Set.of(histories.map(jumps_of))
  expect jumps.size == histories.size
}

fn rattle() -> Observation { hint(machine_states, [1.0, 2.0, 2.0], day(1)) }

// Each of these replaces some histories, all or none.
fn notes() -> List<Observation> {
  [
    saw("worn", day(2)),
    rattle(),
    throughout(["working", "worn"], day(0), day(3)),
    at_some_time(["worn"], day(0), day(1)),
    Observation { at: day(5), seen: :nothing },
    saw("broken", day(4)),
  ]
}

// Draws with each seed, revises each result with each seed, and so on for each of the notes.
fn expect_all_new(seeds: [Int], series: [Observation]) {
  var samples = seeds.map(seed => sample_of_week(4, seed))
  var drawn = samples.flat_map(sample => sample.histories)
  for note in series {
    revisions = samples.flat_map(sample => seeds.map(seed => sample.revise(note, seed)))
    for each in revisions {
      drawn.extend(each.replaced.map(at => each.sample.histories[at]))
    }

    samples = revisions.map(revision => revision.sample)
  }

  expect Set.of(drawn.map(jumps_of)).size == drawn.size
}

test "no history is drawn twice, in any series of revisions by any seeds" (
  first: Int,
  second: Int,
  shuffle: Int,
) {
  var rng = random.new(shuffle)
  expect_all_new(Set.of([first, second]).keys(), rng.sample(notes(), 3))
}

test "no history is drawn twice, with seeds that are alike or were made from each other" {
  var from_one = random.new(1), from_two = random.new(2)
  seeds: List<Int> = each(
    [0, 1, 2, 3, -1],
    [0, 1 << 32, 1 << 62, Int.min_value(), Int.max_value()],
    [1, 2, Int.wrap(from_one.next()), Int.wrap(from_two.next())],
  )

  expect_all_new(seeds, [saw("worn", day(2)), Observation { at: day(5), seen: :nothing }])
}

test "likelihoods choose which histories to keep separately for each sample" {
  samples = [1, 7].map(seed => sample_of_week(10_000, seed))
  replaced = samples.map(sample => Set.of(sample.revise(rattle(), 2).replaced))
  both_working = List.filled_by(10_000, position => position).filter(position => {
    samples.all(sample => sample.histories[position].state_at(day(1)) == "working")
  })

  // Each is kept with a chance of a half, so the two agree half of the time.
  alike = both_working.count(position => replaced[0].has(position) == replaced[1].has(position))
  expect F64((2 * alike - both_working.size).abs()) < 4.0 * F64(both_working.size).sqrt()
}

fn expect_nothing_shared(first: Sample, second: Sample) {
  known = Set.of(first.histories.map(jumps_of))
  expect second.histories.count(history => known.has(jumps_of(history))) == 0
}

fn worn_on_day_2(seeds: (Int, Int)) -> Sample {
  sample = sample_of_week(10_000, seeds.0)
  revision = sample.revise(saw("worn", day(2)), seeds.1)
  expect revision.replaced == positions_where(sample, history => history.state_at(day(2)) != "worn")
  expect_percent(revision.replaced.size, 10_000, 65.7)
  revision.sample
}

test "samples that were drawn with different seeds share no history after a revision" {
  // Each has a seed for drawing, and one for revising.
  (first, second) = each(((1, 2), (7, 2)), ((1, 2), (2, 1)), ((1, 1), (2, 2)), ((1, 3), (2, 2)))
  expect_nothing_shared(worn_on_day_2(first), worn_on_day_2(second))
}

test "the same seeds for drawing and revising give the same sample again" {
  seeds = each((1, 2), (7, 2))
  expect worn_on_day_2(seeds).histories == worn_on_day_2(seeds).histories
}

test "samples that were revised with different seeds share no history after another revision" {
  finals = [2, 3].map(seed => {
    sample = sample_of_week(10_000, 1).revise(entered("worn", day(1)), seed).sample
    sample.revise(saw("working", day(3)), 4).sample
  })

  expect_nothing_shared(finals[0], finals[1])
}
