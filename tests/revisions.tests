// Revisions whose answers are known, of a machine that was working at day 0 and broken at day 4.
import histories { History, Observation, Posterior, Revision, Sample }
import ../support/models { repairable }
import ../support/observations { at_some_time, day, entered, saw, throughout }
import ../support/rules { expect_sound }

const count = 10_000

fn sightings() -> List<Observation> { [saw("working", day(0)), saw("broken", day(4))] }

fn original() -> Sample { Sample(Posterior(repairable(), sightings()), count, 1) }

fn positions_where(sample: Sample, passes: fn(History) -> Bool) -> List<Int> {
  positions = List.filled_by(sample.histories.size, position => position)
  positions.filter(position => passes(sample.histories[position]))
}

// Checks that the reported positions, and no others, have new histories, and that all of them keep
// the rules for the sightings and these notes.
fn expect_revised(revision: Revision, before: Sample, notes: List<Observation>) {
  posterior = Posterior(repairable(), sightings() + notes)
  var changed = List<Int>()
  for position, history in revision.sample.histories {
    expect_sound(history, posterior)
    if history != before.histories[position] { changed.push(position) }
  }

  expect revision.sample.histories.size == count and revision.replaced == changed
}

// The answers are rounded to one decimal place, and a share may be off by four standard errors.
fn expect_percent(positions: [Int], percent: F64) {
  error = (percent * (100.0 - percent) / F64(count)).sqrt()
  expect (100.0 * F64(positions.size) / F64(count) - percent).abs() < 0.05 + 4.0 * error
}

fn was_in(history: History, state: Str, before: Moment) -> Bool {
  history.stays.any(stay => stay.state == state and stay.start < before)
}

fn expect_worn_on_day_2(sample: Sample) {
  revision = sample.revise(saw("worn", day(2)), 2)
  expect_revised(revision, sample, [saw("worn", day(2))])
  expect revision.replaced == positions_where(sample, history => history.state_at(day(2)) != "worn")
  expect_percent(revision.replaced, 65.7)
  expect revision.sample.histories.all(history => history.state_at(day(2)) == "worn")
}

test "a sighting replaces just the histories that were in another state" {
  expect_worn_on_day_2(original())
}

test "a seed repeats its revision, and the original is left as it was" {
  sample = original()
  first = sample.revise(saw("worn", day(2)), 2)
  again = sample.revise(saw("worn", day(2)), 2)
  expect again.sample.histories == first.sample.histories and again.replaced == first.replaced
  expect sample.histories == original().histories and sample.ranges() == original().ranges()

  other = sample.revise(saw("worn", day(2)), 3)
  expect other.replaced == first.replaced
  expect first.replaced.all(at => other.sample.histories[at] != first.sample.histories[at])
}

test "a note that adds nothing replaces nothing" {
  sample = original()
  note = each(Observation { at: day(1), seen: :nothing }, saw("broken", day(4)))
  revision = sample.revise(note, 2)
  expect_revised(revision, sample, [note])
  expect revision.replaced.is_empty() and revision.sample.ranges() == sample.ranges()
}

fn ran() -> Observation { throughout(["working", "worn"], day(0), day(3)) }

test "a throughout replaces just the histories that left its states" {
  sample = original()
  revision = sample.revise(ran(), 2)
  expect_revised(revision, sample, [ran()])
  expect revision.replaced == positions_where(sample, history => was_in(history, "broken", day(3)))
  expect_percent(revision.replaced, 44.7)
  expect revision.sample.ranges_for("broken").time.max <= 24h
}

test "a revised sample can be revised in turn, and keeps its earlier note" {
  sample = original().revise(ran(), 2).sample
  wore = at_some_time(["worn"], day(0), day(1))
  revision = sample.revise(wore, 3)
  expect_revised(revision, sample, [ran(), wore])
  expect revision.replaced
    == positions_where(sample, history => not was_in(history, "worn", day(1)))
  expect_percent(revision.replaced, 78.5)
  for history in revision.sample.histories {
    expect was_in(history, "worn", day(1)) and not was_in(history, "broken", day(3))
  }
}

test "an entry replaces every history, unless it was known already" {
  sample = original()
  wore = entered("worn", day(1))
  revision = sample.revise(wore, 2)
  expect_revised(revision, sample, [wore])
  expect revision.replaced.size == count
  for history in revision.sample.histories {
    expect history.stays.any(stay => stay.state == "worn" and stay.start == day(1))
  }

  expect revision.sample.revise(wore, 3).replaced.is_empty()
}

test "a revision is refused as the longer list would be, and the original can still be revised" {
  sample = original()
  expect sample.revise(saw("rusty", day(2)), 2) fails :unknown_state(2, "rusty")
  expect_worn_on_day_2(sample)
  expect sample.revise(saw("worn", day(4)), 2) fails :impossible(2)
  expect_worn_on_day_2(sample)
  expect sample.revise(throughout(["working"], day(0), day(4)), 2) fails :impossible(1)
  expect_worn_on_day_2(sample)

  expect sample.revise(ran(), 2).sample.revise(saw("broken", day(2)), 3) fails :impossible(3)
}

test "a note that lengthens the period replaces every history, even if it says nothing" {
  sample = original()
  note = each(
    Observation { at: day(4) + 1us, seen: :nothing },
    saw("worn", day(-1)),
    at_some_time(["working"], day(0), day(5)),
    entered("working", day(0)),
  )

  revision = sample.revise(note, 2)
  expect_revised(revision, sample, [note])
  expect revision.replaced.size == count
}

test "likelihoods keep every history in the likeliest state, and their share of the others" {
  sample = original()
  rattle = Observation { at: day(2), seen: :likelihoods([("working", 0.1), ("worn", 0.7)]) }
  revision = sample.revise(rattle, 2)
  expect_revised(revision, sample, [rattle])

  // Before the note, 52.2% are working at day 2, 34.3% are worn, and 13.5% are broken.
  was = revision.replaced.map(position => sample.histories[position].state_at(day(2)))
  expect not was.has("worn")
  expect_percent(revision.replaced, 58.2)
  expect_percent(positions_where(revision.sample, each => each.state_at(day(2)) == "worn"), 82.2)
}

test "a history's chance of being kept is its likelihood over the highest, at any scale" {
  scale = each(1e-300, 1.0, 1e300)
  odds: List<(Text, F64)> = [("working", 0.2 * scale), ("worn", scale), ("broken", scale)]

  start = Observation { at: day(0), seen: :nothing }
  sample = Sample(Posterior(repairable(), [start]), 3 * count, 1)
  replaced = Set.of(sample.revise(Observation { ..start, seen: :likelihoods(odds) }, 2).replaced)
  working = positions_where(sample, history => history.state_at(day(0)) == "working")
  kept = F64(working.count(position => not replaced.has(position))) / F64(working.size)
  expect (kept - 0.2).abs() < 0.016  // This is four standard errors.
}

test "likelihoods that are equal for all the possible states replace nothing" {
  tiny = each(1e-300, 0.5)
  note = each(
    Observation { at: day(4), seen: :likelihoods([("working", 1e300), ("broken", tiny)]) },
    Observation { at: day(2), seen: :likelihoods(repairable().states.map(state => (state, tiny))) },
  )

  expect original().revise(note, 2).replaced.is_empty()
}

fn jumps_of(history: History) -> List<Int> { history.stays.map(stay => stay.start.micros()) }

fn expect_nothing_shared(first: Sample, second: Sample) {
  known = Set.of(first.histories.map(jumps_of))
  expect second.histories.count(history => known.has(jumps_of(history))) == 0
}

fn worn_on_day_2(seeds: (Int, Int)) -> Sample {
  sample = Sample(Posterior(repairable(), sightings()), count, seeds.0)
  revision = sample.revise(saw("worn", day(2)), seeds.1)
  expect revision.replaced == positions_where(sample, history => history.state_at(day(2)) != "worn")
  expect_percent(revision.replaced, 65.7)
  revision.sample
}

test "samples that were drawn with different seeds share no history after a revision" {
  // Each has a seed for drawing, and one for revising.
  (first, second) = each(((1, 2), (7, 2)), ((1, 2), (2, 1)), ((1, 1), (2, 2)), ((1, 3), (2, 2)))
  expect_nothing_shared(worn_on_day_2(first), worn_on_day_2(second))
}

test "the same seeds for drawing and revising give the same sample again" {
  seeds = each((1, 2), (7, 2))
  expect worn_on_day_2(seeds).histories == worn_on_day_2(seeds).histories
}

test "samples that were revised with different seeds share no history after another revision" {
  finals = [2, 3].map(seed => {
    sample = original().revise(entered("worn", day(1)), seed).sample
    sample.revise(saw("working", day(3)), 4).sample
  })

  expect_nothing_shared(finals[0], finals[1])
}
