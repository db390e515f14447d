// Revisions whose answers are known, of a machine that was working at day 0 and broken at day 4.
import histories { History, Observation, Posterior, Revision, Sample }
import ../support/models { repairable }
import ../support/observations { at_some_time, day, entered, hint, saw, throughout }
import ../support/odds { expect_percent }
import ../support/rules { expect_sound }
import ../support/week { positions_where, sample_of_week, week }

const count = 10_000

fn original() -> Sample { sample_of_week(count, 1) }

// Checks that the reported positions, and no others, have new histories, and that all of them keep
// the rules for the sightings and these notes.
fn expect_revised(revision: Revision, before: Sample, notes: List<Observation>) {
  posterior = Posterior(repairable(), week() + notes)
  var changed = List<Int>()
  for position, history in revision.sample.histories {
    expect_sound(history, posterior)
    if history != before.histories[position] { changed.push(position) }
  }

  expect revision.sample.histories.size == count and revision.replaced == changed
}

fn was_in(history: History, state: Str, before: Moment) -> Bool {
  history.stays.any(stay => stay.state == state and stay.start < before)
}

fn expect_worn_on_day_2(sample: Sample) {
  revision = sample.revise(saw("worn", day(2)), 2)
  expect_revised(revision, sample, [saw("worn", day(2))])
  expect revision.replaced == positions_where(sample, history => history.state_at(day(2)) != "worn")
  expect_percent(revision.replaced.size, count, 65.7)
  expect revision.sample.histories.all(history => history.state_at(day(2)) == "worn")
}

test "a sighting replaces just the histories that were in another state" {
  expect_worn_on_day_2(original())
}

test "a seed repeats its revision, and the original is left as it was" {
  sample = original()
  first = sample.revise(saw("worn", day(2)), 2)
  again = sample.revise(saw("worn", day(2)), 2)
  expect again.sample.histories == first.sample.histories and again.replaced == first.replaced
  expect sample.histories == original().histories and sample.ranges() == original().ranges()

  other = sample.revise(saw("worn", day(2)), 3)
  expect other.replaced == first.replaced
  expect first.replaced.all(at => other.sample.histories[at] != first.sample.histories[at])
}

test "a note that adds nothing replaces nothing" {
  sample = original()
  note = each(Observation { at: day(1), seen: :nothing }, saw("broken", day(4)))
  revision = sample.revise(note, 2)
  expect_revised(revision, sample, [note])
  expect revision.replaced.is_empty() and revision.sample.ranges() == sample.ranges()
}

fn ran() -> Observation { throughout(["working", "worn"], day(0), day(3)) }

test "a throughout replaces just the histories that left its states" {
  sample = original()
  revision = sample.revise(ran(), 2)
  expect_revised(revision, sample, [ran()])
  expect revision.replaced == positions_where(sample, history => was_in(history, "broken", day(3)))
  expect_percent(revision.replaced.size, count, 44.7)
  expect revision.sample.ranges_for("broken").time.max <= 24h
}

test "a revised sample can be revised in turn, and keeps its earlier note" {
  sample = original().revise(ran(), 2).sample
  wore = at_some_time(["worn"], day(0), day(1))
  revision = sample.revise(wore, 3)
  expect_revised(revision, sample, [ran(), wore])
  expect revision.replaced
    == positions_where(sample, history => not was_in(history, "worn", day(1)))
  expect_percent(revision.replaced.size, count, 78.5)
  for history in revision.sample.histories {
    expect was_in(history, "worn", day(1)) and not was_in(history, "broken", day(3))
  }
}

test "an entry replaces every history, unless it was known already" {
  sample = original()
  wore = entered("worn", day(1))
  revision = sample.revise(wore, 2)
  expect_revised(revision, sample, [wore])
  expect revision.replaced.size == count
  for history in revision.sample.histories {
    expect history.stays.any(stay => stay.state == "worn" and stay.start == day(1))
  }

  expect revision.sample.revise(wore, 3).replaced.is_empty()
}

test "a revision is refused as the longer list would be, and the original can still be revised" {
  sample = original()
  expect sample.revise(saw("rusty", day(2)), 2) fails :unknown_state(2, "rusty")
  expect_worn_on_day_2(sample)
  expect sample.revise(saw("worn", day(4)), 2) fails :impossible(2)
  expect_worn_on_day_2(sample)
  expect sample.revise(throughout(["working"], day(0), day(4)), 2) fails :impossible(1)
  expect_worn_on_day_2(sample)

  expect sample.revise(ran(), 2).sample.revise(saw("broken", day(2)), 3) fails :impossible(3)
}

test "a note that lengthens the period replaces every history, even if it says nothing" {
  sample = original()
  note = each(
    Observation { at: day(4) + 1us, seen: :nothing },
    saw("worn", day(-1)),
    at_some_time(["working"], day(0), day(5)),
    entered("working", day(0)),
  )

  revision = sample.revise(note, 2)
  expect_revised(revision, sample, [note])
  expect revision.replaced.size == count
}

test "likelihoods keep every history in the likeliest state, and their share of the others" {
  sample = original()
  rattle = Observation { at: day(2), seen: :likelihoods([("working", 0.1), ("worn", 0.7)]) }
  revision = sample.revise(rattle, 2)
  expect_revised(revision, sample, [rattle])

  // Before the note, 52.2% are working at day 2, 34.3% are worn, and 13.5% are broken.
  was = revision.replaced.map(position => sample.histories[position].state_at(day(2)))
  expect not was.has("worn")
  expect_percent(revision.replaced.size, count, 58.2)
  expect_percent(
    revision.sample.histories.count(each => each.state_at(day(2)) == "worn"),
    count,
    82.2,
  )
}

test "a history's chance of being kept is its likelihood over the highest, at any scale" {
  scale = each(1e-300, 1.0, 1e300)
  odds: List<(Text, F64)> = [("working", 0.2 * scale), ("worn", scale), ("broken", scale)]

  start = Observation { at: day(0), seen: :nothing }
  sample = Sample(Posterior(repairable(), [start]), 3 * count, 1)
  replaced = Set.of(sample.revise(Observation { ..start, seen: :likelihoods(odds) }, 2).replaced)
  working = positions_where(sample, history => history.state_at(day(0)) == "working")
  kept = F64(working.count(position => not replaced.has(position))) / F64(working.size)
  expect (kept - 0.2).abs() < 0.016  // This is four standard errors.
}

test "likelihoods that are equal for all the possible states replace nothing" {
  tiny = each(1e-300, 0.5)
  note = each(
    Observation { at: day(4), seen: :likelihoods([("working", 1e300), ("broken", tiny)]) },
    Observation { at: day(2), seen: :likelihoods(repairable().states.map(state => (state, tiny))) },
  )

  expect original().revise(note, 2).replaced.is_empty()
}

test "likelihoods that are given twice count as two readings" {
  rattle = hint(["working", "worn"], [0.1, 0.7], day(2))
  sample = Sample(Posterior(repairable(), week() + [rattle]), count, 1)
  working = positions_where(sample, history => history.state_at(day(2)) == "working")
  expect_percent(working.size, count, 17.8)

  revision = sample.revise(rattle, 2)
  expect_revised(revision, sample, [rattle, rattle])
  expect_percent(revision.replaced.size, count, 15.3)
  expect Set.of(working).has_all(Set.of(revision.replaced))
  still_working = positions_where(revision.sample, each => each.state_at(day(2)) == "working")
  expect_percent(still_working.size, count, 3.0)
}

test "copies of an at-some-time replace nothing, but a fourth is too many, and names the first" {
  wore = at_some_time(["worn"], day(0), day(1))
  second = sample_of_week(100, 1).revise(wore, 2).sample.revise(wore, 3)
  third = second.sample.revise(wore, 4)
  expect second.replaced.is_empty() and third.replaced.is_empty()
  expect third.sample.revise(wore, 5) fails :too_many_open(2)
  expect third.sample.revise(at_some_time(["worn"], day(1), day(2)), 5) succeeds
}
