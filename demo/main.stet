// A machine was working on Monday and broken on Friday. On Wednesday someone heard it rattle, as a
// worn machine often does. What may have happened that week?
import histories { History, Model, Observation, Posterior, Rate, Sample }
import time

const day = 24h

fn main() {
  model = Model(
    ["working", "worn", "broken"],
    [
      Rate { from: "working", to: "worn", per: 3 * day },
      Rate { from: "worn", to: "working", per: 2 * day },
      Rate { from: "worn", to: "broken", per: 2 * day },
    ],
  )

  monday = time.Date { year: 2027, month: 1, day: 4 }.start_of_day()
  sightings = [
    Observation { at: monday, seen: :certainly("working") },
    Observation { at: monday + 2 * day, seen: :likelihoods([("working", 0.1), ("worn", 0.7)]) },
    Observation { at: monday + 4 * day, seen: :certainly("broken") },
  ]

  sample = Sample(Posterior(model, sightings), count: 1000, seed: 1)

  Console.print(
    "Mon         Tue         Wed         Thu         Fri    = working  ~ worn  x broken"
  )
  for history in sample.histories.first_items(6) { Console.print(timeline(history)) }

  Console.print("\nIn at least 90% of {sample.histories.size} histories:")
  for ranges in sample.ranges() {
    Console.print(
      "{ranges.state.pad_end(8)} {hours(ranges.time.low)} to {hours(ranges.time.high)} hours, in {ranges.visits.low} to {ranges.visits.high} visits"
    )
  }

  // This model has no way to repair a broken machine.
  repaired = Observation { at: monday + 5 * day, seen: :one_of(["working", "worn"]) }
  _ = Posterior(model, sightings + [repaired]) catch e {
    Console.print("\nIf it had run on Saturday: {e}")
  }
}

// Shows the state every two hours.
fn timeline(history: History) -> Text {
  var line = "", at = history.start()
  while history.state_at(at) is some(state) {
    line.add(symbol(state))
    at += 2h
  }

  line
}

table symbol(state: Str) -> Str {
  "working" => "="
  "worn"    => "~"
  else      => "x"
}

fn hours(length: Duration) -> Text { (length.float_seconds() / 3600.0).to_fixed(1).pad_start(4) }
