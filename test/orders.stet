// Checks that a logbook takes about the same time and memory, in whichever order it's listed.
import histories { Model, Observation, Posterior, Sample }
import random
import ../support/meters { peak_memory, time_used }
import ../support/models { queue }
import ../support/observations { at_some_time, day }
import ../support/scripts { insist }

const lengths: List<Text> = ["0", "15", "29"]

const orders = [[0, 1, 2], [0, 2, 1], [1, 0, 2], [1, 2, 0], [2, 0, 1], [2, 1, 0]]

// A peak can't be reset, so the logbooks that need less memory go first.
fn main() {
  model = queue(30)
  expect_same_cost(model, six_days(_ => 0), six_days(number => number), 6)

  var rng = random.new(1), by_date = List<Observation>()
  for number in 0..60 {
    for delay, length in rng.sample(lengths, 3) {
      by_date.push(at_some_time([length], day(number) + delay * 1h, day(number + 1)))
    }
  }

  expect_same_cost(model, by_date, rng.sample(by_date, by_date.size), 60)
  insist(peak_memory() < 184_000_000, "no more memory than the cheapest order used to take")
}

fn six_days(order_on: fn(Int) -> Int) -> List<Observation> {
  var logbook = List<Observation>()
  for number in 0..6 {
    for each in orders[order_on(number)] {
      logbook.push(at_some_time([lengths[each]], day(number), day(number + 1)))
    }
  }

  logbook
}

fn expect_same_cost(model: Model, tidy: [Observation], jumbled: [Observation], days: Int) {
  (tidy_time, tidy_memory) = (time_to_draw(model, tidy, days), peak_memory())
  (time, memory) = (time_to_draw(model, jumbled, days), peak_memory())
  Console.print("{days} days: {tidy_time} and {tidy_memory} bytes, or jumbled {time} and {memory}")
  insist(time < 2 * tidy_time, "about the same time")
  insist(memory < tidy_memory * 3 / 2, "about the same memory")
}

// It counts the processor's time, since other scripts run beside this one.
fn time_to_draw(model: Model, logbook: [Observation], days: Int) -> Duration {
  start = time_used()
  sample = Sample(Posterior(copy model, copy logbook), 10, 1)
  took = time_used() - start
  for history in sample.histories {
    for number in 0..days {
      midnight = day(number)
      stays = history.stays.filter(stay => stay.start < midnight + 24h and midnight < stay.end)
      insist(lengths.all(length => stays.any(stay => stay.state == length)), "each visit each day")
    }
  }

  took
}
