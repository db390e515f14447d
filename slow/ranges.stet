// Checks the ranges of 100,000 histories of 500 states, which is too slow for the gate. Build it
// with `stet build slow/ranges.stet -o tmp/ranges`, and run `tmp/ranges`.
import histories { Posterior, Range, Sample }
import ../support/models { queue }
import ../support/observations { hour, saw }
import ../support/scripts { insist }

fn main() {
  sample = Sample(Posterior(queue(500), [saw("100", hour(0)), saw("101", hour(4))]), 100_000, 1)
  start = Clock.monotonic()
  ranges = sample.ranges()
  took = Clock.monotonic() - start
  Console.print("the ranges took {took.ms()} ms")
  insist(took < 3s, "the ranges within a few seconds")

  for length, each in ranges {
    insist(each == sample.ranges_for("{length}"), "the same as for that length alone")
  }

  insist(ranges[100].visits == Range { min: 1, low: 1, median: 3, high: 5, max: 9 }, "length 100")
  insist(ranges[102].visits == Range { min: 0, low: 0, median: 1, high: 3, max: 8 }, "length 102")
  insist(ranges[0].time.max == 0s and ranges[0].visits.max == 0, "length 0 to be out of reach")
}
