// Checks that the ranges of all the states take a few passes over a sample, and not one for each.
import histories { Observation, Posterior, Sample }
import ../support/models { queue }
import ../support/scripts { insist }

fn main() {
  model = queue(200)
  for (count, length) in [(50_000, 4h), (1_000, 200h), (10, 20_000 * 1h)] {
    ends = [0s, length].map(after => Observation { at: Moment.epoch() + after, seen: :nothing })
    sample = Sample(Posterior(copy model, ends), count, 1)
    one = quickest(() => { _ = sample.ranges_for("100") })
    all = quickest(() => { _ = sample.ranges() })
    Console.print("{count} histories of {length}: {one} for one state, and {all} for all 200")
    insist(all < 40 * one, "all the ranges in a small multiple of the time for one")
  }
}

// The best of several runs leaves out the pauses of a busy machine.
fn quickest<E>(run: fn() fails E) -> Duration {
  var best = forever
  for _ in 0..5 {
    start = Clock.monotonic()
    run()
    best = min(best, Clock.monotonic() - start)
  }

  best
}
