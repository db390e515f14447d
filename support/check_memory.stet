// Weighs one logbook of a queue, and checks README.md's rule of thumb against the peak memory.
// Its arguments are the kind of logbook, the number of states and the number of notes.
// test/memory.sh runs it on small logbooks, and slow/memory.sh on large ones.
import histories { Observation, Posterior }
import random
import ../support/meters { peak_memory, time_used }
import ../support/models { queue }
import ../support/observations { at_some_time, day, entered, hour, saw }
import ../support/scripts { insist }

// What a reader of README.md would count in a logbook.
data Counts { size: Int, combinations: Int, times: Int }

fn main() {
  [kind, first, second] = Env.args() else panic("expected three arguments")
  states = Size(first.to_int() else panic("expected a number of states"))
  count = Size(second.to_int() else panic("expected a number of notes"))

  (logbook, counts) = logbook_of("{kind}", states, count)
  _ = Posterior(queue(states), logbook)

  rule = 400 * (states.pow(2) + counts.combinations * counts.size.pow(2))
    + counts.times * (150 * counts.size + 1_500)
  peak = peak_memory()
  Console.print("{kind}, {states} states, {count} notes: {time_used().ms()} ms")
  Console.print("  {peak / 1_000_000} MB, where the rule gives {rule / 1_000_000}")
  insist(peak < 2 * rule and rule < 2 * peak, "the rule to be within a factor of two")
}

fn logbook_of(kind: Str, states: Size, count: Size) -> (List<Observation>, Counts) {
  var rng = random.new(1)
  match kind {
    "sightings" => (
      List.filled_by(count, i => saw("{i / 3 % states}", hour(i))),
      Counts { size: states, combinations: 0, times: count },
    )
    "entries" => (
      List.filled_by(count, i => entered("{i % states}", day(i))),
      Counts { size: 2 * states, combinations: 0, times: 2 * count },
    )
    "windows" => (
      List.filled_by(count, i => at_some_time(["{i % states}"], day(i), day(i + 1))),
      Counts { size: 2 * states, combinations: min(count, states), times: 2 * count },
    )
    "overlaps" => (
      List.filled_by(count, i => at_some_time(["{rng.below(states)}"], day(i), day(i + 3))),
      Counts { size: 8 * states, combinations: count, times: 2 * count },
    )
    else => panic("expected a kind of logbook")
  }
}
