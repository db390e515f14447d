// A seed's histories depend on each of these orders.
import ./support/observations { at_some_time, day, entered }
import ./support/overlaps { open_model }

// Arranges the situations of a leg that can't enter "a", and returns each one's state and debts.
fn arranged(unordered: [(Int, List<Int>)], observations: [Observation]) -> List<(Int, List<Int>)> {
  leg = Leg { start: day(2), end: day(3), may_enter: [false, true, true, true, true], debts: [] }
  var situations = unordered.map(((state, owed)) => Situation { state, owed })
  arrange(edit situations, leg, open_model(), observations)
  situations.map(each => (each.state, each.owed))
}

fn window(states: List<Text>, start: Int) -> Observation {
  at_some_time(states, day(start), day(9))
}

test "situations go by their state first, and then by the windows that they owe" {
  windows = [window(["b"], 0), window(["c"], 0)]
  expected: List<(Int, List<Int>)> = [
    (0, [0, 1]),
    (3, []),
    (3, [0]),
    (3, [1]),
    (3, [0, 1]),
    (4, []),
  ]
  expect arranged(expected.reversed(), windows) == expected
}

test "a lone window isn't ranked, so the positions of the debts decide" {
  observations = [window(["b"], 0), entered("c", day(3))]
  expected: List<(Int, List<Int>)> = [(3, []), (3, [0]), (3, [0, 1]), (3, [1])]
  expect arranged(expected.reversed(), observations) == expected
}

test "windows are ranked by the jumps that settle them, then by start, and then by their states" {
  (first, second) = each(
    (window(["a", "c"], 1), window(["b"], 0)),
    (window(["a", "b"], 0), window(["b"], 1)),
    (window(["b"], 0), window(["a", "b"], 0)),
  )

  // The situation that owes the first of them comes last, wherever that is in the list.
  unordered: List<(Int, List<Int>)> = [(3, [0]), (3, [1])]
  expect arranged(unordered, [first, second]) == unordered.reversed()
  expect arranged(unordered, [second, first]) == unordered
}

test "windows that are the same are ranked by their positions" {
  unordered: List<(Int, List<Int>)> = [(3, [0]), (3, [1])]
  expect arranged(unordered, [window(["b"], 0), window(["b"], 0)]) == unordered.reversed()
}
