// The order of a leg's situations, which is decided here and nowhere else. They go by:
//
// 1. Their state, in the model's order.
// 2. The windows that they owe, if two or more may be owed in the leg. The windows are taken in
//    order of their `Rank`, and at the first that only one situation owes, that one comes later.
// 3. Their lists of debts, which are positions in the caller's list.
//
// The second rule is there for speed. Legs share a ladder only if their situations are in the same
// order, and the third alone would give each order of the same windows a ladder of its own.
//
// The order doesn't change the odds. But a draw picks a situation by its position, so a change to
// any of the three rules, or to a Rank, can change the histories that a seed gives. Those have to
// stay as they are. That's why the second rule leaves a lone window to the third, even though
// ranking it would be simpler. With only sightings and "throughout"s, just the first has a say.
import ./leg { Leg }
import ./model { Model }
import ./observation { Observation }
import ./situation { Situation, are_complete }

// Ranks are compared field by field.
data Rank {
  // For each state, whether a jump into it during the leg would settle the window.
  settled_by: List<Bool>,
  // These two decide which other windows may be owed without it.
  start: Moment,
  listed: List<Bool>,
  // Its position in the caller's list, which only parts windows that are the same for this leg.
  index: Int,
}

Rank is Ordered

// Puts a leg's situations in order.
pub fn arrange(
  edit situations: List<Situation>,
  leg: Leg,
  model: Model,
  observations: [Observation],
) {
  require leg.may_enter.size == model.states.size
  claim if are_complete(old situations, leg, model, observations) {
    are_complete(situations, leg, model, observations)
  }

  claim every each in old situations { situations.has(each) }
  claim never panics

  windows = deciding_windows(situations, leg, model, observations)
  situations.sort_with((a, b) => sorts_before(a, b, windows))
}

fn sorts_before(a: Situation, b: Situation, windows: [Int]) -> Bool {
  if a.state != b.state { return a.state < b.state }
  if windows.first_where(index => a.owed.has(index) != b.owed.has(index)) is some(first) {
    return b.owed.has(first)
  }

  a.owed < b.owed
}

// The positions of the windows that the second rule goes by, in order of their ranks.
fn deciding_windows(
  situations: [Situation],
  leg: Leg,
  model: Model,
  observations: [Observation],
) -> List<Int> {
  require leg.may_enter.size == model.states.size
  claim never panics

  var windows = List<Int>()
  for each in situations {
    invariant every window in windows { 0 <= window < observations.size }

    for index in each.owed {
      invariant every window in windows { 0 <= window < observations.size }

      if observations.get(index)?.seen is some(:at_some_time(_, _)) { windows.push_unique(index) }
    }
  }

  if windows.size < 2 { return [] }

  // The ranks are made first, and then sorted. Indexing `observations` in a sort's closure would
  // lean on a claim that std only assumes, and most of this package's claims would then rest on it.
  ranks = windows.map(index => Rank.of(observations[index], index, leg, model))
  ranks.sorted().map(rank => rank.index)
}

fn Rank.of(window: Observation, index: Int, leg: Leg, model: Model) -> Rank {
  require leg.may_enter.size == model.states.size

  listed = model.states.map(state => window.is_settled_by(state, window.at))
  settled_by = List.filled_by(listed.size, state => listed[state] and leg.may_enter[state])
  Rank { settled_by, start: window.at, listed, index }
}
