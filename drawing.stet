// Draws a history in two passes. The first samples the state at each waypoint, from the last back
// to the first, and the second fills in the jumps between them.
import random { Rng }
import ./engine/span
import ./engine/weight
import ./filter { Waypoint }
import ./history { History }
import ./model { Model }

// The state at a waypoint, and whether there were any jumps since the one before.
data Drawn { state: Int, has_moved: Bool }

pub fn draw(edit rng: Rng, model: Model, waypoints: [Waypoint]) -> History {
  drawn = sample_backward(edit rng, model, waypoints)
  var history = History.starting(model.states, model.states[drawn[0].state], waypoints[0].at)
  for index in 1..waypoints.size {
    :waited(level) = waypoints[index].step else continue
    if drawn[index].has_moved {
      fill_jumps(edit history, edit rng, model, level, drawn[index - 1].state, drawn[index].state)
    } else {
      history.stay_for(model.spans[level].length)
    }
  }

  history
}

fn sample_backward(edit rng: Rng, model: Model, waypoints: [Waypoint]) -> List<Drawn> {
  final = waypoints[waypoints.size - 1].belief
  sum = weight.total(final.size, each => final[each])
  var state = weight.pick(edit rng, final.size, sum, each => final[each])
  var drawn = List.filled(waypoints.size, Drawn { state, has_moved: false })
  for index in reverse 1..waypoints.size {
    if waypoints[index].step is :waited(level) {
      (before, after) = (waypoints[index - 1].belief[..], waypoints[index].belief[..])
      if model.spans[level].draw_arrival(edit rng, before, after, state) is :moved_from(from) {
        drawn[index].has_moved = true
        state = from
      }
    }

    drawn[index - 1].state = state
  }

  drawn
}

// Extends a history by a span that has at least one jump, by halving it until each jump has a
// microsecond to itself. So the work depends on the jumps that are made, and not on the rates.
fn fill_jumps(edit history: History, edit rng: Rng, model: Model, level: Int, from: Int, to: Int) {
  require 0 <= level <= span.longest_level
  decreases level

  if level == 0 {
    history.jump_to(model.states[to])
    return
  }

  half = model.spans[level - 1]
  match model.spans[level].draw_split(edit rng, half, from, to) {
    :second_half => {
      history.stay_for(half.length)
      fill_jumps(edit history, edit rng, model, level - 1, from, to)
    }
    :first_half => {
      fill_jumps(edit history, edit rng, model, level - 1, from, to)
      history.stay_for(half.length)
    }
    :both_halves(middle) => {
      fill_jumps(edit history, edit rng, model, level - 1, from, middle)
      fill_jumps(edit history, edit rng, model, level - 1, middle, to)
    }
  }
}
