// Draws a history in two passes. The first samples the situation at each waypoint, from the last
// back to the first, and the second fills in the jumps between them.
import random { Rng }
import ./engine/span
import ./engine/weight
import ./filter { Step, Waypoint }
import ./history { History }
import ./model { Model }
import ./observation { Observation }
import ./stage { Stage }

// The situation at a waypoint, and whether there were any jumps since the one before.
data Drawn { situation: Int, has_moved: Bool }

pub fn draw(
  edit rng: Rng,
  model: Model,
  observations: [Observation],
  waypoints: [Waypoint],
) -> History {
  proved require filter.is_chain(waypoints, model, observations)
  claim result.start() == waypoints[0].at and result.end() == waypoints[waypoints.size - 1].at
  claim result.follows(model.rates) and result.states == model.states
  claim every waypoint in waypoints {
    any state in 0..model.states.size {
      waypoint.may_be_in(state) and result.state_at(waypoint.at) == model.states[state]
    }
  }

  drawn = sample_backward(edit rng, model, observations, waypoints)
  first = waypoints[0].stage.situations[drawn[0].situation]
  var history = History.starting(model.states, model.states[first.state], waypoints[0].at)
  for index in 1..waypoints.size {
    invariant history.start() == waypoints[0].at and history.end() == waypoints[index - 1].at
    invariant history.states == model.states
    invariant history.follows(model.rates)
      and history.last_state() == model.states[drawn[index - 1].situation]
    invariant every i in 0..index {
      history.state_at(waypoints[i].at) == model.states[drawn[i].situation]
    }

    :waited(level) = waypoints[index].step else continue
    during = waypoints[index].stage
    if drawn[index].has_moved {
      (from, to) = (drawn[index - 1].situation, drawn[index].situation)
      fill_jumps(edit history, edit rng, model, during, level, from, to)
    } else {
      history.stay_for(during.spans[level].length)
    }
  }

  history
}

fn sample_backward(
  edit rng: Rng,
  model: Model,
  observations: [Observation],
  waypoints: [Waypoint],
) -> List<Drawn> {
  proved require filter.is_chain(waypoints, model, observations)
  claim result.size == waypoints.size
  claim every i in 0..result.size { waypoints[i].may_be_in(result[i].situation) }
  claim every i in 1..result.size {
    result[i].can_follow(result[i - 1], waypoints[i].step, model)
  }

  final = waypoints[waypoints.size - 1].belief
  sum = weight.total(final.size, each => final[each])
  var situation = weight.pick(edit rng, final.size, sum, each => final[each])
  var drawn = List.filled(waypoints.size, Drawn { situation, has_moved: false })
  for index in reverse 1..waypoints.size {
    invariant drawn.size == waypoints.size and drawn[index - 1].situation == situation
    invariant every i in 0..index { not drawn[i].has_moved }
    invariant every i in index - 1..drawn.size { waypoints[i].may_be_in(drawn[i].situation) }
    invariant every i in index..drawn.size {
      drawn[i].can_follow(drawn[i - 1], waypoints[i].step, model)
    }

    if waypoints[index].step is :waited(level) {
      (before, after) = (waypoints[index - 1].belief[..], waypoints[index].belief[..])
      wait = waypoints[index].stage.spans[level]
      if wait.draw_arrival(edit rng, before, after, situation) is :moved_from(from) {
        drawn[index].has_moved = true
        situation = from
      }
    } else if waypoints[index].step is :turned {
      situation =
        waypoints[index].stage.origins[situation] else panic("it's possible, so it has an origin")
    }

    drawn[index - 1].situation = situation
  }

  drawn
}

// Extends a history by a span that has at least one jump, by halving it until each jump has a
// microsecond to itself. So the work depends on the jumps that are made, and not on the rates.
fn fill_jumps(
  edit history: History,
  edit rng: Rng,
  model: Model,
  during: Stage,
  level: Int,
  from: Int,
  to: Int,
) {
  require 0 <= level <= span.longest_level
  proved require model.spans[level].can_move(from, to) and history.states == model.states
  proved require history.follows(model.rates) and history.last_state() == model.states[from]
  proved require (history.end() + model.spans[level].length) - history.end()
    == model.spans[level].length
  claim history.follows(model.rates) and history.last_state() == model.states[to]
  claim history.continues(old history)
    and history.end() == (old history).end() + model.spans[level].length
  decreases level

  if level == 0 {
    history.jump_to(model.states[during.situations[to].state])
    return
  }

  half = during.spans[level - 1]
  match during.spans[level].draw_split(edit rng, half, from, to) {
    :second_half => {
      history.stay_for(half.length)
      fill_jumps(edit history, edit rng, model, during, level - 1, from, to)
    }
    :first_half => {
      fill_jumps(edit history, edit rng, model, during, level - 1, from, to)
      history.stay_for(half.length)
    }
    :both_halves(middle) => {
      fill_jumps(edit history, edit rng, model, during, level - 1, from, middle)
      fill_jumps(edit history, edit rng, model, during, level - 1, middle, to)
    }
  }
}

spec fn Drawn.can_follow(self, before: Drawn, step: Step, model: Model) -> Bool {
  if not @has_moved { return @situation == before.situation }
  step is :waited(level)
    and model.spans.get(level) is some(wait)
    and wait.can_move(before.situation, @situation)
}
