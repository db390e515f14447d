// Draws a history in two passes. The first samples the situation at each waypoint, from the last
// back to the first, and the second fills in the jumps between them.
part proofs/drawing

import random { Rng }
import ./engine/span
import ./engine/weight
import ./filter { Waypoint }
import ./history { History }
import ./model { Model }
import ./observation { Observation }
import ./proofs/course
import ./stage { Stage }

// The situation at a waypoint, and whether there were any jumps since the one before.
data Drawn { situation: Int, has_moved: Bool }

// The waypoints say all that's needed of the observations, which only the proofs use.
pub fn draw(
  edit rng: Rng,
  model: Model,
  observations: [Observation],
  waypoints: [Waypoint],
) -> History {
  proved require filter.is_chain(waypoints, model, observations)
    and filter.heeds_all(waypoints, observations)
  claim result.start() == waypoints[0].at and result.end() == waypoints[waypoints.size - 1].at
  claim result.follows(model.rates) and result.states == model.states
  claim every each in observations { result.agrees_with(each) }

  drawn = sample_backward(edit rng, model, observations, waypoints)
  var history = History.starting(model.states, model.states[drawn[0].situation], waypoints[0].at)
  for index in 1..waypoints.size {
    invariant history.start() == waypoints[0].at and history.end() == waypoints[index - 1].at
    invariant history.states == model.states and history.follows(model.rates)
    invariant filter.has_followed(
      course.of(history),
      waypoints,
      index - 1,
      drawn[index - 1].situation,
      model,
      observations,
    )

    spec before = history
    (from, to) = (drawn[index - 1].situation, drawn[index].situation)
    prove waypoints[index].comes_after(waypoints[index - 1], model, observations)
    prove drawn[index].can_follow(drawn[index - 1], waypoints[index])
    if waypoints[index].step is :waited(level) {
      during = waypoints[index].stage
      if drawn[index].has_moved {
        fill_jumps(edit history, edit rng, model, observations, during, level, from, to)
      } else {
        proof can_stay(history, during, from, model, observations)
        history.stay_for(during.spans[level].length)
      }
    }

    proof course.grows_as_history_does(before, history)
    proof filter.follows_step(
      course.of(before),
      course.of(history),
      waypoints,
      index,
      from,
      to,
      model,
      observations,
    )
  }

  proof agrees_with_all(history, waypoints, drawn[drawn.size - 1].situation, model, observations)
  history
}

fn sample_backward(
  edit rng: Rng,
  model: Model,
  observations: [Observation],
  waypoints: [Waypoint],
) -> List<Drawn> {
  proved require filter.is_chain(waypoints, model, observations)
  claim result.size == waypoints.size
  claim every i in 0..result.size { waypoints[i].may_be_in(result[i].situation) }
  claim every i in 1..result.size { result[i].can_follow(result[i - 1], waypoints[i]) }

  final = waypoints[waypoints.size - 1].belief
  sum = weight.total(final.size, each => final[each])
  var situation = weight.pick(edit rng, final.size, sum, each => final[each])
  var drawn = List.filled(waypoints.size, Drawn { situation, has_moved: false })
  for index in reverse 1..waypoints.size {
    invariant drawn.size == waypoints.size and drawn[index - 1].situation == situation
    invariant every i in 0..index { not drawn[i].has_moved }
    invariant every i in index - 1..drawn.size { waypoints[i].may_be_in(drawn[i].situation) }
    invariant every i in index..drawn.size { drawn[i].can_follow(drawn[i - 1], waypoints[i]) }

    prove waypoints[index].comes_after(waypoints[index - 1], model, observations)
    during = waypoints[index].stage
    match waypoints[index].step {
      :waited(level) => {
        (before, after) = (waypoints[index - 1].belief[..], waypoints[index].belief[..])
        if during.spans[level].draw_arrival(edit rng, before, after, situation)
            is :moved_from(from) {
          drawn[index].has_moved = true
          situation = from
        }
      }
      :turned => situation = during.origins[situation] else panic("it's possible, so it has one")
      :started | :observed(_) => {}
    }

    drawn[index - 1].situation = situation
  }

  drawn
}

// Extends a history by a span that has at least one jump, by halving it until each jump has a
// microsecond to itself. So the work depends on the jumps that are made, and not on the rates.
fn fill_jumps(
  edit history: History,
  edit rng: Rng,
  model: Model,
  observations: [Observation],
  during: Stage,
  level: Int,
  from: Int,
  to: Int,
) {
  require 0 <= level <= span.longest_level
  proved require level < during.spans.size
  proved require during.fits(model, observations) and observation.run_forward(observations)
  proved require during.spans[level].can_move(from, to)
    and ends_in(history, during, from, model, observations)
  proved require during.spans[level].length <= during.leg.end - history.end()
  claim ends_in(history, during, to, model, observations)
  claim history.continues(old history)
    and history.end() == (old history).end() + during.spans[level].length
  decreases level

  if level == 0 {
    history.jump_to(model.states[during.situations[to].state])
    proof has_jumped(old history, history, during, from, to, model, observations)
    return
  }

  half = during.spans[level - 1]
  match during.spans[level].draw_split(edit rng, half, from, to) {
    :second_half => {
      proof can_stay(history, during, from, model, observations)
      history.stay_for(half.length)
      fill_jumps(edit history, edit rng, model, observations, during, level - 1, from, to)
    }
    :first_half => {
      fill_jumps(edit history, edit rng, model, observations, during, level - 1, from, to)
      proof can_stay(history, during, to, model, observations)
      history.stay_for(half.length)
    }
    :both_halves(middle) => {
      fill_jumps(edit history, edit rng, model, observations, during, level - 1, from, middle)
      fill_jumps(edit history, edit rng, model, observations, during, level - 1, middle, to)
    }
  }
}

spec fn Drawn.can_follow(self, before: Drawn, waypoint: Waypoint) -> Bool {
  match waypoint.step {
    :waited(level) if @has_moved =>
      waypoint.stage.spans.get(level) is some(wait) and wait.can_move(before.situation, @situation)
    :turned => waypoint.stage.origins.get(@situation) is some(origin) and origin == before.situation
    else => @situation == before.situation
  }
}
