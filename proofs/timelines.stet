// Why some timeline leads to every state that filtering leaves possible.
part of filter

// A walk is a timeline's states, as positions in the model's list.
spec fn is_walk(model: Model, walk: [Int]) -> Bool {
  walk.size > 0
    and (every state in walk { 0 <= state < model.states.size })
    and every i in 1..walk.size { model.spans[0].can_reach(walk[i - 1], walk[i]) }
}

// Extends a walk by the span at a level. A span is one microsecond, or else two halves.
spec fn walk_across(model: Model, walk: [Int], level: Int, to: Int) -> [Int] {
  require is_walk(model, walk), 0 <= level < model.spans.size, 0 <= to < model.states.size
  require model.spans[level].can_reach(walk[walk.size - 1], to)
  decreases level
  claim is_walk(model, result) and result.size == walk.size + model.spans[level].length.micros()
  claim result[result.size - 1] == to and every i in 0..walk.size { result[i] == walk[i] }

  if level == 0 { return walk + [to] }
  middle = midpoint(model, level, walk[walk.size - 1], to)
  walk_across(model, walk_across(model, walk, level - 1, middle), level - 1, to)
}

spec fn midpoint(model: Model, level: Int, from: Int, to: Int) -> Int {
  require 0 < level < model.spans.size,
    0 <= to < model.states.size,
    model.spans[level].can_reach(from, to)
  claim 0 <= result < model.states.size
  claim model.spans[level - 1].can_reach(from, result)
    and model.spans[level - 1].can_reach(result, to)

  half = model.spans[level - 1]
  prove model.spans[level].doubles(half)
  if half.can_reach(from, to) { return to }
  range_list(0, model.states.size)
      .first_where(state => half.can_move(from, state) and half.can_move(state, to))
    else to
}

// A walk from the first waypoint to the one at `last`, which ends in a state that's possible there.
spec fn walk_along(model: Model, waypoints: [Waypoint], last: Int, to: Int) -> [Int] {
  require is_chain(waypoints, model), 0 <= last < waypoints.size, waypoints[last].may_be_in(to)
  decreases last
  claim is_walk(model, result)
    and result.size == offset(waypoints, last) + 1
    and result[result.size - 1] == to
  claim every i in 0..=last {
    0 <= offset(waypoints, i) < result.size and waypoints[i].may_be_in(result[offset(waypoints, i)])
  }

  if last == 0 { return [to] }
  prove waypoints[last].comes_after(waypoints[last - 1], model)
  :waited(level) = waypoints[last].step else return walk_along(model, waypoints, last - 1, to)
  from = range_list(0, model.states.size).first_where(state => {
    waypoints[last - 1].may_be_in(state) and model.spans[level].can_reach(state, to)
  }) else to

  walk_across(model, walk_along(model, waypoints, last - 1, from), level, to)
}

spec fn offset(waypoints: [Waypoint], index: Int) -> Int {
  require 0 <= index < waypoints.size

  (waypoints[index].at - waypoints[0].at).micros()
}

spec fn timeline_along(model: Model, waypoints: [Waypoint]) -> Timeline {
  opaque

  require is_chain(waypoints, model)
  claim result.obeys(model)
  claim every observation: Observation {
    if any waypoint in waypoints { waypoint.heeds(model, observation) } {
      result.agrees_with(observation)
    }
  }

  last = waypoints.size - 1
  to = range_list(0, model.states.size).first_where(state => waypoints[last].may_be_in(state))
    else 0
  Timeline {
    start: waypoints[0].at,
    states: walk_along(model, waypoints, last, to).map(state => model.states[state]),
  }
}

proof fn all_are_explicable(model: Model, waypoints: [Waypoint], observations: [Observation]) {
  require is_chain(waypoints, model), heeds_all(waypoints, model, observations)
  claim are_explicable(model, observations)

  timeline = timeline_along(model, waypoints)
  prove timeline.obeys(model)
    and every observation in observations { timeline.agrees_with(observation) }
}

proof fn earlier_are_explicable(
  model: Model,
  waypoints: [Waypoint],
  observations: [Observation],
  order: [Int],
  done: Int,
) {
  require is_chain(waypoints, model), is_in_order(order, observations), 0 <= done < order.size
  require every k in 0..done {
    any waypoint in waypoints { waypoint.heeds(model, observations[order[k]]) }
  }

  claim are_explicable_before(model, observations, order[done])

  timeline = timeline_along(model, waypoints)
  prove every k in 0..done { timeline.agrees_with(observations[order[k]]) }
  prove timeline.obeys(model) and timeline.agrees_before(observations, order[done])
}

// Whether some positions list the observations by time, and then as they were given.
spec fn is_in_order(order: [Int], observations: [Observation]) -> Bool {
  (every index in order { 0 <= index < observations.size })
    and (every index in 0..observations.size { order.has(index) })
    and every j in 0..order.size {
      every i in 0..j {
        (earlier, later) = (observations[order[i]].at, observations[order[j]].at)
        earlier < later or (earlier == later and order[i] < order[j])
      }
    }
}
