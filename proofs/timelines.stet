// Why some timeline leads to every situation that filtering leaves possible.
part of filter

// Carries a course on across the span at a level. A span is one microsecond, or else two halves.
spec fn course_across(
  way: Course,
  during: Stage,
  level: Int,
  from: Int,
  to: Int,
  start: Moment,
  end: Moment,
  model: Model,
  observations: [Observation],
) -> Course {
  opaque

  require during.fits(model, observations), observation.run_forward(observations)
  require 0 <= level < during.spans.size, during.spans[level].can_reach(from, to)
  require during.leg.start <= start,
    end - start == during.spans[level].length,
    end <= during.leg.end
  require way.obeys(model),
    way.rests_from(start),
    bears_out(way, during, from, start, model, observations)
  decreases level
  claim result.obeys(model) and result.rests_from(end) and result.matches(way, start)
  claim bears_out(result, during, to, end, model, observations)

  if from == to {
    proof follows_stay(way, way, during, from, start, end, model, observations)
    return way
  }

  if level == 0 {
    later = way.then(end, model.states[during.situations[to].state])
    prove model.spans[0].can_move(during.situations[from].state, during.situations[to].state)
    proof follows_jump(way, later, during, from, to, start, end, model, observations)
    return later
  }

  middle = start + during.spans[level - 1].length
  halfway = midpoint(during, level, from, to)
  first_half =
    course_across(way, during, level - 1, from, halfway, start, middle, model, observations)
  course_across(first_half, during, level - 1, halfway, to, middle, end, model, observations)
}

spec fn midpoint(during: Stage, level: Int, from: Int, to: Int) -> Int {
  require 0 < level < during.spans.size, during.spans[level].can_reach(from, to)
  claim during.spans[level - 1].can_reach(from, result)
    and during.spans[level - 1].can_reach(result, to)

  half = during.spans[level - 1]
  prove during.spans[level].doubles(half)
  if half.can_reach(from, to) { return to }
  range_list(0, during.situations.size)
      .first_where(each => half.can_move(from, each) and half.can_move(each, to))
    else to
}

// A course that follows the waypoints up to `last`, and then rests in a situation that's possible.
spec fn course_along(
  waypoints: [Waypoint],
  last: Int,
  to: Int,
  model: Model,
  observations: [Observation],
) -> Course {
  opaque

  require is_chain(waypoints, model, observations),
    0 <= last < waypoints.size,
    waypoints[last].may_be_in(to)
  decreases last
  claim result.obeys(model) and result.rests_from(waypoints[last].at)
  claim has_followed(result, waypoints, last, to, model, observations)

  if last == 0 {
    first = course.always(model.states[to])
    proof follows_start(first, waypoints, to, model, observations)
    return first
  }

  (before, after) = (waypoints[last - 1], waypoints[last])
  prove after.comes_after(before, model, observations)
  from = predecessor(before, after, to, model, observations)
  way = course_along(waypoints, last - 1, from, model, observations)
  later = if after.step is :waited(level) {
    course_across(way, after.stage, level, from, to, before.at, after.at, model, observations)
  } else {
    way
  }

  proof follows_step(way, later, waypoints, last, from, to, model, observations)
  later
}

// A situation that's possible before a step, and leads to one that's possible after it.
spec fn predecessor(
  before: Waypoint,
  after: Waypoint,
  to: Int,
  model: Model,
  observations: [Observation],
) -> Int {
  opaque

  require after.is_valid(model, observations),
    after.comes_after(before, model, observations),
    after.may_be_in(to)
  claim before.may_be_in(result) and match after.step {
    :waited(level) => after.stage.spans[level].can_reach(result, to)
    :turned => after.stage.origins[to] == result
    :started | :observed(_) => result == to
  }

  match after.step {
    :waited(level) => range_list(0, before.belief.size).first_where(
      from => before.may_be_in(from) and after.stage.spans[level].can_reach(from, to)
    ) else to
    :turned => after.stage.origins[to] else to
    :started | :observed(_) => to
  }
}

// Since it rests after the last waypoint, it keeps to the whole of each "throughout".
spec fn timeline_along(
  waypoints: [Waypoint],
  model: Model,
  observations: [Observation],
) -> Timeline {
  opaque

  require is_chain(waypoints, model, observations)
  claim result.obeys(model)
  claim every index, each in observations {
    if have_weighed(waypoints, index) { result.agrees_with(each) }
  }

  last = waypoints.size - 1
  to = range_list(0, waypoints[last].belief.size)
      .first_where(each => waypoints[last].may_be_in(each))
    else 0
  way = course_along(waypoints, last, to, model, observations)
  prove every index, each in observations {
    if have_weighed(waypoints, index) { way.agrees_with(each) }
  }

  prove every index, each in observations {
    if have_weighed(waypoints, index) { way.timeline().agrees_with(each) }
  } by {
    course.timeline_agrees(way, each)
  }

  proof course.timeline_obeys(way, model)
  way.timeline()
}

proof fn all_are_explicable(waypoints: [Waypoint], model: Model, observations: [Observation]) {
  require is_chain(waypoints, model, observations), heeds_all(waypoints, observations)
  claim are_explicable(model, observations)

  timeline = timeline_along(waypoints, model, observations)
  prove timeline.obeys(model)
    and every observation in observations { timeline.agrees_with(observation) }
}

proof fn earlier_are_explicable(
  waypoints: [Waypoint],
  order: [Int],
  done: Int,
  model: Model,
  observations: [Observation],
) {
  require has_got_to(waypoints, order, done, model, observations),
    is_in_order(order, observations),
    done < order.size
  claim are_explicable_before(model, observations, order[done])

  timeline = timeline_along(waypoints, model, observations)
  prove timeline.obeys(model) and timeline.agrees_before(observations, order[done])
}
