// Why a course that follows the waypoints agrees with the observations that they've weighed.
part of filter

// Whether a course is in a situation's state, has kept to every "throughout" so far, and has
// settled every debt that the situation doesn't owe.
pub spec fn bears_out(
  way: Course,
  during: Stage,
  position: Int,
  now: Moment,
  model: Model,
  observations: [Observation],
) -> Bool {
  opaque

  during.situations.get(position) is some(situation)
    and model.states.get(situation.state) == way.at(now)
    and keeps_to_all(way, observations, now)
    and every index, each in observations {
      if each.is_debt() and each.start() < during.leg.end {
        situation.owed.has(index) or way.has_settled(each, now)
      }
    }
}

// Whether it bears out a situation at one of the waypoints, and has passed all that they've
// weighed.
pub spec fn has_followed(
  way: Course,
  waypoints: [Waypoint],
  last: Int,
  position: Int,
  model: Model,
  observations: [Observation],
) -> Bool {
  opaque

  waypoints.get(last) is some(final)
    and bears_out(way, final.stage, position, final.at, model, observations)
    and every i in 0..=last {
      if waypoints[i].step is :observed(index) {
        observations.get(index) is some(each) and each.date() <= final.at and way.passes(each)
      }
    }
}

pub proof fn follows_start(
  way: Course,
  waypoints: [Waypoint],
  position: Int,
  model: Model,
  observations: [Observation],
) {
  require is_chain(waypoints, model, observations), 0 <= position < model.states.size
  require way.at(waypoints[0].at) == model.states[position]
  claim has_followed(way, waypoints, 0, position, model, observations)
}

// In these three, `later` is a course that carries on from `way`.
pub proof fn follows_stay(
  way: Course,
  later: Course,
  during: Stage,
  position: Int,
  start: Moment,
  end: Moment,
  model: Model,
  observations: [Observation],
) {
  require bears_out(way, during, position, start, model, observations), later.matches(way, start)
  require start <= end,
    every at: Moment {
      if start <= at <= end { later.at(at) == way.at(start) }
    }

  claim bears_out(later, during, position, end, model, observations)
}

pub proof fn follows_jump(
  way: Course,
  later: Course,
  during: Stage,
  from: Int,
  to: Int,
  start: Moment,
  end: Moment,
  model: Model,
  observations: [Observation],
) {
  require during.fits(model, observations),
    during.spans[0].can_move(from, to),
    observation.run_forward(observations)
  require during.leg.start <= start, end - start == 1us, end <= during.leg.end
  require bears_out(way, during, from, start, model, observations), later.matches(way, start)
  require later.at(end) == model.states[during.situations[to].state]
  claim bears_out(later, during, to, end, model, observations)

  prove every each in observations {
    later.keeps_to(each, start) and later.has_settled(each, start) == way.has_settled(each, start)
  }

  // The course jumps at the end of this microsecond.
  prove end - 1us == start and later.jumps_at(end)

  // Each debt is either still owed, or settled by that jump.
  prove every index, each in observations {
    if each.is_debt()
        and each.start() < during.leg.end
        and during.situations[from].owed.has(index) {
      during.situations[to].owed.has(index) or later.settles(each, end)
    }
  }
}

pub proof fn follows_step(
  way: Course,
  later: Course,
  waypoints: [Waypoint],
  last: Int,
  from: Int,
  to: Int,
  model: Model,
  observations: [Observation],
) {
  require is_chain(waypoints, model, observations), 1 <= last < waypoints.size

  spec before = waypoints[last - 1]
  spec after = waypoints[last]

  require has_followed(way, waypoints, last - 1, from, model, observations),
    later.matches(way, before.at)
  require after.may_be_in(to),
    match after.step {
      :waited(_) => bears_out(later, after.stage, to, after.at, model, observations)
      :turned => after.stage.origins[to] == from
      :started | :observed(_) => to == from
    }

  claim has_followed(later, waypoints, last, to, model, observations)

  prove after.comes_after(before, model, observations) and before.at <= after.at
  follows_stay(way, later, before.stage, from, before.at, before.at, model, observations)
  prove every each in observations {
    if each.date() <= before.at and way.passes(each) { later.passes(each) }
  } by {
    course.past_is_kept(way, later, each, each.date())
  }

  if after.step is :turned {
    follows_turn(later, before.stage, after.stage, from, to, after.at, model, observations)
  }
}

// A debt that starts with a leg is owed, unless the course is already where that settles it.
proof fn follows_turn(
  way: Course,
  before: Stage,
  after: Stage,
  from: Int,
  to: Int,
  now: Moment,
  model: Model,
  observations: [Observation],
) {
  require bears_out(way, before, from, now, model, observations),
    before.leg.end == now == after.leg.start
  require after.leg.fits(observations, model.states),
    after.takes_over(to, before.situations[from], model, observations)
  require observation.run_forward(observations)
  claim bears_out(way, after, to, now, model, observations)
}
