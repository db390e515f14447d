// Why filtering never loses a history that the observations allow.
part of filter

// Whether a course is in a situation's state, and has yet to settle all that the situation owes.
spec fn is_in(
  way: Course,
  during: Stage,
  position: Int,
  now: Moment,
  model: Model,
  observations: [Observation],
) -> Bool {
  during.situations.get(position) is some(situation)
    and model.states.get(situation.state) == way.at(now)
    and every index in situation.owed {
      observations.get(index) is some(each)
        and each.is_debt()
        and each.start() <= now
        and not way.has_settled(each, now)
    }
}

spec fn keeps_to_all(way: Course, observations: [Observation], now: Moment) -> Bool {
  every each in observations { way.keeps_to(each, now) }
}

// The situation that a course is in a microsecond later.
spec fn after_tick(
  way: Course,
  during: Stage,
  from: Int,
  start: Moment,
  end: Moment,
  model: Model,
  observations: [Observation],
) -> Int {
  opaque

  require during.fits(model, observations),
    way.obeys(model),
    is_in(way, during, from, start, model, observations)
  require during.leg.start <= start,
    end - start == 1us,
    end <= during.leg.end,
    keeps_to_all(way, observations, end)
  claim during.spans[0].can_reach(from, result)
    and is_in(way, during, result, end, model, observations)

  before = during.situations[from]
  prove end - 1us == start
  if not way.jumps_at(end) {
    prove every index in before.owed {
      not way.settles(observations[index], start) and not way.settles(observations[index], end)
    }

    return from
  }

  state = model.states.find_where(name => name == way.at(end)) else 0
  prove 0 <= state < model.states.size and model.states[state] == way.at(end)
  prove model.spans[0].can_move(before.state, state)
  prove every each in observations {
    not (each.leaves_out(model.states[state]) and each.at < during.leg.end < each.end())
  }

  prove during.leg.may_enter[state]
  prove any to, after in during.situations {
    after.state == state and during.spans[0].can_move(from, to)
  }

  to = range_list(0, during.situations.size).first_where(
    each => during.situations[each].state == state and during.spans[0].can_move(from, each)
  ) else 0
  prove during.situations[to].state == state and during.spans[0].can_move(from, to)
  prove every index in during.situations[to].owed {
    before.owed.has(index)
      and not observations[index].is_settled_by(model.states[state], during.leg.end)
  }

  prove every index in during.situations[to].owed { not way.settles(observations[index], end) }
  to
}

// Wherever a course gets to in some time, the span of that length can reach.
spec fn after_span(
  way: Course,
  during: Stage,
  level: Int,
  from: Int,
  start: Moment,
  end: Moment,
  model: Model,
  observations: [Observation],
) -> Int {
  opaque

  require during.fits(model, observations),
    way.obeys(model),
    is_in(way, during, from, start, model, observations)
  require 0 <= level < during.spans.size, end - start == during.spans[level].length
  require during.leg.start <= start, end <= during.leg.end, keeps_to_all(way, observations, end)
  decreases level
  claim during.spans[level].can_reach(from, result)
    and is_in(way, during, result, end, model, observations)

  if level == 0 {
    return after_tick(way, during, from, start, end, model, observations)
  }

  middle = start + during.spans[level - 1].length
  prove during.spans[level].doubles(during.spans[level - 1])
  halfway = after_span(way, during, level - 1, from, start, middle, model, observations)
  after_span(way, during, level - 1, halfway, middle, end, model, observations)
}

// The situation that a course is in after a step.
spec fn after_step(
  way: Course,
  before: Waypoint,
  after: Waypoint,
  from: Int,
  model: Model,
  observations: [Observation],
) -> Int {
  opaque

  require before.is_valid(model, observations),
    after.is_valid(model, observations),
    after.comes_after(before, model, observations)
  require way.obeys(model), keeps_to_all(way, observations, after.at)
  require if after.step is :observed(index) { way.passes(observations[index]) }
  require before.may_be_in(from), is_in(way, before.stage, from, before.at, model, observations)
  claim after.may_be_in(result) and is_in(way, after.stage, result, after.at, model, observations)

  match after.step {
    :started | :observed(_) => from
    :waited(level) =>
      after_span(way, before.stage, level, from, before.at, after.at, model, observations)
    :turned => {
      to = range_list(0, after.belief.size).first_where(each => {
        after.may_be_in(each)
          and after.stage.takes_over(each, before.stage.situations[from], model, observations)
      }) else 0

      prove after.may_be_in(to)
        and after.stage.takes_over(to, before.stage.situations[from], model, observations)
      prove every index in after.stage.situations[to].owed {
        before.stage.situations[from].owed.has(index)
          or (after.stage.leg.debts.has(index)
            and observations[index].start() == after.at
            and not way.settles(observations[index], after.at))
      }

      to
    }
  }
}

// The situation that a course is in at a waypoint, if it's survived all that's been weighed.
spec fn situation_at(
  way: Course,
  waypoints: [Waypoint],
  last: Int,
  model: Model,
  observations: [Observation],
) -> Int {
  opaque

  require is_chain(waypoints, model, observations), 0 <= last < waypoints.size, way.obeys(model)
  require keeps_to_all(way, observations, waypoints[last].at)
  require every index, each in observations {
    if have_weighed(waypoints, index) { way.passes(each) }
  }

  decreases last
  claim waypoints[last].may_be_in(result)
    and is_in(way, waypoints[last].stage, result, waypoints[last].at, model, observations)

  if last == 0 {
    return model.states.find_where(name => name == way.at(waypoints[0].at)) else 0
  }

  prove waypoints[last].comes_after(waypoints[last - 1], model, observations)
  from = situation_at(way, waypoints, last - 1, model, observations)
  after_step(way, waypoints[last - 1], waypoints[last], from, model, observations)
}

// If an observation leaves no situation, no history agrees with it and all those before it.
proof fn dead_end_is_inexplicable(
  waypoints: [Waypoint],
  index: Int,
  model: Model,
  observations: [Observation],
) {
  require is_chain(waypoints, model, observations), 0 <= index < observations.size

  spec final = waypoints[waypoints.size - 1]

  require final.at == observations[index].date()
  require every other in 0..observations.size {
    if have_weighed(waypoints, other) { observation.comes_before(observations, other, index) }
  }

  claim if every position in 0..final.belief.size {
    not final.survives(position, index, model, observations)
  } {
    is_inexplicable(model, observations, index)
  }

  prove every history: History {
    if history.obeys(model) and history.agrees_through(observations, index) {
      any position in 0..final.belief.size { final.survives(position, index, model, observations) }
    }
  } by {
    history_survives(history, waypoints, index, model, observations)
  }
}

proof fn history_survives(
  history: History,
  waypoints: [Waypoint],
  index: Int,
  model: Model,
  observations: [Observation],
) {
  require is_chain(waypoints, model, observations), 0 <= index < observations.size

  spec final = waypoints[waypoints.size - 1]

  require final.at == observations[index].date()
  require every other in 0..observations.size {
    if have_weighed(waypoints, other) { observation.comes_before(observations, other, index) }
  }

  require history.obeys(model), history.agrees_through(observations, index)

  claim any position in 0..final.belief.size {
    final.survives(position, index, model, observations)
  }

  way = course.of(history)
  course.obeys_as_history_does(history, model)
  prove every other, each in observations {
    if other == index or observation.comes_before(observations, other, index) {
      way.agrees_with(each)
    }
  } by {
    course.agrees_as_history_does(history, each)
  }

  prove every each in observations { way.keeps_to(each, final.at) }
  position = situation_at(way, waypoints, waypoints.size - 1, model, observations)
  prove way.passes(observations[index])
  prove final.survives(position, index, model, observations)
}

// Whether some positions list the observations by date, and then as they were given.
spec fn is_in_order(order: [Int], observations: [Observation]) -> Bool {
  (every index in order { 0 <= index < observations.size })
    and (every index in 0..observations.size { order.has(index) })
    and every j in 0..order.size {
      every i in 0..j { observation.comes_before(observations, order[i], order[j]) }
    }
}

// Whether a chain has weighed just the first few observations, and hasn't passed the next one.
spec fn has_got_to(
  waypoints: [Waypoint],
  order: [Int],
  done: Int,
  model: Model,
  observations: [Observation],
) -> Bool {
  is_chain(waypoints, model, observations)
    and 0 <= done <= order.size
    and (every k, index in order { have_weighed(waypoints, index) == (k < done) })
    and (done == order.size
      or (observations.get(order[done]) is some(next)
        and waypoints[waypoints.size - 1].at <= next.date()))
}
