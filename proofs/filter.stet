// Why filtering never loses a history that the observations allow.
part of filter

// Whether a history has started by this waypoint, and hasn't been ruled out.
spec fn Waypoint.admits(self, history: History, model: Model) -> Bool {
  history.start() <= @at and every state in 0..model.states.size {
    if history.state_at(@at) == model.states[state] { @may_be_in(state) }
  }
}

spec fn keeps(longer: [Waypoint], shorter: [Waypoint]) -> Bool {
  shorter.size <= longer.size and every i in 0..shorter.size { identical(longer[i], shorter[i]) }
}

spec fn Waypoint.loses_nothing_of(self, before: Waypoint, model: Model) -> Bool {
  every history: History {
    if history.obeys(model) and before.admits(history, model) { @admits(history, model) }
  }
}

proof fn wait_loses_nothing(before: Waypoint, model: Model, level: Int, end: Moment) {
  require 0 <= level < model.spans.size
  claim every history: History {
    if history.obeys(model)
        and before.admits(history, model)
        and end - before.at == model.spans[level].length {
      every to in 0..model.states.size {
        if history.state_at(end) == model.states[to] {
          any from in 0..model.states.size {
            before.may_be_in(from) and model.spans[level].can_reach(from, to)
          }
        }
      }
    }
  } by {
    spans_cover(model, history, level, before.at, end)
  }
}

// The position among the model's states of the one that a history is in.
spec fn position_at(model: Model, history: History, at: Moment) -> Int {
  claim if history.obeys(model) and history.start() <= at <= history.end() {
    0 <= result < model.states.size and history.state_at(at) == model.states[result]
  }

  model.states.find_where(state => history.state_at(at) == state) else -1
}

// Wherever a history gets to in some time, the span of that length can reach.
proof fn spans_cover(model: Model, history: History, level: Int, start: Moment, end: Moment) {
  require history.obeys(model), 0 <= level < model.spans.size
  require end - start == model.spans[level].length
  decreases level
  claim if history.start() <= start and end <= history.end() {
    model.spans[level].can_reach(
      position_at(model, history, start),
      position_at(model, history, end),
    )
  }

  if start < history.start() or history.end() < end { return }

  // One microsecond holds at most one jump, which is a permitted one. A longer span is two halves.
  if level > 0 {
    middle = start + model.spans[level - 1].length
    spans_cover(model, history, level - 1, start, middle)
    spans_cover(model, history, level - 1, middle, end)
    prove model.spans[level].doubles(model.spans[level - 1])
  }
}

pub proof fn times_never_fall(waypoints: [Waypoint], model: Model, last: Int) {
  require is_chain(waypoints, model), 0 <= last < waypoints.size
  decreases last
  claim every i in 0..=last { waypoints[0].at <= waypoints[i].at <= waypoints[last].at }

  if last > 0 { times_never_fall(waypoints, model, last - 1) }
}
