// A course is a state for every Moment. The proofs work with courses, since those have no ends to
// fall off, and then carry what they find over to histories and timelines.
import ../history { History }
import ../model { Model }
import ../observation { Observation }
import ../timeline { Timeline }

pub spec data Course { states: List<Text> }

pub spec fn Course.at(self, at: Moment) -> Str {
  opaque

  // A proof's text has no limit, but this is passed to code, which does.
  claim result.size <= Size.max_items()

  if @states.get(at.micros() + (1 << 59)) is some(state) and state.size <= Size.max_items() {
    state
  } else {
    ""
  }
}

pub spec fn Course.jumps_at(self, at: Moment) -> Bool { @at(at - 1us) != @at(at) }

pub spec fn Course.obeys(self, rules: Model) -> Bool {
  opaque

  (every at: Moment { rules.states.has(@at(at)) }) and every before: Moment {
    every after: Moment {
      if after - before == 1us and @at(before) != @at(after) {
        model.has_rate(rules.rates, @at(before), @at(after))
      }
    }
  }
}

// Whether its jumps so far, if they're inside a "throughout", have been into states that it lists.
pub spec fn Course.keeps_to(self, observation: Observation, now: Moment) -> Bool {
  opaque

  every at: Moment {
    if observation.at < at < observation.end() and at <= now and observation.leaves_out(@at(at)) {
      not @jumps_at(at)
    }
  }
}

pub spec fn Course.has_settled(self, observation: Observation, now: Moment) -> Bool {
  opaque

  any at: Moment { at <= now and @settles(observation, at) }
}

pub spec fn Course.settles(self, observation: Observation, at: Moment) -> Bool {
  observation.start() <= at
    and observation.is_settled_by(@at(at), at)
    and (observation.seen is not :entered(_) or @jumps_at(at))
}

// Whether it survives the weighing of an observation, on that observation's date.
pub spec fn Course.passes(self, observation: Observation) -> Bool {
  observation.seen.allows(@at(observation.date()))
    and (not observation.is_debt() or @has_settled(observation, observation.date()))
}

pub spec fn Course.agrees_with(self, observation: Observation) -> Bool {
  @passes(observation) and @keeps_to(observation, observation.end())
}

// A history, with its first and last stays extended for good.
pub spec fn of(history: History) -> Course {
  opaque

  claim every at: Moment { history.state_at(within(history, at)) == result.at(at) }

  Course { states: all_moments().map(at => history.state_at(within(history, at)) else "") }
}

pub spec fn within(history: History, at: Moment) -> Moment {
  if at < history.start() {
    history.start()
  } else if at > history.end() {
    history.end()
  } else {
    at
  }
}

pub proof fn obeys_as_history_does(history: History, rules: Model) {
  require history.obeys(rules)
  claim of(history).obeys(rules)
}

pub proof fn agrees_as_history_does(history: History, observation: Observation) {
  require history.agrees_with(observation),
    if observation.is_stretch_or_entry() { observation.start() < observation.end() }
  claim of(history).agrees_with(observation)
}

pub proof fn history_agrees(history: History, observation: Observation) {
  require of(history).agrees_with(observation),
    if observation.is_stretch_or_entry() { observation.start() < observation.end() }
  require history.start() <= observation.start(), observation.end() <= history.end()
  claim history.agrees_with(observation)

  if observation.seen is :throughout(names, until) {
    prove every at: Moment {
      if observation.at <= at < until { history.is_among(names, at) }
    } by {
      stays_inside(of(history), observation, at)
    }
  }
}

// A course that starts a "throughout" in its states, and only jumps among them, never leaves them.
pub proof fn stays_inside(way: Course, observation: Observation, at: Moment) {
  require way.agrees_with(observation), observation.at <= at < observation.end()
  decreases (at - observation.at).micros()
  claim not observation.leaves_out(way.at(at))

  if at > observation.at { stays_inside(way, observation, at - 1us) }
}

// Whether two courses are the same up to a moment.
pub spec fn Course.matches(self, other: Course, now: Moment) -> Bool {
  every at: Moment {
    if at <= now { @at(at) == other.at(at) }
  }
}

pub proof fn past_is_kept(way: Course, later: Course, observation: Observation, now: Moment) {
  require later.matches(way, now)
  claim later.keeps_to(observation, now) == way.keeps_to(observation, now)
  claim later.has_settled(observation, now) == way.has_settled(observation, now)
}

pub proof fn grows_as_history_does(earlier: History, history: History) {
  require history.continues(earlier)
  claim of(history).matches(of(earlier), earlier.end())
}

// Whether it makes no jumps after a moment.
pub spec fn Course.rests_from(self, now: Moment) -> Bool {
  every at: Moment {
    if now <= at { @at(at) == @at(now) }
  }
}

pub spec fn always(state: Str) -> Course {
  opaque

  require state.size <= Size.max_items()
  claim every at: Moment { result.at(at) == state }

  Course { states: all_moments().map(_ => state) }
}

// The same course until a moment, and in one state from then on.
pub spec fn Course.then(self, start: Moment, state: Str) -> Course {
  opaque

  require state.size <= Size.max_items()
  claim every at: Moment {
    result.at(at) == if at < start { @at(at) } else { state }
  }

  Course { states: all_moments().map(at => if at < start { @at(at) } else { state }) }
}

spec fn all_moments() -> [Moment] {
  opaque

  claim result.size == (1 << 60) + 1 and every i, at in result { at.micros() == i - (1 << 59) }

  range_list(-(1 << 59), (1 << 59) + 1)
    .map(micros => Moment.checked_from_micros(micros) else Moment.epoch())
}

pub spec fn Course.timeline(self) -> Timeline {
  opaque

  claim every at: Moment { result.state_at(at) == @at(at) }
  claim result.states.size == all_moments().size
    and every i, state in result.states { state == @at(all_moments()[i]) }

  Timeline { start: all_moments()[0], states: all_moments().map(at => @at(at)) }
}

pub proof fn timeline_obeys(way: Course, rules: Model) {
  require way.obeys(rules)
  claim way.timeline().obeys(rules)
}

pub proof fn timeline_agrees(way: Course, observation: Observation) {
  require way.agrees_with(observation),
    if observation.is_stretch_or_entry() { observation.start() < observation.end() }
  claim way.timeline().agrees_with(observation)

  if observation.seen is :throughout(names, until) {
    prove every at: Moment {
      if observation.at <= at < until { way.timeline().is_among(names, at) }
    } by {
      stays_inside(way, observation, at)
    }
  }
}
