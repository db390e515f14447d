// What was seen of the system, and when.
part proofs/observation

import ./engine/weight { Weight }

// For a stretch of time, `at` is its start.
pub data Observation { at: Moment, seen: Evidence }

pub type Evidence =
  | certainly(Text)
  | one_of(List<Text>)
  // How likely each state was to produce what was seen. Only the ratios matter, and a state that's
  // left out is ruled out.
  | likelihoods(List<(Text, F64)>)
  // This only extends the period that histories cover.
  | nothing
  // It was in these states for the whole stretch, which includes its start but not its end.
  | throughout(states: List<Text>, until: Moment)
  // It was in one of these states for at least one moment of such a stretch.
  | at_some_time(states: List<Text>, until: Moment)
  // It jumped into this state, from another, at exactly that moment.
  | entered(Text)

// A window is an "at some time" note, and this many may include one moment. Each doubles the states
// to be weighed.
const max_open_windows = 3

const farthest_from_epoch = (1 << 59) * 1us

// A number is a position in the list of observations, as the caller gave it.
pub type EvidenceError =
  | no_observations
  | date_too_far(Int)
  | unknown_state(Int, Text)
  | repeated_state(Int, Text)
  | invalid_likelihood(Int, Text)
  | ends_too_soon(Int)
  // It's an "at some time" that starts while three others are open.
  | too_many_open(Int)
  // Some history explains all the observations before this one in time, but none explains it too.
  | impossible(Int)

EvidenceError is Shown {
  fn text(self) -> Text {
    match self {
      :no_observations => "a history needs at least one observation, to give it a period"
      :date_too_far(index) =>
        "observations[{index}] is too far from 1970 for a Moment, which holds about 18,000 years"
      :unknown_state(index, state) => "observations[{index}] names \"{state}\", which isn't a state"
      :repeated_state(index, state) => "observations[{index}] has two likelihoods for \"{state}\""
      :invalid_likelihood(index, state) =>
        "observations[{index}] needs a finite likelihood of 0 or more for \"{state}\""
      :ends_too_soon(index) => "observations[{index}] needs an end that's later than its start"
      :too_many_open(index) =>
        "observations[{index}] starts while three other \"at some time\" stretches are open"
      :impossible(index) => "observations[{index}] is the first that no history can explain"
    }
  }
}

// The earliest time that it gives. An entry also counts the microsecond that its jump is from.
pub fn Observation.start(self) -> Moment {
  // The claims on the period and on what's impossible are in terms of this function and the next
  // two, so they have their own.
  claim result == match @seen {
    :certainly(_)
      | :one_of(_)
      | :likelihoods(_)
      | :nothing
      | :throughout(_, _)
      | :at_some_time(_, _) => @at
    :entered(_) => @at - 1us
  }

  if @seen is :entered(_) { @at - 1us } else { @at }
}

// The latest time that it gives.
pub fn Observation.end(self) -> Moment {
  claim result == match @seen {
    :certainly(_) | :one_of(_) | :likelihoods(_) | :nothing | :entered(_) => @at
    :throughout(_, until) | :at_some_time(_, until) => until
  }

  if @seen is :throughout(_, until) | :at_some_time(_, until) { until } else { @at }
}

// When it's weighed, which decides which impossible observation is the first.
internal fn Observation.date(self) -> Moment {
  claim result == if @seen is :throughout(_, _) { @start() } else { @end() }

  if @seen is :at_some_time(_, until) { until } else { @at }
}

// Whether it's about more than one moment, and so has a say in the jumps between waypoints.
internal fn Observation.is_stretch_or_entry(self) -> Bool {
  @seen is :throughout(_, _) or @is_debt()
}

// Whether it calls for something to happen by its date. That's owed from its start until it does.
internal fn Observation.is_debt(self) -> Bool { @seen is :at_some_time(_, _) | :entered(_) }

// Whether its debt is settled by starting in a state, or by jumping into it, at some moment.
internal fn Observation.is_settled_by(self, state: Str, at: Moment) -> Bool {
  match @seen {
    :at_some_time(names, until) => at < until and names.has(state)
    // Any jump will do, as the state is weighed afterward. So entries at one moment share a fate.
    :entered(_) => at == @at
    else => false
  }
}

// Whether the system may have been in this state at the observation's `at`.
pub fn Evidence.allows(self, state: Str) -> Bool {
  // The other claims are in terms of this function, so it has one of its own.
  claim result == match self {
    :certainly(name) | :entered(name) => state == name
    :one_of(names) | :throughout(names, _) => names.has(state)
    :likelihoods(pairs) => any pair in pairs { pair.0 == state and pair.1 > 0.0 }
    :nothing | :at_some_time(_, _) => true
  }

  match self {
    :certainly(name) | :entered(name) => name == state
    :one_of(names) | :throughout(names, _) => names.any(name => name == state)
    :likelihoods(pairs) => pairs.any(((name, likelihood)) => name == state and likelihood > 0.0)
    :nothing | :at_some_time(_, _) => true
  }
}

internal fn Evidence.likelihood(self, state: Str) -> Weight {
  claim result.is_possible() == @allows(state)

  :likelihoods(pairs) = self else return Weight.of(if @allows(state) { 1.0 } else { 0.0 })
  for (name, likelihood) in pairs {
    if name == state and likelihood > 0.0 { return Weight.of(likelihood) }
  }

  :zero
}

// Refuses observations that are malformed. They may still turn out to be impossible.
internal fn check(observations: [Observation], states: [Text]) fails EvidenceError {
  claim succeeds == are_well_formed(observations, states)
  claim never (fails :impossible(_))
  claim if fails fault { fault.is_true_of(observations, states) }

  if observations.is_empty() { fail :no_observations }
  for index, observation in observations {
    if is_too_far(observation.start()) or is_too_far(observation.end()) {
      fail :date_too_far(index)
    }

    match observation.seen {
      :certainly(name) | :entered(name) => check_name(index, name, states)
      :one_of(names) => for name in names { check_name(index, name, states) }
      :likelihoods(pairs) => check_likelihoods(index, pairs, states)
      :nothing => {}
      :throughout(names, until) | :at_some_time(names, until) => {
        for name in names { check_name(index, name, states) }
        if until <= observation.at { fail :ends_too_soon(index) }
      }
    }
  }

  if first_crowded(observations) is some(index) { fail :too_many_open(index) }
}

// The first "at some time" that starts while too many are open, by start and then by position.
fn first_crowded(observations: [Observation]) -> Int? {
  proved require every each in observations { each.start() <= each.end() }
  claim match result {
    some(index) => is_first_crowded(observations, index)
    none => every index in 0..observations.size { not is_crowded(observations, index) }
  }

  windows = observations.filter(each => each.seen is :at_some_time(_, _))
  starts = windows.map(each => each.at).sorted()
  ends = windows.map(each => each.end()).sorted()
  var first: Int? = none
  for index, each in observations {
    invariant if first is some(earlier) { earlier < index and is_crowded(observations, earlier) }
    invariant every other in 0..index {
      if is_crowded(observations, other) {
        first is some(earlier)
          and (observations[earlier].at, earlier) <= (observations[other].at, other)
      }
    }

    if each.seen is not :at_some_time(_, _) { continue }
    if first is some(earlier) and observations[earlier].at <= each.at { continue }
    proof open_are_started_less_ended(observations, starts, ends, each.at)
    if count_up_to(starts, each.at) - count_up_to(ends, each.at) > max_open_windows {
      first = index
    }
  }

  first
}

fn count_up_to(sorted: [Moment], at: Moment) -> Int {
  proved require every j in 0..sorted.size {
    every i in 0..j { sorted[i] <= sorted[j] }
  }

  claim result == sorted.count(each => each <= at)

  sorted.partition_point(each => each <= at)
}

// Any farther date is clamped to this one, which would shorten the period or merge sightings.
fn is_too_far(at: Moment) -> Bool { (at - Moment.epoch()).abs() == farthest_from_epoch }

fn check_name(index: Int, name: Str, states: [Text]) fails EvidenceError {
  if not states.has(name) { fail :unknown_state(index, name) }
}

fn check_likelihoods(index: Int, pairs: [(Text, F64)], states: [Text]) fails EvidenceError {
  for position, (name, likelihood) in pairs {
    check_name(index, name, states)
    if pairs[..position].any(earlier => earlier.0 == name) { fail :repeated_state(index, name) }
    if not (likelihood.is_finite() and likelihood >= 0.0) { fail :invalid_likelihood(index, name) }
  }
}

// Whether there are some observations, each makes sense for a model with these states, and not too
// many overlap.
pub spec fn are_well_formed(observations: [Observation], states: [Text]) -> Bool {
  observations.size > 0
    and (every observation in observations { observation.is_well_formed(states) })
    and every index in 0..observations.size { not is_crowded(observations, index) }
}

pub spec fn Observation.is_well_formed(self, states: [Text]) -> Bool {
  // It isn't at the first Moment or the last.
  @at - 1us < @at < @at + 1us and match @seen {
    :certainly(name) => states.has(name)
    :entered(name) => states.has(name) and @at - 2us < @at - 1us
    :one_of(names) => every name in names { states.has(name) }
    :likelihoods(pairs) => every j, pair in pairs {
      states.has(pair.0)
        and pair.1.is_finite()
        and pair.1 >= 0.0
        and every i in 0..j { pairs[i].0 != pair.0 }
    }
    :nothing => true
    :throughout(names, until) | :at_some_time(names, until) => @at < until < until + 1us
      and every name in names { states.has(name) }
  }
}

// Whether the observation at a position is an "at some time" that starts while three others are
// open, which makes four with itself.
pub spec fn is_crowded(observations: [Observation], index: Int) -> Bool {
  observations.get(index) is some(window)
    and window.seen is :at_some_time(_, _)
    and windows_open(observations, window.at) >= 4
}

pub spec fn windows_open(observations: [Observation], at: Moment) -> Int {
  observations.count(each => each.seen is :at_some_time(_, until) and each.at <= at < until)
}

pub spec fn is_first_crowded(observations: [Observation], index: Int) -> Bool {
  is_crowded(observations, index) and every other, each in observations {
    if is_crowded(observations, other) { (observations[index].at, index) <= (each.at, other) }
  }
}

// Whether each stretch or entry ends after it starts, as it does if it's well formed.
pub spec fn run_forward(observations: [Observation]) -> Bool {
  every each in observations {
    if each.is_stretch_or_entry() { each.start() < each.end() }
  }
}

// Whether one observation comes before another, in the search for the first impossible one. An "at
// some time" is dated at its end, and any other at its `at`. Ties go by position.
pub spec fn comes_before(observations: [Observation], first: Int, second: Int) -> Bool {
  observations.get(first) is some(a)
    and observations.get(second) is some(b)
    and (a.date() < b.date() or (a.date() == b.date() and first < second))
}

// Whether a moment is the earliest that any observation gives.
pub spec fn is_start(at: Moment, observations: [Observation]) -> Bool {
  (any each in observations { each.start() == at })
    and every each in observations { at <= each.start() }
}

pub spec fn is_end(at: Moment, observations: [Observation]) -> Bool {
  (any each in observations { each.end() == at })
    and every each in observations { each.end() <= at }
}

// Whether it's a "throughout" that doesn't list a state.
pub spec fn Observation.leaves_out(self, state: Str) -> Bool {
  @seen is :throughout(names, _) and not names.has(state)
}

// Whether the observation that a refusal names has the fault that it's blamed for.
pub spec fn EvidenceError.is_true_of(self, observations: [Observation], states: [Text]) -> Bool {
  match self {
    :no_observations => observations.is_empty()
    :date_too_far(index) => observations.get(index) is some(each)
      and any at in [each.start(), each.end()] { at - 1us == at or at + 1us == at }
    :unknown_state(index, name) =>
      observations.get(index) is some(each) and each.seen.names(name) and not states.has(name)
    :repeated_state(index, name) => observations.get(index) is some(each)
      and each.seen is :likelihoods(pairs)
      and any j, pair in pairs {
        pair.0 == name and any i in 0..j { pairs[i].0 == name }
      }
    :invalid_likelihood(index, name) => observations.get(index) is some(each)
      and each.seen is :likelihoods(pairs)
      and any pair in pairs { pair.0 == name and (not pair.1.is_finite() or pair.1 < 0.0) }
    :ends_too_soon(index) => observations.get(index) is some(each)
      and each.seen is :throughout(_, until) | :at_some_time(_, until)
      and until <= each.at
    :too_many_open(index) => is_first_crowded(observations, index)
    // This depends on the rates, so `Posterior.new` has a separate claim for it.
    :impossible(_) => true
  }
}

spec fn Evidence.names(self, state: Str) -> Bool {
  match self {
    :certainly(name) | :entered(name) => name == state
    :one_of(names) | :throughout(names, _) | :at_some_time(names, _) => names.has(state)
    :likelihoods(pairs) => any pair in pairs { pair.0 == state }
    :nothing => false
  }
}
