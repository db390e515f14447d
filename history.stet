// One way that things may have gone, as a list of stays.
part proofs/history

import ./model { Model, Rate }
import ./observation { Observation }

// A stay includes its start, and ends at the jump that starts the next. The last one includes its
// end as well, and is just that moment if the history ends with a jump.
pub data Stay { state: Text, start: Moment, end: Moment }

pub fn Stay.length(self) -> Duration { @end - @start }

// Whether it has a moment in a stretch, which includes its start but not its end.
fn Stay.overlaps(self, start: Moment, end: Moment) -> Bool { @start < end and start < @end }

pub type History { internal readonly states: Frozen<List<Text>>, pub readonly stays: List<Stay> }
  claim @stays.size > 0 and every stay in @stays { stay.start <= stay.end }
  // Jumps come at increasing times, and the stays have no gaps or overlaps.
  claim every i in 1..@stays.size {
    @stays[i - 1].start < @stays[i].start and @stays[i - 1].end == @stays[i].start
  }
  claim every j in 0..@stays.size {
    every i in 0..j { @stays[i].end <= @stays[j].start }
  }
  // Each stay counts toward just one state's totals, and is a visit of its own.
  claim model.are_distinct(@states) and every stay in @stays { @states.has(stay.state) }
  claim every i in 1..@stays.size { @stays[i - 1].state != @stays[i].state }

// A misspelled state is refused, since a total of 0 would pass for an answer.
pub data UnknownState { name: Text }

UnknownState is Shown {
  fn text(self) -> Text { "\"{@name}\" isn't one of the model's states" }
}

pub fn History.start(self) -> Moment { @stays[0].start }

pub fn History.end(self) -> Moment { @stays[@stays.size - 1].end }

// Returns none for a time that's outside the history's period.
pub fn History.state_at(self, at: Moment) -> Str? {
  claim (result is not none) == (@start() <= at <= @end())
  claim every i in 0..@stays.size {
    if @covers(i, at) { result == @stays[i].state }
  }

  claim if result is not none {
    any i in 0..@stays.size { @covers(i, at) }
  }

  if at < @start() or at > @end() { return none }
  @stays[@stays.partition_point(stay => stay.start <= at) - 1].state
}

pub fn History.time_in(self, state: Str) -> Duration fails UnknownState {
  claim succeeds == @states.has(state)
  claim if succeeds { result.micros() == @micros_in(state) }

  if not @states.has(state) { fail UnknownState { name: state } }
  @total_in(state).time
}

// The stay that the history starts with counts as a visit.
pub fn History.visits_to(self, state: Str) -> Int fails UnknownState {
  claim succeeds == @states.has(state)
  claim if succeeds { result == @stays_in(state) }

  if not @states.has(state) { fail UnknownState { name: state } }
  @stays.count(stay => stay.state == state)
}

// Stays are added up in three ways, for speed, and each is proved against the same terms.
// `total_in` is the plain one. `totals` saves a pass for each state when all of them are wanted,
// but its Map makes it slower for one. `visits_to` only counts, which is about 15% quicker.
pub data Total { time: Duration, visits: Int }

// The time and the visits of one state, from one pass over the stays.
internal fn History.total_in(self, state: Str) -> Total {
  claim result.time.micros() == @micros_in(state) and result.visits == @stays_in(state)

  var time = 0s, visits = 0
  for index, stay in @stays {
    // The total never exceeds the time that has passed, so it's never clamped.
    invariant 0s <= time <= (if index == 0 { @start() } else { @stays[index - 1].end }) - @start()

    if stay.state != state { continue }
    time += stay.length()
    visits += 1
  }

  Total { time, visits }
}

// The time and the visits of each state that it's ever in, from one pass over the stays.
internal fn History.totals(self) -> Map<Str, Total> {
  claim every state: Text { is_total_of(result.get(state), @stays, state) }
  claim never panics

  var totals = Map<Str, Total>()
  for index, stay in @stays {
    invariant every state: Text { is_total_of(totals.get(state), @stays[..index], state) }

    proof time_in_state_is_bounded(self, index, stay.state)
    edit total = totals.get_or_insert(stay.state, Total { time: 0s, visits: 0 })
    total.time += stay.length()
    total.visits += 1
  }

  totals
}

// Whether it covers all of an observation's times, and agrees with it.
internal fn History.fits(self, observation: Observation) -> Bool {
  proved require observation.is_well_formed(@states)
  claim result == (@takes_in(observation) and @agrees_with(observation))

  if observation.start() < @start() or @end() < observation.end() { return false }

  at = observation.at
  match observation.seen {
    :throughout(names, until) =>
      @stays.all(stay => not stay.overlaps(at, until) or names.has(stay.state))
    :at_some_time(names, until) =>
      @stays.any(stay => stay.overlaps(at, until) and names.has(stay.state))
    :entered(name) => @state_at(at) == name and @state_at(at - 1us) != name
    :certainly(_) | :one_of(_) | :likelihoods(_) | :nothing =>
      @state_at(at) is some(state) and observation.seen.allows(state)
  }
}

// No time or visit is lost or counted twice, where the totals are those that `time_in` and
// `visits_to` are claimed to return.
pub proof fn totals_add_up(history: History) {
  claim history.states.sum(state => history.micros_in(state))
    == (history.end() - history.start()).micros()
  claim history.states.sum(state => history.stays_in(state)) == history.stays.size

  states_share_stays(history.states, history.stays)
  stays_fill_period(history, history.stays.size)
}

// A history starts as a single moment, and grows at its end.
internal fn History.starting(take states: Frozen<List<Text>>, state: Str, at: Moment) -> History {
  proved require model.are_distinct(states) and states.has(state)
  claim result.states == old states
  claim result.stays.size == 1 and result.start() == at and result.end() == at
  claim result.last_state() == state and result.state_at(at) == state

  History { states, stays: [Stay { state, start: at, end: at }] }
}

internal fn History.stay_for(edit self, length: Duration) {
  require length >= 0s
  claim @continues(old self) and @last_state() == (old self).last_state()
  claim @end() == (old self).end() + length
  claim every at: Moment {
    if (old self).end() <= at <= @end() { @state_at(at) == @last_state() }
  }

  claim every rates: List<Rate> {
    if (old self).follows(rates) { @follows(rates) }
  }

  @stays[@stays.size - 1].end += length
}

// Stays for one more microsecond, and then jumps.
internal fn History.jump_to(edit self, state: Str) {
  require @end() < @end() + 1us
  proved require @states.has(state) and state != @last_state()
  claim @continues(old self) and @last_state() == state
  claim @end() == (old self).end() + 1us
  claim every rates: List<Rate> {
    if (old self).follows(rates) and model.has_rate(rates, (old self).last_state(), state) {
      @follows(rates)
    }
  }

  @stay_for(1us)
  @stays.push(Stay { state, start: @end(), end: @end() })
}

// These are the terms of the claims.

// Whether the stay at a position includes a moment.
pub spec fn History.covers(self, index: Int, at: Moment) -> Bool {
  @stays.get(index) is some(stay)
    and stay.start <= at
    and (at < stay.end or (at == stay.end and index == @stays.size - 1))
}

// The time that's spent in a state, as a number that can't be clamped as a Duration can.
pub spec fn History.micros_in(self, state: Str) -> Int { micros_of(@stays, state) }

pub spec fn micros_of(stays: [Stay], state: Str) -> Int {
  stays.sum(stay => if stay.state == state { stay.end.micros() - stay.start.micros() } else { 0 })
}

pub spec fn History.stays_in(self, state: Str) -> Int { @stays.count(stay => stay.state == state) }

// Whether it's what some stays add up to in a state, or none if they're never in it.
pub spec fn is_total_of(total: Total?, stays: [Stay], state: Str) -> Bool {
  visits = stays.count(stay => stay.state == state)
  match total {
    some(each) => each.time.micros() == micros_of(stays, state) and each.visits == visits > 0
    none => micros_of(stays, state) == 0 and visits == 0
  }
}

// Whether every jump is a permitted one.
pub spec fn History.follows(self, rates: [Rate]) -> Bool {
  every i in 1..@stays.size { model.has_rate(rates, @stays[i - 1].state, @stays[i].state) }
}

// Whether a model could produce this history.
pub spec fn History.obeys(self, rules: Model) -> Bool {
  @follows(rules.rates) and every stay in @stays { rules.states.has(stay.state) }
}

// Whether all of an observation's times are in its period.
pub spec fn History.takes_in(self, observation: Observation) -> Bool {
  @start() <= observation.start() and observation.end() <= @end()
}

// Whether it agrees with the observation at a position, and with all that come before that one.
pub spec fn History.agrees_through(self, observations: [Observation], last: Int) -> Bool {
  every index, each in observations {
    if index == last or observation.comes_before(observations, index, last) { @agrees_with(each) }
  }
}

pub spec fn History.agrees_with(self, observation: Observation) -> Bool {
  match observation.seen {
    :throughout(names, until) => every at: Moment {
      if observation.at <= at < until { @is_among(names, at) }
    }
    :at_some_time(names, until) => any at: Moment {
      observation.at <= at < until and @is_among(names, at)
    }
    :entered(name) => @state_at(observation.at) == name
      and @state_at(observation.at - 1us) is some(before)
      and before != name
    else => @state_at(observation.at) is some(state) and observation.seen.allows(state)
  }
}

pub spec fn History.is_among(self, names: [Text], at: Moment) -> Bool {
  @state_at(at) is some(state) and names.has(state)
}

pub spec fn History.last_state(self) -> Str { @stays[@stays.size - 1].state }

// Whether this history only adds to the end of another.
pub spec fn History.continues(self, earlier: History) -> Bool {
  @states == earlier.states and @start() == earlier.start() and every at: Moment {
    if at <= earlier.end() { @state_at(at) == earlier.state_at(at) }
  }
}
