// One way that things may have gone, as a list of stays.

// A stay includes its start, and ends at the jump that starts the next. The last one includes its
// end as well, and is just that moment if the history ends with a jump.
pub data Stay { state: Text, start: Moment, end: Moment }

pub fn Stay.length(self) -> Duration { @end - @start }

pub type History { states: Frozen<List<Text>>, pub readonly stays: List<Stay> }

// A misspelled state is refused, since a total of 0 would pass for an answer.
pub data UnknownState { name: Text }

UnknownState is Shown {
  fn text(self) -> Text { "\"{@name}\" isn't one of the model's states" }
}

pub fn History.start(self) -> Moment { @stays[0].start }

pub fn History.end(self) -> Moment { @stays[@stays.size - 1].end }

// Returns none for a time that's outside the history's period.
pub fn History.state_at(self, at: Moment) -> Str? {
  if at < @start() or at > @end() { return none }
  @stays[@stays.partition_point(stay => stay.start <= at) - 1].state
}

pub fn History.time_in(self, state: Str) -> Duration fails UnknownState {
  if not @states.has(state) { fail UnknownState { name: state } }
  var total = 0s
  for stay in @stays {
    if stay.state == state { total += stay.length() }
  }

  total
}

// The stay that the history starts with counts as a visit.
pub fn History.visits_to(self, state: Str) -> Int fails UnknownState {
  if not @states.has(state) { fail UnknownState { name: state } }
  @stays.count(stay => stay.state == state)
}

// A history starts as a single moment, and grows at its end.
internal fn History.starting(take states: Frozen<List<Text>>, state: Str, at: Moment) -> History {
  History { states, stays: [Stay { state, start: at, end: at }] }
}

internal fn History.stay_for(edit self, length: Duration) { @stays[@stays.size - 1].end += length }

// Stays for one more microsecond, and then jumps.
internal fn History.jump_to(edit self, state: Str) {
  @stay_for(1us)
  @stays.push(Stay { state, start: @end(), end: @end() })
}
