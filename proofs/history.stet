// Why a history's totals add up.
part of history

// Each stay is in just one of the states.
proof fn states_share_stays(states: [Text], stays: [Stay]) {
  require model.are_distinct(states), every stay in stays { states.has(stay.state) }
  decreases stays.size
  claim states.sum(state => micros_of(stays, state))
    == stays.sum(stay => stay.end.micros() - stay.start.micros())
  claim states.sum(state => stays.count(stay => stay.state == state)) == stays.size

  last = stays.last() else return
  earlier = stays[..stays.size - 1]
  states_share_stays(states, earlier)
  position = states.find(last.state) else return
  sum_differs_at(
    states,
    position,
    state => micros_of(stays, state),
    state => micros_of(earlier, state),
  )
  sum_differs_at(
    states,
    position,
    state => stays.count(stay => stay.state == state),
    state => earlier.count(stay => stay.state == state),
  )
}

proof fn stays_fill_period(history: History, count: Int) {
  require 1 <= count <= history.stays.size
  decreases count
  claim history.stays[..count].sum(stay => stay.end.micros() - stay.start.micros())
    == history.stays[count - 1].end.micros() - history.start().micros()

  if count > 1 { stays_fill_period(history, count - 1) }
}

// A total never exceeds the time that has passed, so it's never clamped.
proof fn time_in_state_is_bounded(history: History, count: Int, state: Str) {
  require 0 <= count < history.stays.size
  decreases count
  claim 0
    <= micros_of(history.stays[..count], state)
    <= history.stays[count].start.micros() - history.start().micros()

  if count > 0 { time_in_state_is_bounded(history, count - 1, state) }
}
