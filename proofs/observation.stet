// Why counting starts and ends finds how many windows are open.
part of observation

proof fn open_are_started_less_ended(
  observations: [Observation],
  starts: [Moment],
  ends: [Moment],
  at: Moment,
) {
  spec windows = observations.filter(each => each.seen is :at_some_time(_, _))

  require every each in observations { each.start() <= each.end() }
  require is_permutation(starts, windows.map(each => each.at))
  require is_permutation(ends, windows.map(each => each.end()))

  claim windows_open(observations, at)
    == starts.count(each => each <= at) - ends.count(each => each <= at)
}
