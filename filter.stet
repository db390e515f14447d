// Forward filtering, which weighs each state by the observations up to each point in time.
part proofs/filter, proofs/following, proofs/timelines

import ./engine/span
import ./engine/weight { Weight }
import ./history { History }
import ./ladders { Ladders }
import ./leg { Leg }
import ./model { Model }
import ./observation { EvidenceError, Observation }
import ./proofs/course { Course }
import ./stage { Stage }
import ./timeline { Timeline }

// What happened since the previous waypoint. A wait lasts for the stage's span at that level, and
// an observation is known by its position.
pub type Step = started | waited(Int) | observed(Int) | turned

// The belief has a weight for each of the stage's situations, which only takes account of the steps
// so far.
pub data Waypoint { at: Moment, step: Step, stage: Frozen<Stage>, belief: List<Weight> }

// Returns a waypoint for each observation, each leg, and each of the spans that make up the gaps.
//
// A "throughout" that's possible at its start is possible as a whole, since the system may stay
// where it is. So one pass finds the first impossible observation, without looking ahead.
pub fn forward(model: Model, observations: [Observation]) -> List<Waypoint> fails EvidenceError {
  require not observations.is_empty()
  proved require observation.run_forward(observations)
  claim succeeds or fails :impossible(_)
  claim if succeeds {
    is_chain(result, model, observations)
      and heeds_all(result, observations)
      and are_explicable(model, observations)
  }

  claim if fails :impossible(index) {
    is_inexplicable(model, observations, index)
      and are_explicable_before(model, observations, index)
  }

  order = observations.map(each => each.date()).sorted_indexes((a, b) => a < b)
  legs = leg.split(observations, model.states)
  spec period = legs[legs.size - 1].end - legs[0].start
  var ladders = Ladders(legs[legs.size - 1].end - legs[0].start)
  var waypoints: List<Waypoint> = [started(legs[0], model, observations)], done = 0
  prove is_in_order(order, observations)
  for number, next in legs {
    invariant ladders.period == period
    invariant has_got_to(waypoints, order, done, model, observations)
    invariant identical(latest(waypoints).stage.leg, legs[max(number - 1, 0)])
    invariant number == 0 or latest(waypoints).at == legs[number - 1].end
    invariant number == 0
      or done == order.size
      or legs[number - 1].end < observations[order[done]].date()

    if number > 0 {
      turn(edit waypoints, next, model, observations, edit ladders)
    }

    while done < order.size and observations[order[done]].date() <= next.end {
      invariant has_got_to(waypoints, order, done, model, observations)

      index = order[done]
      wait_until(edit waypoints, observations[index].date(), model, observations)
      proof earlier_are_explicable(waypoints, order, done, model, observations)
      proof dead_end_is_inexplicable(waypoints, index, model, observations)
      if not observe(edit waypoints, index, model, observations) { fail :impossible(index) }
      done += 1
    }

    wait_until(edit waypoints, next.end, model, observations)
  }

  prove done == order.size
  proof all_are_explicable(waypoints, model, observations)
  waypoints
}

fn latest(waypoints: [Waypoint]) -> read Waypoint {
  require not waypoints.is_empty()

  waypoints[waypoints.size - 1]
}

fn started(first: Leg, model: Model, observations: [Observation]) -> Waypoint {
  proved require first.fits(observations, model.states) and first.is_first(observations)
  claim result.is_first(model, observations) and result.is_valid(model, observations)
  claim identical(result.stage.leg, first)

  belief = model.states.map(_ => Weight.of(1.0))
  Waypoint { at: first.start, step: :started, stage: Frozen.of(Stage.first(model, first)), belief }
}

// Moves on to the next leg.
fn turn(
  edit waypoints: List<Waypoint>,
  next: Leg,
  model: Model,
  observations: [Observation],
  edit ladders: Ladders,
) {
  proved require is_chain(waypoints, model, observations) and next.fits(observations, model.states)
  proved require latest(waypoints).at == latest(waypoints).stage.leg.end == next.start
    and next.start < next.end
  proved require next.length() <= ladders.period
  claim is_chain(waypoints, model, observations) and ladders.period == old ladders.period
  claim never panics
  claim latest(waypoints).at == next.start and identical(latest(waypoints).stage.leg, next)
  claim every index: Int {
    have_weighed(waypoints, index) == have_weighed(old waypoints, index)
  }

  before = latest(waypoints)
  following = before.stage.next(before.belief, next, model, observations, edit ladders)
  belief = following.origins.map(origin => {
    if origin is some(from) { before.belief[from] } else { Weight.zero }
  })

  waypoints.push(Waypoint { at: before.at, step: :turned, stage: Frozen.of(following), belief })
}

// Fills the gap with as few spans as possible, which is one for each bit of its length.
fn wait_until(
  edit waypoints: List<Waypoint>,
  end: Moment,
  model: Model,
  observations: [Observation],
) {
  proved require is_chain(waypoints, model, observations)
    and latest(waypoints).at <= end <= latest(waypoints).stage.leg.end
  claim is_chain(waypoints, model, observations) and latest(waypoints).at == end
  claim identical(latest(waypoints).stage, latest(old waypoints).stage)
  claim every index: Int {
    have_weighed(waypoints, index) == have_weighed(old waypoints, index)
  }

  for level in reverse 0..latest(waypoints).stage.spans.size {
    invariant is_chain(waypoints, model, observations)
    invariant identical(latest(waypoints).stage, latest(old waypoints).stage)
    invariant 0 <= (end - latest(waypoints).at).micros() < 1 << level

    before = latest(waypoints)
    wait = before.stage.spans[level]
    if wait.length > end - before.at { continue }
    belief = wait.carry(before.belief)
    waypoints.push(Waypoint {
      at: before.at + wait.length,
      step: :waited(level),
      stage: before.stage,
      belief,
    })
  }
}

// Weighs the observation at a position. Returns false if it rules out every situation that was
// possible.
fn observe(
  edit waypoints: List<Waypoint>,
  index: Int,
  model: Model,
  observations: [Observation],
) -> Bool {
  require 0 <= index < observations.size
  proved require is_chain(waypoints, model, observations)
    and latest(waypoints).at == observations[index].date()
  spec last = latest(old waypoints)
  claim result
    == any position in 0..last.belief.size { last.survives(position, index, model, observations) }
  claim is_chain(waypoints, model, observations)
  claim latest(waypoints).at == last.at and identical(latest(waypoints).stage, last.stage)
  claim every other: Int {
    have_weighed(waypoints, other)
      == (have_weighed(old waypoints, other) or (result and other == index))
  }

  before = latest(waypoints)
  seen = observations[index].seen
  weights = List.filled_by(before.belief.size, position => {
    situation = before.stage.situations[position]
    if not before.belief[position].is_possible() or situation.owed.has(index) { return Weight.zero }
    before.belief[position].times(seen.likelihood(model.states[situation.state]))
  })

  prove every position, each in weights {
    each.is_possible() == before.survives(position, index, model, observations)
  }

  sum = weight.total(weights.size, position => weights[position])
  if not sum.is_possible() { return false }

  // Without rescaling, the logarithms would grow with each observation, and lose their precision.
  belief = weights.map(each => each.share_of(sum))
  waypoints.push(Waypoint { at: before.at, step: :observed(index), stage: before.stage, belief })
  true
}

// The states that are possible when the observation at a position is weighed. A belief only takes
// account of the steps so far, so this works back from the end, to leave out the dead ends.
pub fn possible_states(
  waypoints: [Waypoint],
  index: Int,
  model: Model,
  observations: [Observation],
) -> List<Int> {
  proved require is_chain(waypoints, model, observations) and have_weighed(waypoints, index)
  claim every state in result { 0 <= state < model.states.size }
  claim never panics

  weighed = waypoints.find_where(each => each.step == :observed(index)) else panic("they all are")
  var situations = latest(waypoints).possible_situations()
  for number in reverse weighed + 1..waypoints.size {
    invariant every each in situations { waypoints[number - 1].may_be_in(each) }

    (before, after) = (waypoints[number - 1], waypoints[number])
    prove after.comes_after(before, model, observations)
    match after.step {
      :waited(level) => {
        moves = after.stage.spans[level].moves
        situations = before.possible_situations().filter(from => {
          situations.any(to => from == to or moves[from][to].is_possible())
        })
      }
      :turned => situations = situations.filter_map(to => after.stage.origins[to])
      :started | :observed(_) => {}
    }
  }

  situations.map(position => waypoints[weighed].stage.situations[position].state)
}

fn Waypoint.possible_situations(self) -> List<Int> {
  claim every position in result { @may_be_in(position) }

  positions = List.filled_by(@belief.size, position => position)
  positions.filter(position => @belief[position].is_possible())
}

// These are the terms of the claims.

pub spec fn Waypoint.may_be_in(self, position: Int) -> Bool {
  @belief.get(position) is some(chance) and chance.is_possible()
}

// Whether a situation is possible, and still would be after weighing an observation.
pub spec fn Waypoint.survives(
  self,
  position: Int,
  index: Int,
  model: Model,
  observations: [Observation],
) -> Bool {
  @may_be_in(position)
    and @stage.situations.get(position) is some(situation)
    and not situation.owed.has(index)
    and observations.get(index) is some(each)
    and model.states.get(situation.state) is some(state)
    and each.seen.allows(state)
}

// Whether a step leaves just the situations possible that it should.
pub spec fn Waypoint.comes_after(
  self,
  before: Waypoint,
  model: Model,
  observations: [Observation],
) -> Bool {
  match @step {
    :started => false
    :waited(level) => identical(@stage, before.stage)
      and @stage.spans.get(level) is some(wait)
      and @at - before.at == wait.length
      and @is_reached_from(before, wait)
    :observed(index) => identical(@stage, before.stage)
      and observations.get(index) is some(each)
      and @at == before.at == each.date()
      and every position in 0..@belief.size {
        @may_be_in(position) == before.survives(position, index, model, observations)
      }
    :turned => @at == before.at == before.stage.leg.end == @stage.leg.start
      and @at < @stage.leg.end
      and @takes_over_from(before, model, observations)
  }
}

pub spec fn Waypoint.is_reached_from(self, before: Waypoint, wait: span.Span) -> Bool {
  every to in 0..@belief.size {
    @may_be_in(to)
      == any from in 0..before.belief.size { before.may_be_in(from) and wait.can_reach(from, to) }
  }
}

pub spec fn Waypoint.takes_over_from(
  self,
  before: Waypoint,
  model: Model,
  observations: [Observation],
) -> Bool {
  (every to, origin in @stage.origins {
    if @may_be_in(to) {
      origin is some(from)
        and before.may_be_in(from)
        and before.stage.situations.get(from) is some(situation)
        and @stage.takes_over(to, situation, model, observations)
    }
  })
    and every from, situation in before.stage.situations {
      if before.may_be_in(from) {
        any to in 0..@belief.size {
          @may_be_in(to) and @stage.takes_over(to, situation, model, observations)
        }
      }
    }
}

pub spec fn Waypoint.is_valid(self, model: Model, observations: [Observation]) -> Bool {
  @stage.fits(model, observations)
    and @stage.leg.start <= @at <= @stage.leg.end
    and @belief.size == @stage.situations.size
    and any position in 0..@belief.size { @may_be_in(position) }
}

pub spec fn Waypoint.is_first(self, model: Model, observations: [Observation]) -> Bool {
  @step == :started
    and @at == @stage.leg.start
    and @stage.leg.is_first(observations)
    and @stage.is_plain(model)
    and every position in 0..@belief.size { @may_be_in(position) }
}

pub spec fn is_chain(waypoints: [Waypoint], model: Model, observations: [Observation]) -> Bool {
  waypoints.size > 0
    and observation.run_forward(observations)
    and waypoints[0].is_first(model, observations)
    and (every waypoint in waypoints { waypoint.is_valid(model, observations) })
    and every i in 1..waypoints.size {
      waypoints[i].comes_after(waypoints[i - 1], model, observations)
    }
}

pub spec fn have_weighed(waypoints: [Waypoint], index: Int) -> Bool {
  // A proof's number may be too large to make a Step from, so this takes the step apart.
  any waypoint in waypoints { waypoint.step is :observed(weighed) and weighed == index }
}

// Whether the waypoints reach the end of the period, and weigh every observation.
pub spec fn heeds_all(waypoints: [Waypoint], observations: [Observation]) -> Bool {
  waypoints.size > 0
    and observation.is_end(waypoints[waypoints.size - 1].at, observations)
    and every index in 0..observations.size { have_weighed(waypoints, index) }
}

// Whether some history of the model agrees with all the observations.
pub spec fn are_explicable(model: Model, observations: [Observation]) -> Bool {
  any timeline: Timeline {
    timeline.obeys(model)
      and every observation in observations { timeline.agrees_with(observation) }
  }
}

// Whether some history of the model agrees with all the observations before one of them.
pub spec fn are_explicable_before(model: Model, observations: [Observation], index: Int) -> Bool {
  any timeline: Timeline {
    timeline.obeys(model) and timeline.agrees_before(observations, index)
  }
}

// Whether no history of the model agrees with an observation and all those before it.
pub spec fn is_inexplicable(model: Model, observations: [Observation], index: Int) -> Bool {
  0 <= index < observations.size and every history: History {
    not (history.obeys(model) and history.agrees_through(observations, index))
  }
}
